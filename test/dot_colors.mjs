#!/usr/bin/env node
// Expects the notebook's dots in the colors of the report's totals. A page test can only read a
// canvas's colors.
import { withChromium } from "./chromium.mjs";
import { click, goToLink, play } from "./playing.mjs";

const [orange, blue, green] = ["rgb(242, 160, 105)", "rgb(134, 189, 240)", "rgb(159, 214, 143)"];

const readTotals = () =>
  [...document.querySelectorAll(".report dd")].slice(0, 3).map((it) => getComputedStyle(it).color);

const readDots = () =>
  [...document.querySelectorAll(".tallies article")].map((card) =>
    [...card.querySelectorAll("circle")].map((dot) => getComputedStyle(dot).fill),
  );

await withChromium(async (chromium) => {
  const tab = await chromium.openTab();
  await goToLink(tab, "#tray=usual-7");
  await play(tab, [16, 11, 10]);

  // The next answer is the step that its round starts at, so the tumbler has to leave it first.
  await click(tab, "Advance");
  await play(tab, [1, 12, 16, 20, 10, 15, 5, 9, 7], 4);

  // These are the exact matches, the overpolished and those that stopped early.
  await tab.expectSoon(readTotals, [green, orange, blue]);

  // Bumps pull by 9 and then by -2. Dark color and cloudy light don't pull.
  await click(tab, "Notebook");
  await tab.expectSoon(readDots, [[orange, blue], [], [green], [], [green], []]);
});
