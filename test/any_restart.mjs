#!/usr/bin/env node
// Goes through every screen twice: once undisturbed, and once with the graphics restarting both as
// each move is made and after it. Every canvas on the page has to end up the same both times.
import assert from "node:assert/strict";
import { site, withChromium } from "./chromium.mjs";
import { readPictures, restartGraphics, restingPictures } from "./pictures.mjs";
import { click, goToLink, play, readAlerts, readTray, reduceMotion, wholeGame } from "./playing.mjs";

const moves = [
  (tab) => click(tab, "Advance", "Rewind", "Advance"),
  (tab) => tab.press("d", "w"),
  (tab) => click(tab, "They match"),
  (tab) => click(tab, "Lighting"),
  (tab) => click(tab, "How to play"),
  (tab) => click(tab, "Back to the pebbles", "See what fooled you"),
  (tab) => click(tab, "Notebook"),
  async (tab) => {
    await click(tab, "Close");
    await tab.ask(() => document.querySelector(".tray button").click());
  },
  async (tab) => {
    await goToLink(tab, "#tray=unusual-7");
    await click(tab, "Start a new tray");
  },
];

await withChromium(async (chromium) => {
  const tab = await chromium.openTab();
  await reduceMotion(tab);
  await goToLink(tab, "#tray=usual-7");
  await play(tab, wholeGame.slice(0, 11));
  const expected = [];
  for (const move of moves) {
    await move(tab);
    expected.push([await restingPictures(tab), await tab.ask(readTray)]);
  }

  await goToLink(tab, "#tray=usual-7");
  await play(tab, wholeGame.slice(0, 11));
  for (const [i, move] of moves.entries()) {
    const [pictures, answers] = expected[i];
    await restartGraphics(tab);
    await move(tab);
    await tab.expectSoon(readPictures, pictures);

    // What has once been drawn needs nothing from the network to come back.
    site.withheld = /./;
    await restartGraphics(tab);
    await tab.expectSoon(readPictures, pictures);
    await tab.expectSoon(readAlerts, []);
    assert.deepEqual(await tab.ask(readTray), answers);
    site.withheld = null;
  }
});
