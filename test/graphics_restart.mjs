#!/usr/bin/env node
// Restarts Chromium's graphics, which wipes every canvas, and expects the pictures to come back.
import assert from "node:assert/strict";
import { withChromium } from "./chromium.mjs";
import { readPictures, restartGraphics, restingPictures } from "./pictures.mjs";
import { click, goToLink, play, readAlerts, readRound, readTray, wholeGame } from "./playing.mjs";

const readSteps = () => [...document.querySelectorAll(".step")].map((it) => it.textContent);

await withChromium(async (chromium) => {
  const tab = await chromium.openTab();
  await goToLink(tab, "#tray=usual-7");
  await play(tab, [16, 11, 10]);
  const [bench, steps] = [await restingPictures(tab), await tab.ask(readSteps)];

  // Each stage has a pebble, a table and a window. The tray has three pebbles, and the cards six.
  assert.equal(bench.length, 2 * 3 + 3 + 6);
  await restartGraphics(tab);
  await tab.expectSoon(readPictures, bench);
  assert.deepEqual([await tab.ask(readSteps), await tab.ask(readAlerts)], [steps, []]);
  assert.equal(steps[0], "Step ?");
  await play(tab, [7], 4);
  await tab.expectSoon(readTray, ["Exact", "Exact", "Exact", "Exact"]);

  await goToLink(tab, "#tray=usual-7");
  await click(tab, "Start a new tray");
  await play(tab, wholeGame);
  const report = await restingPictures(tab);
  await click(tab, "Notebook");
  const notebook = await restingPictures(tab);
  assert.deepEqual([report.length, notebook.length], [12 + 6, 6 + 12 + 6]);
  await restartGraphics(tab);
  await tab.expectSoon(readPictures, notebook);
  await click(tab, "Close");
  await tab.expectSoon(readPictures, report);

  // If a canvas is never given back, or gives no pen at all, the page has to say so.
  const failure = "The pebble couldn't be drawn. Try reloading the page.";
  await click(tab, "Try these suspects again", "Start a new tray");
  await restingPictures(tab);
  await tab.ask(() => addEventListener("contextlost", (event) => event.preventDefault(), true));
  await restartGraphics(tab);
  await tab.expectSoon(readAlerts, [failure, failure]);
  await click(tab, "Advance", "Rewind", "They match", "On to round 2");
  await tab.expectSoon(readAlerts, [failure, failure]);

  await tab.reload();
  await tab.expectSoon(readRound, "Round 2 of 12");
  await restingPictures(tab);
  assert.deepEqual(await tab.ask(readAlerts), []);

  await tab.ask(() => {
    window.getContext = HTMLCanvasElement.prototype.getContext;
    HTMLCanvasElement.prototype.getContext = () => null;
  });
  await tab.press("d");
  await tab.expectSoon(readAlerts, [failure, failure]);
  await tab.ask(() => (HTMLCanvasElement.prototype.getContext = window.getContext));
  await tab.press("d");
  await tab.expectSoon(readAlerts, []);
});
