#!/usr/bin/env node
// Freezes one tab, as a phone does to those in the background, while another fills and clears the
// notebook. The frozen tab then hears of it all late, and mustn't undo any of it.
import assert from "node:assert/strict";
import { setTimeout as sleep } from "node:timers/promises";
import { withChromium } from "./chromium.mjs";
import { click, finishTray, listedTrays, readRound } from "./playing.mjs";

await withChromium(async (chromium) => {
  const stalled = await chromium.openTab();
  await stalled.expectSoon(readRound, "Round 1 of 12");
  const tab = await chromium.openTab();
  await tab.expectSoon(readRound, "Round 1 of 12");

  await stalled.send("Page.setWebLifecycleState", { state: "frozen" });
  for (const isCleared of [true, false, false]) {
    await finishTray(tab);
    if (isCleared) await click(tab, "Notebook", "Clear notebook", "Clear it", "Close");
    await click(tab, "Try these suspects again", "Start a new tray");
    await tab.expectSoon(readRound, "Round 1 of 12");
  }

  const listed = await listedTrays(tab);
  assert.deepEqual(listed.map(([number]) => number), ["2", "1"]);

  await stalled.send("Page.setWebLifecycleState", { state: "active" });
  await sleep(3000);
  assert.deepEqual(await listedTrays(tab), listed);
  assert.deepEqual(await listedTrays(stalled), listed);
});
