#!/usr/bin/env node
// Kills Chromium in the middle of a tray and at its end, and expects to find the answers and the
// notebook when it starts again, even if it's a link to a tray that starts it.
import assert from "node:assert/strict";
import { setTimeout as sleep } from "node:timers/promises";
import { withChromium } from "./chromium.mjs";
import { click, finishTray, listedTrays, readRound, readRows, readTray } from "./playing.mjs";

// A read waits for the writes before it, so after this a slow disk has nothing left to finish.
async function waitForDatabases() {
  const answerTo = (request) => new Promise((done) => (request.onsuccess = () => done(request)));
  for (const { name } of await indexedDB.databases()) {
    const database = (await answerTo(indexedDB.open(name))).result;
    for (const store of database.objectStoreNames) {
      await answerTo(database.transaction(store).objectStore(store).count());
    }
  }
}

// Keeps the page's copies of its saves from being read for a while, as a slow disk would.
async function holdUpCopies(milliseconds) {
  const { name } = (await indexedDB.databases()).find((it) => it.name.includes("unsent"));
  const opening = indexedDB.open(name);
  await new Promise((done) => (opening.onsuccess = done));
  const [store] = opening.result.objectStoreNames;
  const held = opening.result.transaction(store, "readwrite").objectStore(store);
  const end = Date.now() + milliseconds;
  const keepBusy = () => Date.now() < end && (held.count().onsuccess = keepBusy);
  keepBusy();
  return true;
}

async function crash(chromium, tab) {
  // Chromium keeps a change to local storage off the disk for five seconds or more.
  await sleep(3000);
  await tab.ask(waitForDatabases);
  await chromium.crash();
}

let results, listed;

await withChromium(async (chromium) => {
  const tab = await chromium.openTab();
  await tab.expectSoon(readRound, "Round 1 of 12");
  await tab.press("ArrowRight", "Enter", "Enter", "ArrowLeft", "Enter", "Enter");
  await tab.expectSoon(readRound, "Round 3 of 12");
  results = await tab.ask(readTray);
  await crash(chromium, tab);
});

await withChromium(async (chromium) => {
  const tab = await chromium.openTab();
  await tab.expectSoon(readTray, results);
  await tab.expectSoon(readRound, "Round 3 of 12");

  for (const button of ["Start over", "Try these suspects again"]) {
    await click(tab, button, "Start a new tray");
    await tab.expectSoon(readRound, "Round 1 of 12");
    await finishTray(tab);
  }

  [results, listed] = [await tab.ask(readTray), await listedTrays(tab)];
  assert.equal(listed.length, 2);
  await crash(chromium, tab);
});

await withChromium(async (chromium) => {
  const tab = await chromium.openTab();
  await tab.expectSoon(readTray, results);
  await click(tab, "Notebook");
  await tab.expectSoon(readRows, listed);
});

// The answers that a crash took come back a moment after the page opens, and a link has to wait.
await withChromium(async (chromium) => {
  const tab = await chromium.openTab();
  await click(tab, "Start over", "Start a new tray");
  await tab.expectSoon(readRound, "Round 1 of 12");
});

await withChromium(async (chromium) => {
  const tab = await chromium.openTab();
  await click(tab, "Advance", "They match", "On to round 2");
  results = await tab.ask(readTray);
  await crash(chromium, tab);
});

await withChromium(async (chromium) => {
  const bystander = await chromium.openTab("icon.svg");
  await bystander.expectSoon(() => location.pathname, "/icon.svg");
  assert.ok(await bystander.ask(holdUpCopies, 5000));

  const tab = await chromium.openTab("#tray=usual-0");
  await click(tab, "Cancel");
  await tab.expectSoon(readTray, results);
});
