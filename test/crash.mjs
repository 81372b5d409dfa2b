#!/usr/bin/env node
// Kills Chromium in the middle of a tray, and expects to find the answers when it starts again.
import { setTimeout as sleep } from "node:timers/promises";
import { withChromium } from "./chromium.mjs";

const readRound = () => document.querySelector(".brief .eyebrow")?.textContent;
const readTray = () => [...document.querySelectorAll(".tray strong")].map((it) => it.textContent);

// A read waits for the writes before it, so after this a slow disk has nothing left to finish.
async function waitForDatabases() {
  const answerTo = (request) => new Promise((done) => (request.onsuccess = () => done(request)));
  for (const { name } of await indexedDB.databases()) {
    const database = (await answerTo(indexedDB.open(name))).result;
    for (const store of database.objectStoreNames) {
      await answerTo(database.transaction(store).objectStore(store).count());
    }
  }
}

let results;

await withChromium(async (chromium) => {
  const tab = await chromium.openTab();
  await tab.expectSoon(readRound, "Round 1 of 12");
  await tab.press("ArrowRight", "Enter", "Enter", "ArrowLeft", "Enter", "Enter");
  await tab.expectSoon(readRound, "Round 3 of 12");
  results = await tab.ask(readTray);

  // Chromium keeps a change to local storage off the disk for five seconds or more.
  await sleep(3000);
  await tab.ask(waitForDatabases);
  await chromium.crash();
});

await withChromium(async (chromium) => {
  const tab = await chromium.openTab();
  await tab.expectSoon(readTray, results);
  await tab.expectSoon(readRound, "Round 3 of 12");
});
