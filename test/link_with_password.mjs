#!/usr/bin/env node
// Follows links whose address has a user name and password, which a page test's address can't.
import assert from "node:assert/strict";
import { withChromium } from "./chromium.mjs";
import { restingPictures } from "./pictures.mjs";
import {
  click, goToLink, play, readAlerts, readRound, readToasts, readTray, wholeGame,
} from "./playing.mjs";

const readQuestion = () => document.querySelector("dialog h2")?.textContent ?? null;

await withChromium(async (chromium) => {
  const tab = await chromium.openTab("#tray=usual-7", "me:pw@");
  await tab.expectSoon(readRound, "Round 1 of 12");
  await tab.expectSoon(() => location.hash, "");
  await restingPictures(tab);
  assert.deepEqual([await tab.ask(readAlerts), await tab.ask(readToasts)], [[], []]);

  await play(tab, [16, 11]);
  await goToLink(tab, "#tray=usual-0");
  await tab.expectSoon(readQuestion, "Start a new tray?");
  await click(tab, "Cancel");
  await tab.reload();
  await tab.expectSoon(readRound, "Round 3 of 12");
  assert.deepEqual(await tab.ask(readTray), ["Exact", "Exact"]);

  await goToLink(tab, "#tray=shiny-8");
  await tab.expectSoon(readToasts, ["That link isn't a tray."]);
  assert.equal(await tab.ask(readQuestion), null);

  await play(tab, wholeGame.slice(2), 3);
  await tab.ask(() => (navigator.clipboard.writeText = async (text) => (window.copied = text)));
  await click(tab, "Copy results");
  const link = `http://${await tab.ask(() => location.host)}/#tray=usual-7`;
  await tab.expectSoon(() => window.copied?.split("\n").at(-1), `Try my tray: ${link}`);
});
