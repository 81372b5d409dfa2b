// Plays the game in a tab from chromium.mjs.
import assert from "node:assert/strict";
import { setTimeout as sleep } from "node:timers/promises";

export const readRound = () => document.querySelector(".brief .eyebrow")?.textContent;

// This runs in the page, and says whether the button was there.
function pressButton(label) {
  const button = [...document.querySelectorAll("button:enabled")].find(
    (it) => (it.ariaLabel ?? it.textContent) === label,
  );
  button?.click();
  return button !== undefined;
}

export async function click(tab, ...labels) {
  for (const label of labels) {
    const deadline = Date.now() + 60_000;
    while (!(await tab.ask(pressButton, label))) {
      assert.ok(Date.now() < deadline, `there's no button "${label}"`);
      await sleep(20);
    }
  }
}

// The tumbler starts at one end or the other, so one of the two buttons moves it.
export async function finishTray(tab) {
  for (let round = 1; round <= 12; round++) {
    const next = round < 12 ? `On to round ${round + 1}` : "See what fooled you";
    await click(tab, "Advance", "Rewind", "They match", next);
  }
}

export const readRows = () =>
  [...document.querySelectorAll("tbody tr")].map((row) => [...row.cells].map((it) => it.textContent));

export async function listedTrays(tab) {
  await click(tab, "Notebook");
  await tab.expectSoon(() => document.querySelector(".notebook") !== null, true);
  const rows = await tab.ask(readRows);
  await click(tab, "Close");
  return rows;
}
