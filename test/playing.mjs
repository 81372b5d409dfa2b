// Plays the game in a tab from chromium.mjs.
import assert from "node:assert/strict";
import { setTimeout as sleep } from "node:timers/promises";

export const readRound = () => document.querySelector(".brief .eyebrow")?.textContent;

// This runs in the page. The hint goes with the first turn by hand.
export async function haveTurned() {
  for (let i = 0; i < 2; i++) await new Promise(requestAnimationFrame);
  return document.querySelector(".drag-hint") === null;
}

// This keeps the pebbles from spinning, so that a move always gives the same picture.
export async function reduceMotion(tab) {
  const features = [{ name: "prefers-reduced-motion", value: "reduce" }];
  await tab.send("Emulation.setEmulatedMedia", { features });
}

// This runs in the page, and says whether the button was there.
function pressButton(label) {
  const button = [...document.querySelectorAll("button:enabled")].find(
    (it) => (it.ariaLabel ?? it.textContent) === label,
  );
  button?.click();
  return button !== undefined;
}

export async function click(tab, ...labels) {
  for (const label of labels) {
    const deadline = Date.now() + 60_000;
    while (!(await tab.ask(pressButton, label))) {
      assert.ok(Date.now() < deadline, `there's no button "${label}"`);
      await sleep(20);
    }
  }
}

// The ending leaves the address once the page has opened its tray, or has asked whether to.
export async function goToLink(tab, ending) {
  await tab.expectSoon(() => document.querySelector(".tray") !== null, true);
  await tab.ask((hash) => (location.hash = hash), ending);
  await tab.expectSoon(() => location.hash, "");
}

// This runs in the page.
function setTumbler(step) {
  const tumbler = document.querySelector("#tumbler");
  tumbler.value = step;
  tumbler.dispatchEvent(new Event("input", { bubbles: true }));
}

// These are for the tray of seed 7. See site/src/helpers.tests.
export const wholeGame = [16, 14, 9, 8, 8, 14, 9, 13, 18, 9, 4, 7];

// Gives these answers, starting at the round `first`, and goes on from each.
export async function play(tab, answers, first = 1) {
  for (const [i, step] of answers.entries()) {
    const round = first + i;
    await tab.expectSoon(readRound, `Round ${round} of 12`);
    await tab.ask(setTumbler, step);
    await click(tab, "They match", round < 12 ? `On to round ${round + 1}` : "See what fooled you");
  }
}

export const readTray = () =>
  [...document.querySelectorAll(".tray strong")].map((it) => it.textContent);

export const readAlerts = () =>
  [...document.querySelectorAll("[role=alert]")].map((it) => it.innerText);

export const readToasts = () =>
  [...document.querySelectorAll(".toast span")].map((it) => it.innerText);

// The tumbler starts at one end or the other, so one of the two buttons moves it.
export async function finishTray(tab) {
  for (let round = 1; round <= 12; round++) {
    const next = round < 12 ? `On to round ${round + 1}` : "See what fooled you";
    await click(tab, "Advance", "Rewind", "They match", next);
  }
}

export const readRows = () =>
  [...document.querySelectorAll("tbody tr")].map((row) => [...row.cells].map((it) => it.textContent));

export async function listedTrays(tab) {
  await click(tab, "Notebook");
  await tab.expectSoon(() => document.querySelector(".notebook") !== null, true);
  const rows = await tab.ask(readRows);
  await click(tab, "Close");
  return rows;
}
