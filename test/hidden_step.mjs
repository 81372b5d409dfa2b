#!/usr/bin/env node
// Opens rounds that differ only in their matching step, and expects the same page of each, apart
// from the reference pebble's picture. A page test can't read all of the markup.
import assert from "node:assert/strict";
import { readFileSync } from "node:fs";
import { withChromium } from "./chromium.mjs";
import { readRound, reduceMotion } from "./playing.mjs";

// For each of seed 7's rounds, these seeds give it each match from 5 to 16. hidden_step.tests, in
// the same folder, finds them.
const twinSeeds = JSON.parse(readFileSync("site/src/views/twin_seeds.json"));
const lowestMatch = 5;

const readSave = () => JSON.parse(localStorage.getItem("stet-account/:unsent/tray"));
const writeSave = (tray) => localStorage.setItem("stet-account/:unsent/tray", JSON.stringify(tray));

// This runs in the page. It reads the markup in each state that an unanswered round can be in, and
// the canvases with the tumbler at `pictured`, where it leaves it.
async function explore(pictured) {
  const all = (selector) => [...document.querySelectorAll(selector)];
  const [tumbler] = all("#tumbler");
  const [reference, yours] = all(".pebble");
  const page = {};

  async function until(isDone) {
    await scheduler.yield();
    while (!isDone()) await new Promise(requestAnimationFrame);
  }

  function readMarkup() {
    const copy = document.documentElement.cloneNode(true);
    copy.querySelector("style").remove(); // This is the built style sheet, which is long.

    // A canvas's size depends on how far it has got with its picture.
    for (const canvas of copy.querySelectorAll("canvas")) {
      for (const name of ["width", "height"]) canvas.removeAttribute(name);
    }

    return [
      ...copy.outerHTML.split(/(?=<)/),
      ...all("input").map((input) => `a value of ${input.value}`),
      `the focus on element ${all("*").indexOf(document.activeElement)}`,
    ];
  }

  async function tumbleTo(step) {
    tumbler.value = step;
    tumbler.dispatchEvent(new Event("input", { bubbles: true }));
    await until(() => tumbler.ariaValueText === `Step ${step}`);
  }

  const middleOf = (pebble) => pebble.getContext("2d").getImageData(0, 440, 880, 1).data.join();

  // A canvas is 300 pixels wide until it's drawn on.
  const areDrawn = () =>
    all(".pebble").every((canvas) => canvas.width === 880) &&
    all(".thumbnail, .window").every((canvas) => canvas.width !== 300);

  page["as it opens"] = readMarkup();
  await until(areDrawn);
  const untumbled = middleOf(yours);
  await tumbleTo(pictured);
  all("[aria-label='How to play']")[0].click();
  await until(() => all(".help").length > 0 && areDrawn() && middleOf(yours) !== untumbled);
  page["under the help"] = readMarkup();
  page["in its pictures"] = all("canvas")
    .filter((canvas) => canvas !== reference)
    .map((canvas) => `a ${canvas.className} picture, ${canvas.toDataURL()}`);
  const referencePicture = middleOf(reference);
  all(".help button")[0].click();

  for (let step = 1; step <= 20; step++) {
    await tumbleTo(step);
    page[`at step ${step}`] = readMarkup();
  }

  tumbler.dispatchEvent(new KeyboardEvent("keydown", { key: "d", bubbles: true }));
  await tumbleTo(pictured);
  page["once turned"] = readMarkup();
  return { page, referencePicture };
}

await withChromium(async (chromium) => {
  const tab = await chromium.openTab();
  await reduceMotion(tab);
  await tab.expectSoon(readRound, "Round 1 of 12");

  // A save isn't checked against its seed, so twins can have the very same earlier answers.
  async function open(tray) {
    await tab.ask(writeSave, tray);
    await tab.reload();
    await tab.expectSoon(readRound, `Round ${tray.attempts.length + 1} of 12`);
  }

  for (const [lineup, offset] of Object.entries({ usual: 0, unusual: 3 })) {
    let attempts = [];
    for (const [position, seeds] of twinSeeds.entries()) {
      // One match is low and one high, one is odd and one even, and they all come up in turn.
      const inset = (position + offset) % 6;
      const [low, high] = [lowestMatch + inset, lowestMatch + seeds.length - 1 - inset];
      const seen = [];
      for (const match of [high, low]) {
        await open({ seed: seeds[match - lowestMatch], lineup, attempts });
        seen.push(await tab.ask(explore, low));
      }

      const round = `round ${position + 1} of the ${lineup} suspects, matching ${high} or ${low}`;
      assert.ok(seen[0].referencePicture !== seen[1].referencePicture, `no twins for ${round}`);
      for (const state of Object.keys(seen[0].page)) {
        const [one, other] = seen.map(({ page }) => page[state]);
        const at = one.findIndex((part, i) => part !== other[i]);
        const parts = [one[at], other[at]].map((part) => part?.slice(0, 200)).join("\n");
        assert.ok(at === -1, `the match shows in ${round}, ${state}:\n${parts}`);
      }

      // This is an exact answer, so the retrial is the one that the seeds were found for.
      await tab.press("Enter");
      ({ attempts } = await tab.ask(readSave));
    }
  }
});
