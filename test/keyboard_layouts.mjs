#!/usr/bin/env node
// Presses W, A, S and D on other keyboard layouts. A page test can't say where a key is.
import assert from "node:assert/strict";
import { withChromium } from "./chromium.mjs";
import { haveTurned, readRound, reduceMotion } from "./playing.mjs";

const keysTyping = (typed, places = "WASD") =>
  [...typed].map((key, i) => ({ key, code: `Key${places[i]}` }));

// Each has the keys that should turn the pebbles up, left, down and right.
const layouts = {
  Russian: keysTyping("цфыв"),
  "Russian with Caps Lock": keysTyping("ЦФЫВ"),
  Greek: keysTyping("ςασδ"),
  Arabic: keysTyping("صشسي"),
  Hindi: keysTyping("\u0948\u094b\u0947\u094d"), // These are signs that join a consonant.
  French: keysTyping("wasd", "ZQSD"),
};

const [alt, ctrl, meta, shift] = [1, 2, 4, 8];

const idleKeys = [
  ...keysTyping("zqoe"), // Latin letters in those places, on French and Dvorak keyboards
  ...keysTyping("üẹßđ"), // Latin letters outside ASCII
  ...keysTyping(",№٣\u0301"), // No letters at all
  ...keysTyping("ай", "FQ"), // Russian letters in other places, one of which looks like an a
  { key: "Dead", code: "KeyA" },
  ...[alt, ctrl, meta, shift].map((modifiers) => ({ key: "ф", code: "KeyA", modifiers })),
];

// Waits for a picture of the reference that's new and at full size, and returns its hash.
async function readNextPicture() {
  const canvas = document.querySelector(".pebble");
  while (canvas.width !== 880 || canvas.toDataURL() === window.lastPicture) {
    await new Promise(requestAnimationFrame);
  }

  window.lastPicture = canvas.toDataURL();
  const hash = await crypto.subtle.digest("SHA-1", new TextEncoder().encode(window.lastPicture));
  return new Uint32Array(hash).join();
}

await withChromium(async (chromium) => {
  const tab = await chromium.openTab();
  await reduceMotion(tab);

  // An answer saves the tray, so each reload shows the same round.
  await tab.expectSoon(readRound, "Round 1 of 12");
  await tab.press("ArrowRight", "Enter", "Enter");
  await tab.expectSoon(readRound, "Round 2 of 12");

  // Presses the keys in a new page, and returns what each one did to the reference.
  async function effectsOf(keys) {
    await tab.reload();
    await tab.expectSoon(readRound, "Round 2 of 12");
    await tab.ask(readNextPicture);
    const effects = [];
    for (const key of keys) {
      await tab.press(key);
      effects.push((await tab.ask(haveTurned)) ? await tab.ask(readNextPicture) : "nothing");
    }

    return effects;
  }

  const turns = await effectsOf(keysTyping("wasd"));
  assert.ok(!turns.includes("nothing"));
  for (const [name, keys] of Object.entries(layouts)) {
    assert.deepEqual(await effectsOf(keys), turns, `${name} doesn't turn them as English does`);
  }

  assert.deepEqual(await effectsOf(idleKeys), idleKeys.map(() => "nothing"));
});
