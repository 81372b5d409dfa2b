// Reads the pictures in a tab from chromium.mjs, and restarts the graphics under them.
import assert from "node:assert/strict";
import { setTimeout as sleep } from "node:timers/promises";
import { isDeepStrictEqual } from "node:util";

// This runs in the page. It gives each canvas's class, its width and a hash of its pixels.
export function readPictures() {
  return [...document.querySelectorAll("canvas")].map((canvas) => {
    const { data } = canvas.getContext("2d").getImageData(0, 0, canvas.width, canvas.height);
    const pixels = new Uint32Array(data.buffer);
    const hash = pixels.reduce((sum, pixel) => (Math.imul(sum, 31) + pixel) | 0, 0);
    return `${canvas.classList[0]} ${canvas.width} ${pixels.some(Boolean) ? hash : "blank"}`;
  });
}

// Waits until every picture is drawn, at its full size, and has stayed the same for two seconds.
export async function restingPictures(tab) {
  const isUnfinished = (picture) => /blank|^pebble (?!880)/.test(picture);
  const deadline = Date.now() + 60_000;
  let [seen, since] = [[], Date.now()];
  while (Date.now() - since < 2000) {
    assert.ok(Date.now() < deadline, `the pictures don't come to rest:\n${seen.join("\n")}`);
    await sleep(200);
    const now = await tab.ask(readPictures);
    if (now.some(isUnfinished) || !isDeepStrictEqual(now, seen)) [seen, since] = [now, Date.now()];
  }

  return seen;
}

// Returns as the canvases are wiped. Chromium gives them back, blank, half a second later.
export async function restartGraphics(tab) {
  await tab.ask(() => {
    window.wiping = new Promise((done) => addEventListener("contextlost", done, true));
  });

  await tab.send("Browser.crashGpuProcess");
  await tab.ask(() => window.wiping.then(() => true));
}
