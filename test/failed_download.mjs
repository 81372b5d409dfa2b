#!/usr/bin/env node
// Opens the built site in Chromium while its worker's script, or its Wasm, can't be downloaded. A
// page test can't do that, since it has no real workers.
import { site, withChromium } from "./chromium.mjs";

// This runs in the page.
function readStages() {
  return [...document.querySelectorAll(".stage")].map((stage) => {
    const canvas = stage.querySelector(".pebble");
    const middle = canvas.getContext("2d").getImageData(canvas.width / 2, canvas.height / 2, 1, 1);
    const alert = stage.querySelector("[role=alert]");
    return {
      isDrawn: middle.data[3] === 255,
      alert: alert?.checkVisibility() ? alert.innerText : null,
    };
  });
}

const failed = { isDrawn: false, alert: "The pebble couldn't be drawn. Try reloading the page." };
const drawn = { isDrawn: true, alert: null };

await withChromium(async (chromium) => {
  for (const file of [/worker.*\.js$/, /\.wasm$/]) {
    site.withheld = file;
    const tab = await chromium.openTab();
    await tab.expectSoon(readStages, [failed, failed]);

    // The message's advice works, once the file is back.
    site.withheld = null;
    await tab.send("Page.reload");
    await tab.expectSoon(readStages, [drawn, drawn]);
    await tab.close();
  }
});
