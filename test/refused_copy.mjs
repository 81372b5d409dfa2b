#!/usr/bin/env node
// Presses "Copy results" in a browser that won't copy. A page test's clipboard takes everything.
import { withChromium } from "./chromium.mjs";
import { click, finishTray, readToasts } from "./playing.mjs";

// This runs in the page.
function refuseCopies() {
  navigator.clipboard.writeText = () => Promise.reject(new DOMException("", "NotAllowedError"));
}

await withChromium(async (chromium) => {
  const tab = await chromium.openTab();
  await finishTray(tab);
  await tab.ask(refuseCopies);
  await click(tab, "Copy results");
  await tab.expectSoon(readToasts, ["This browser wouldn't copy them."]);
});
