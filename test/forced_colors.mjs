#!/usr/bin/env node
// A high-contrast theme replaces the page's colors and drops its gradients. A page test can't set
// one.
import assert from "node:assert/strict";
import { withChromium } from "./chromium.mjs";

const readStep = () => document.getElementById("tumbler")?.value;

function readSliderBox() {
  const { x, y, width, height } = document.getElementById("tumbler").getBoundingClientRect();
  return { x: x + scrollX, y: y + scrollY, width, height, scale: 1 };
}

await withChromium(async (chromium) => {
  for (const scheme of ["light", "dark"]) {
    const tab = await chromium.openTab();
    await tab.expectSoon(readStep, "1");
    const features = [
      { name: "forced-colors", value: "active" },
      { name: "prefers-color-scheme", value: scheme },
    ];
    await tab.send("Emulation.setEmulatedMedia", { features });

    const pictures = new Set();
    for (const step of ["2", "3", "4"]) {
      await tab.press("ArrowRight");
      await tab.expectSoon(readStep, step);
      await tab.ask(() => document.activeElement.blur());
      const clip = await tab.ask(readSliderBox);
      pictures.add((await tab.send("Page.captureScreenshot", { clip })).data);
    }

    assert.equal(pictures.size, 3, `the slider doesn't show its step in a ${scheme} theme`);
    await tab.close();
  }
});
