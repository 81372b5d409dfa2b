#!/usr/bin/env node
// A menu or another window can take the mouse during a drag, so that the page never hears its
// button go up. A page test always sends that.
import assert from "node:assert/strict";
import { withChromium } from "./chromium.mjs";
import { haveTurned } from "./playing.mjs";

// `force` is the pressure that a mouse reports.
const down = { button: "left", buttons: 1, force: 0.5 };
const up = { button: "none", buttons: 0, force: 0 };

const countStages = () => document.querySelectorAll(".scene").length;

function readMiddles() {
  const boxes = [...document.querySelectorAll(".scene")].map((it) => it.getBoundingClientRect());
  return boxes.map((box) => ({ x: box.x + box.width / 2, y: box.y + box.height / 2 }));
}

await withChromium(async (chromium) => {
  const tab = await chromium.openTab();
  await tab.expectSoon(countStages, 2);
  const middles = await tab.ask(readMiddles);
  const mouse = (type, at, state) =>
    tab.send("Input.dispatchMouseEvent", { type, ...at, ...state });
  const beside = (at) => ({ ...at, x: at.x + 30 });

  for (const held of middles) {
    for (const passed of middles) {
      await mouse("mousePressed", held, down);
      await mouse("mouseMoved", beside(passed), up);
      assert.equal(await tab.ask(haveTurned), false);
    }
  }

  await mouse("mousePressed", middles[0], down);
  await mouse("mouseMoved", beside(middles[0]), down);
  assert.equal(await tab.ask(haveTurned), true);
});
