#!/usr/bin/env node
// Opens the built site in Chromium while its worker's script, or its Wasm, can't be downloaded. A
// page test can't do that, since it has no real workers.
import assert from "node:assert/strict";
import { spawn } from "node:child_process";
import { once } from "node:events";
import { existsSync, mkdtempSync, readFileSync, rmSync } from "node:fs";
import { createServer } from "node:http";
import { tmpdir } from "node:os";
import { extname, join } from "node:path";
import { setTimeout as sleep } from "node:timers/promises";
import { isDeepStrictEqual } from "node:util";

const types = { ".html": "text/html", ".js": "text/javascript", ".wasm": "application/wasm" };
let withheld = null;

const server = createServer((request, response) => {
  const file = join(process.env.SITE, request.url === "/" ? "index.html" : request.url);
  if (withheld?.test(request.url) || !existsSync(file)) return response.writeHead(404).end();
  const type = types[extname(file)] ?? "";
  response.writeHead(200, { "content-type": type, "cache-control": "no-store" });
  response.end(readFileSync(file));
});
await once(server.listen(0, "127.0.0.1"), "listening");

const profile = mkdtempSync(join(tmpdir(), "pebble-"));
const flags = ["--headless", "--remote-debugging-pipe", `--user-data-dir=${profile}`];
if (process.getuid?.() === 0) flags.push("--no-sandbox"); // Chromium has no sandbox for root.
const chromium = spawn(process.env.CHROME_PATH ?? "chromium", flags, {
  stdio: ["ignore", "ignore", "pipe", "pipe", "pipe"],
  timeout: 300_000,
});

// Chromium's helpers outlive it for a moment, and may still write to the profile. They all share
// its stderr, so "close", unlike "exit", comes only when the last of them has ended.
chromium.stderr.resume();
const closed = once(chromium, "close");

// Chromium's DevTools protocol sends JSON each way, with a zero byte after each message.
const replies = [];
let unread = "";
chromium.stdio[4].setEncoding("utf8").on("data", (text) => {
  const messages = (unread + text).split("\0");
  unread = messages.pop();
  for (const { id, result } of messages.map((json) => JSON.parse(json))) replies[id]?.(result);
});

function send(method, params, sessionId) {
  chromium.stdio[3].write(JSON.stringify({ id: replies.length, method, params, sessionId }) + "\0");
  const reply = new Promise((resolve) => replies.push(resolve));
  return Promise.race([reply, closed.then(() => assert.fail("Chromium has gone"))]);
}

// This runs in the page.
function readStages() {
  return [...document.querySelectorAll(".stage")].map((stage) => {
    const canvas = stage.querySelector(".pebble");
    const middle = canvas.getContext("2d").getImageData(canvas.width / 2, canvas.height / 2, 1, 1);
    const alert = stage.querySelector("[role=alert]");
    return {
      isDrawn: middle.data[3] === 255,
      alert: alert?.checkVisibility() ? alert.innerText : null,
    };
  });
}

async function expectBothStages(tab, expected) {
  const question = { expression: `(${readStages})()`, returnByValue: true };
  const deadline = Date.now() + 60_000;
  let seen;
  do {
    await sleep(100);
    seen = (await send("Runtime.evaluate", question, tab))?.result.value;
  } while (!isDeepStrictEqual(seen, [expected, expected]) && Date.now() < deadline);
  assert.deepEqual(seen, [expected, expected]);
}

try {
  for (const file of [/worker.*\.js$/, /\.wasm$/]) {
    withheld = file;
    const url = `http://127.0.0.1:${server.address().port}/`;
    const { targetId } = await send("Target.createTarget", { url });
    const { sessionId: tab } = await send("Target.attachToTarget", { targetId, flatten: true });
    const alert = "The pebble couldn't be drawn. Try reloading the page.";
    await expectBothStages(tab, { isDrawn: false, alert });

    // The message's advice works, once the file is back.
    withheld = null;
    await send("Page.reload", {}, tab);
    await expectBothStages(tab, { isDrawn: true, alert: null });
    await send("Target.closeTarget", { targetId });
  }
} finally {
  server.close();
  chromium.stdio[3].end(); // Chromium tidies up and quits when its DevTools pipe ends.
  await closed;
  rmSync(profile, { recursive: true });
}
