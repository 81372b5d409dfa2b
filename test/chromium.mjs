// Serves the built site and opens it in Chromium, for what a page test can't do.
import assert from "node:assert/strict";
import { spawn } from "node:child_process";
import { once } from "node:events";
import { existsSync, mkdtempSync, readFileSync, rmSync } from "node:fs";
import { createServer } from "node:http";
import { tmpdir } from "node:os";
import { extname, join } from "node:path";
import { setTimeout as sleep } from "node:timers/promises";
import { isDeepStrictEqual } from "node:util";

const types = {
  ".html": "text/html",
  ".css": "text/css",
  ".js": "text/javascript",
  ".svg": "image/svg+xml",
  ".wasm": "application/wasm",
};

// A file whose address matches `withheld` can't be downloaded.
export const site = { withheld: null };

const server = createServer((request, response) => {
  const file = join(process.env.SITE, request.url === "/" ? "index.html" : request.url);
  if (site.withheld?.test(request.url) || !existsSync(file)) return response.writeHead(404).end();
  const type = types[extname(file)] ?? "";
  response.writeHead(200, { "content-type": type, "cache-control": "no-store" });
  response.end(readFileSync(file));
});
await once(server.listen(0, "127.0.0.1").unref(), "listening");

// Each Chromium that a script starts has what the last one saved.
const profile = mkdtempSync(join(tmpdir(), "pebble-"));
process.on("exit", () => rmSync(profile, { recursive: true }));

export async function withChromium(steps) {
  const flags = ["--headless", "--remote-debugging-pipe", `--user-data-dir=${profile}`];
  flags.push("--disable-gpu-process-crash-limit"); // Or it quits at its graphics' sixth restart.
  if (process.getuid?.() === 0) flags.push("--no-sandbox"); // Chromium has no sandbox for root.
  const chromium = spawn(process.env.CHROME_PATH ?? "chromium", flags, {
    stdio: ["ignore", "ignore", "pipe", "pipe", "pipe"],
    timeout: 300_000,
    detached: true, // This gives it and its helpers a process group of their own.
  });

  // Chromium's helpers outlive it for a moment, and may still write to the profile. They all share
  // its stderr, so "close", unlike "exit", comes only when the last of them has ended.
  chromium.stderr.resume();
  const closed = once(chromium, "close");
  const send = connect(chromium, closed);

  async function crash() {
    process.kill(-chromium.pid, "SIGKILL");
    await closed;
  }

  try {
    await steps({ openTab: (path = "", login = "") => openTab(send, path, login), crash });
  } finally {
    chromium.stdio[3].end(); // Chromium tidies up and quits when its DevTools pipe ends.
    await closed;
  }
}

// Chromium's DevTools protocol sends JSON each way, with a zero byte after each message.
function connect(chromium, closed) {
  const replies = [];
  let unread = "";
  chromium.stdio[4].setEncoding("utf8").on("data", (text) => {
    const messages = (unread + text).split("\0");
    unread = messages.pop();
    for (const { id, result } of messages.map((json) => JSON.parse(json))) replies[id]?.(result);
  });

  return (method, params, sessionId) => {
    const message = { id: replies.length, method, params, sessionId };
    chromium.stdio[3].write(JSON.stringify(message) + "\0");
    const reply = new Promise((resolve) => replies.push(resolve));
    return Promise.race([reply, closed.then(() => assert.fail("Chromium has gone"))]);
  };
}

// `login` goes before the host, as "me:pw@" does.
async function openTab(send, path, login) {
  const url = `http://${login}127.0.0.1:${server.address().port}/${path}`;
  const { targetId } = await send("Target.createTarget", { url });
  const { sessionId } = await send("Target.attachToTarget", { targetId, flatten: true });

  return {
    send: (method, params = {}) => send(method, params, sessionId),
    close: () => send("Target.closeTarget", { targetId }),

    // Runs a function in the page.
    async ask(question, ...args) {
      const expression = `(${question})(...${JSON.stringify(args)})`;
      const call = { expression, returnByValue: true, awaitPromise: true };
      return (await this.send("Runtime.evaluate", call))?.result.value;
    },

    // Returns once the old page has gone.
    async reload() {
      await this.ask(() => (window.isOld = true));
      await this.send("Page.reload");
      await this.expectSoon(() => window.isOld ?? false, false);
    },

    // Each key is its name, or the fields of a DevTools key event.
    async press(...keys) {
      for (const key of keys) {
        const fields = typeof key === "string" ? { key } : key;
        await this.send("Input.dispatchKeyEvent", { type: "keyDown", ...fields });
        await this.send("Input.dispatchKeyEvent", { type: "keyUp", ...fields });
      }
    },

    async expectSoon(question, expected) {
      const deadline = Date.now() + 60_000;
      let seen;
      do {
        await sleep(100);
        seen = await this.ask(question);
      } while (!isDeepStrictEqual(seen, expected) && Date.now() < deadline);
      assert.deepEqual(seen, expected);
    },
  };
}
