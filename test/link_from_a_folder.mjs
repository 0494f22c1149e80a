#!/usr/bin/env node
// Keeps the built site at the top of a host and in a folder, which a page test can't do. A link that's
// copied there has to open in a fresh browser, exactly as it's pasted.
import assert from "node:assert/strict";
import { spawn } from "node:child_process";
import { once } from "node:events";
import { mkdtemp, readFile, rm } from "node:fs/promises";
import { createServer } from "node:http";
import { tmpdir } from "node:os";
import { extname, join } from "node:path";
import { setTimeout as sleep } from "node:timers/promises";

const { SITE, CHROME, CHROME_PATH } = process.env;
const types = { ".html": "text/html", ".js": "text/javascript", ".css": "text/css" };
let folder;

const server = createServer(async (request, response) => {
  const path = new URL(request.url, "http://host").pathname;
  const name = path.slice(folder.length) || "index.html";
  const body = path.startsWith(folder) && (await readFile(join(SITE, name)).catch(() => null));
  response.writeHead(body ? 200 : 404, { "content-type": types[extname(name)] ?? "text/plain" });
  response.end(body || "");
}).listen(0, "127.0.0.1");
await once(server, "listening");

const profile = await mkdtemp(join(tmpdir(), "character-web-"));
const chromium = spawn(
  CHROME_PATH ?? CHROME ?? "chromium",
  ["--headless", "--no-sandbox", "--remote-debugging-pipe", `--user-data-dir=${profile}`],
  { stdio: ["ignore", "ignore", "ignore", "pipe", "pipe"], timeout: 120_000 },
);
const exit = once(chromium, "exit");

// Chromium takes commands as JSON, each ended by a zero byte, and answers in the same way.
const replies = new Map();
let unread = "";
chromium.stdio[4].setEncoding("utf8").on("data", (text) => {
  const messages = (unread + text).split("\0");
  unread = messages.pop();
  for (const reply of messages.map((it) => JSON.parse(it))) replies.get(reply.id)?.(reply);
});

async function send(method, params, sessionId) {
  const id = replies.size + 1;
  const answer = new Promise((resolve) => replies.set(id, resolve));
  chromium.stdio[3].write(JSON.stringify({ id, method, params, sessionId }) + "\0");
  const reply = await Promise.race([answer, exit.then(() => ({ error: "Chromium stopped" }))]);
  assert.ifError(reply.error);
  return reply.result;
}

// Opens `url` with nothing saved. Returns a function that tries some code until it gives an answer.
async function freshBrowser(url) {
  const { browserContextId } = await send("Target.createBrowserContext");
  const permissions = ["clipboardReadWrite", "clipboardSanitizedWrite"];
  await send("Browser.grantPermissions", { browserContextId, permissions });
  const { targetId } = await send("Target.createTarget", { url: "about:blank", browserContextId });
  const { sessionId } = await send("Target.attachToTarget", { targetId, flatten: true });
  await send("Emulation.setFocusEmulationEnabled", { enabled: true }, sessionId);
  await send("Page.navigate", { url }, sessionId);
  return async (expression) => {
    for (let tries = 0; tries < 300; tries++) {
      const options = { expression, awaitPromise: true, userGesture: true };
      const { result } = await send("Runtime.evaluate", options, sessionId);
      if (result.value) return result.value;
      await sleep(100);
    }
    assert.fail(`This never came true: ${expression}`);
  };
}

const press = (selector) => `document.querySelector("${selector}:enabled").click() ?? true`;
const shows = (text) => `document.body.innerText.includes("${text}")`;

const guide = { title: "Moonlight", episodes: [""], characters: [{ name: "Bo", debut: 1 }], facts: [] };
const shelf = { books: [{ id: 1, guide, watched: 1 }], last_opened: 1, next_id: 2 };

try {
  for (folder of ["/", "/fan/"]) {
    for (const isTicked of [false, true]) {
      const page = `http://127.0.0.1:${server.address().port}${folder}`;
      const sender = await freshBrowser(page);
      await sender(shows("Saltlight"));
      await sender(`localStorage["character-web"] = '${JSON.stringify(shelf)}'`);
      await sender(`location.search = "?who=Bo"`);
      await sender(shows("First seen in episode 1"));
      await sender(press("[aria-label=Share]"));
      if (isTicked) await sender(press("dialog [type=checkbox]"));
      await sender(press("dialog .primary"));
      await sender(shows("Copied."));
      const link = await sender("navigator.clipboard.readText()");
      assert.equal(link.split("#guide=")[0], page);

      const friend = await freshBrowser(link);
      await friend(`${shows("Moonlight")} && ${shows("No spoilers here")}`);
      assert.equal(await friend("location.origin + location.pathname + location.hash"), page);
    }
  }
} finally {
  chromium.kill();
  await exit;
  server.close();
  await rm(profile, { recursive: true, force: true, maxRetries: 5 });
}
