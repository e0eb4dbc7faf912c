// Serves the built page, and drives it in Chromium for the scripts beside this file.
import assert from "node:assert/strict";
import { spawn } from "node:child_process";
import { once } from "node:events";
import { mkdtemp, readFile, rm } from "node:fs/promises";
import { createServer } from "node:http";
import { tmpdir } from "node:os";
import { extname, join } from "node:path";
import { setTimeout as sleep } from "node:timers/promises";

const types = { ".html": "text/html", ".js": "text/javascript", ".css": "text/css" };
const server = createServer(async (request, response) => {
  const file = join(process.env.SITE, request.url === "/" ? "index.html" : request.url);
  const body = await readFile(file).catch(() => null);
  response.writeHead(body ? 200 : 404, { "content-type": types[extname(file)] ?? "" }).end(body);
}).listen(0, "127.0.0.1");

const profile = await mkdtemp(join(tmpdir(), "bottle-"));
const chromium = spawn(
  process.env.CHROME_PATH ?? "chromium",
  ["--headless", "--no-sandbox", "--remote-debugging-pipe", `--user-data-dir=${profile}`],
  { stdio: ["ignore", "ignore", "ignore", "pipe", "pipe"], timeout: 300_000 },
);

// The DevTools protocol is JSON, with a zero byte after each message.
const callers = [];
let unread = "";
let sessionId;
chromium.stdio[4].on("data", chunk => {
  const messages = (unread + chunk).split("\0");
  unread = messages.pop();
  for (const message of messages.map(JSON.parse)) callers[message.id]?.(message);
});

export async function call(method, params) {
  const { result, error } = await new Promise(resolve => {
    const id = callers.push(resolve) - 1;
    chromium.stdio[3].write(JSON.stringify({ id, sessionId, method, params }) + "\0");
  });
  assert.ifError(error);
  return result;
}

export async function ask(expression) {
  const options = { expression, awaitPromise: true, userGesture: true };
  return (await call("Runtime.evaluate", options)).result.value;
}

export async function until(condition) {
  for (let tries = 0; (await ask(condition)) !== true; tries++) {
    assert(tries < 150, `this never came true: ${condition}`);
    await sleep(100);
  }
}

export async function click(label) {
  const button = `[...document.querySelectorAll("button:not([aria-disabled=true])")]
    .find(it => (it.ariaLabel ?? it.innerText.trim()) === "${label}")`;
  await until(`${button} !== undefined`);
  await ask(`${button}.click()`);
}

// Opens the page, with `setup` run ahead of its own script, and closes everything after `steps`.
export async function play(setup, steps) {
  try {
    const { targetId } = await call("Target.createTarget", { url: "about:blank" });
    ({ sessionId } = await call("Target.attachToTarget", { targetId, flatten: true }));
    await call("Page.enable");
    await call("Page.addScriptToEvaluateOnNewDocument", { source: setup });
    await call("Page.navigate", { url: `http://127.0.0.1:${server.address().port}/` });
    await steps();
  } finally {
    server.close();
    server.closeAllConnections();
    if (chromium.kill()) await once(chromium, "exit");
    await rm(profile, { recursive: true, force: true, maxRetries: 5 });
  }
}
