// Serves the built site, and opens it in Chromium, for the scripts in the folder above.
import assert from "node:assert/strict";
import { spawn } from "node:child_process";
import { once } from "node:events";
import { mkdtemp, readFile, rm } from "node:fs/promises";
import { createServer } from "node:http";
import { tmpdir } from "node:os";
import { extname, join } from "node:path";

const types = {
  ".html": "text/html", ".js": "text/javascript", ".css": "text/css",
  ".svg": "image/svg+xml", ".wasm": "application/wasm",
};

const server = createServer((request, response) => {
  const file = request.url === "/" ? "index.html" : request.url;
  readFile(join(process.env.SITE, file)).then(
    body => response.writeHead(200, { "content-type": types[extname(file)] ?? "" }).end(body),
    () => response.writeHead(404).end(),
  );
}).listen(0, "127.0.0.1");

const profile = await mkdtemp(join(tmpdir(), "printout-"));

// Chromium won't start as root with its sandbox on.
const asRoot = process.getuid() === 0 ? ["--no-sandbox"] : [];
const chromium = spawn(
  process.env.CHROME_PATH ?? process.env.CHROME ?? "chromium",
  ["--headless", "--remote-debugging-pipe", `--user-data-dir=${profile}`, ...asRoot],
  { stdio: ["ignore", "ignore", "ignore", "pipe", "pipe"], timeout: 120_000 },
);

// Chromium's messages are JSON, and each ends with a zero byte.
const waiting = [];
let unread = "";
chromium.stdio[4].setEncoding("utf8").on("data", text => {
  const messages = (unread + text).split("\0");
  unread = messages.pop();
  for (const reply of messages.map(message => JSON.parse(message))) waiting[reply.id]?.(reply);
});

const closed = once(chromium, "close");

async function ask(method, params, sessionId) {
  const replied = new Promise(resolve => waiting.push(resolve));
  chromium.stdio[3].write(JSON.stringify({ id: waiting.length - 1, method, params, sessionId }) + "\0");
  const reply = await Promise.race([replied, closed]);
  assert.ok(reply.result && !reply.result.exceptionDetails, `${method}: ${JSON.stringify(reply)}`);
  return reply.result;
}

// Opens the page, and returns a function that calls one of yours in it, once it's drawn.
export async function openPage(emulated = {}) {
  const { targetId } = await ask("Target.createTarget", { url: "about:blank" });
  const { sessionId } = await ask("Target.attachToTarget", { targetId, flatten: true });
  await ask("Emulation.setEmulatedMedia", emulated, sessionId);
  await ask("Page.navigate", { url: `http://127.0.0.1:${server.address().port}/` }, sessionId);
  return async (look, ...values) => {
    const expression = `(async () => {
      while (!document.querySelector("#total")) await new Promise(done => setTimeout(done, 50));
      await Promise.all(document.getAnimations().map(animation => animation.finish()));
      return (${look})(...${JSON.stringify(values)});
    })()`;
    const options = { expression, awaitPromise: true, returnByValue: true };
    return (await ask("Runtime.evaluate", options, sessionId)).result.value;
  };
}

export async function closeChromium() {
  chromium.kill();
  await closed;
  server.close();
  await rm(profile, { recursive: true, force: true, maxRetries: 5 });
}
