#!/usr/bin/env node
// Reads Chromium's real print preview. A page test can't: set_printing only tells the page that
// it's being printed, from outside and at a quiet moment.
import assert from "node:assert/strict";
import { spawn } from "node:child_process";
import { once } from "node:events";
import fs from "node:fs";
import { createServer } from "node:http";
import { tmpdir } from "node:os";
import path from "node:path";
import { setTimeout as sleep } from "node:timers/promises";

const types = { ".html": "text/html", ".js": "text/javascript", ".css": "text/css" };
const server = createServer((request, response) => {
  const file = path.join(process.env.SITE, request.url === "/" ? "index.html" : request.url);
  if (!fs.existsSync(file)) return response.writeHead(404).end();
  response.writeHead(200, { "content-type": types[path.extname(file)] ?? "text/plain" });
  response.end(fs.readFileSync(file));
}).listen(0, "127.0.0.1");
await once(server, "listening");
const address = `http://127.0.0.1:${server.address().port}/`;

// With --headless there would be no preview.
const profile = fs.mkdtempSync(path.join(tmpdir(), "print-"));
const chromium = spawn(
  process.env.CHROME_PATH || "chromium",
  [
    "--ozone-platform=headless",
    "--no-sandbox",
    "--no-first-run",
    "--disable-background-networking",
    "--remote-debugging-pipe",
    "--window-size=1400,900",
    `--user-data-dir=${profile}`,
    address,
  ],
  { stdio: ["ignore", "ignore", "ignore", "pipe", "pipe"] },
);

const waiting = [];
let unread = "";
chromium.stdio[4].setEncoding("utf8").on("data", (data) => {
  const messages = (unread + data).split("\0");
  unread = messages.pop();
  for (const { id, result } of messages.map((text) => JSON.parse(text))) waiting[id]?.(result);
});

// The answer is undefined if there's an error, or none comes soon.
function send(method, params = {}, sessionId) {
  return new Promise((resolve) => {
    const id = waiting.push(resolve) - 1;
    chromium.stdio[3].write(JSON.stringify({ id, method, params, sessionId }) + "\0");
    setTimeout(resolve, 3000).unref();
  });
}

async function until(what, attempt) {
  for (const deadline = Date.now() + 60_000; Date.now() < deadline; await sleep(100)) {
    const found = await attempt();
    if (found) return found;
  }

  assert.fail(`Gave up waiting for ${what}.`);
}

async function attach(prefix) {
  const target = (await send("Target.getTargets"))?.targetInfos.find((it) => it.url.startsWith(prefix));
  if (!target) return;
  return (await send("Target.attachToTarget", { targetId: target.targetId, flatten: true }))?.sessionId;
}

// The answer is undefined if the code throws, as it does while what it looks for isn't there yet.
async function run(session, code, ...args) {
  const expression = `(${code})(...${JSON.stringify(args)})`;
  const options = { expression, awaitPromise: true, returnByValue: true };
  const answer = await send("Runtime.evaluate", options, session);
  return answer?.exceptionDetails ? undefined : answer?.result.value;
}

async function click(page, label) {
  const point = await until(label, () => run(page, (wanted) => {
    const box = [...document.querySelectorAll("button:enabled")]
      .find((button) => (button.ariaLabel ?? button.innerText) === wanted)
      .getBoundingClientRect();
    return { x: box.x + box.width / 2, y: box.y + box.height / 2 };
  }, label));

  // The page may not answer until its preview is closed.
  for (const type of ["mousePressed", "mouseReleased"]) {
    send("Input.dispatchMouseEvent", { type, button: "left", clickCount: 1, ...point }, page);
  }
}

// The text on the preview's sheets. The preview is then canceled.
async function previewed() {
  const text = await until("the preview", async () => {
    const sheets = await attach("chrome-untrusted://print/");
    return sheets && run(sheets, () => new Promise((resolve) => {
      const viewer = document.querySelector("embed");
      viewer.addEventListener("message", ({ data }) => {
        if (data.type === "getSelectedTextReply") resolve(data.selectedText);
      });

      viewer.postMessage({ type: "selectAll" });
      viewer.postMessage({ type: "getSelectedText", messageId: "all" });
    }));
  });

  await until("the preview to close", async () => {
    const dialog = await attach("chrome://print/");
    if (dialog) run(dialog, () => chrome.send("dialogClose"));
    return !dialog;
  });

  return text.replace(/\s+/g, " ");
}

function has(text, part) {
  assert(text.includes(part), `The preview lacks "${part}". It has: ${text}`);
}

// What's on the screen, and anything that's been left over for the printer.
function drawn(page) {
  return run(page, () => [...document.querySelectorAll("main, .printout")].map((it) => it.innerText).join());
}

async function printed(page, start) {
  const before = await until("the page", () => drawn(page));
  await start();
  const text = await previewed();
  await until("the page to be as it was", async () => (await drawn(page)) === before);
  return text;
}

async function choose(page, version) {
  await click(page, version);
  await until(version, () => run(page, (wanted) => {
    return document.querySelector("[role=tab][aria-selected=true]").innerText === wanted;
  }, version));
}

try {
  const page = await until("the tab", () => attach(address));
  await until("the first letter", () => run(page, () => !!document.querySelector(".sheet li")));

  const copy = await printed(page, () => click(page, "Print"));
  has(copy, "Ann Pethick: To her sister, March 1847");
  has(copy, "6 Father has sold the old ho··e to Mr. 7 Treve··n");
  has(copy, "Line for line. Letters in square brackets are supplied");

  await choose(page, "Reading version");
  const reading = await printed(page, () => click(page, "Print"));
  has(reading, "I rec[eive]d y[ou]r kind letter on Tuesday");
  has(reading, "Reading version. Letters in square brackets are supplied");

  // However a print is begun, the sheet has every word that's on the screen.
  const byBrowser = () => run(page, () => void setTimeout(print));
  for (const version of ["Line for line", "Reading version"]) {
    await choose(page, version);
    const shown = await run(page, () => document.querySelector(".sheet").innerText);
    for (const start of [byBrowser, () => click(page, "Print")]) {
      const text = await printed(page, start);
      for (const word of shown.split(/\s+/)) has(text, word);
    }
  }
} finally {
  const ended = once(chromium, "exit");
  chromium.kill();
  await ended;
  server.close();

  // Chromium's other processes may go on writing there for a moment.
  await until("the profile to go", () => {
    return fs.promises.rm(profile, { recursive: true, force: true }).then(() => true, () => false);
  });
}
