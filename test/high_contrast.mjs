#!/usr/bin/env node
// With forced colors on, as in a Windows contrast theme, the page's words can still be read.
// Stet's page tests can't turn those on, so this drives Chromium itself. It goes by the pixels,
// since the browser paints a plate behind each line of text that no style tells of.
import assert from "node:assert/strict";
import { spawn, spawnSync } from "node:child_process";
import { once } from "node:events";
import { mkdtempSync, readFileSync, rmSync, writeFileSync } from "node:fs";
import { createServer } from "node:http";
import { tmpdir } from "node:os";
import { extname, join } from "node:path";

// This is WCAG's least contrast for text.
const leastContrast = 4.5;

const chromium = [process.env.CHROME, process.env.CHROME_PATH, "chromium", "google-chrome"].find(
  (name) => name && spawnSync(name, ["--version"]).status === 0,
);
if (!chromium) {
  writeFileSync(process.env.SKIP_FILE, "Chromium isn't installed");
  process.exit(0);
}

const types = { ".html": "text/html", ".js": "text/javascript", ".svg": "image/svg+xml" };
const server = createServer((request, response) => {
  const file = request.url === "/" ? "index.html" : request.url;
  const body = readFileSync(join(process.env.SITE, file));
  response.writeHead(200, { "content-type": types[extname(file)] }).end(body);
}).listen(0, "127.0.0.1");
await once(server, "listening");

// Chromium keeps its own sandbox unless Stet's page tests are told to do without it.
const sandbox = process.env.STET_NO_BROWSER_SANDBOX === "1" ? ["--no-sandbox"] : [];
const profile = mkdtempSync(join(tmpdir(), "high-contrast-"));
const browser = spawn(
  chromium,
  ["--headless", "--remote-debugging-pipe", `--user-data-dir=${profile}`, ...sandbox],
  { stdio: ["ignore", "ignore", "ignore", "pipe", "pipe"], timeout: 180_000 },
);

const waiting = new Map();
let lastId = 0, unread = "", sessionId;
browser.stdio[4].setEncoding("utf8").on("data", (chunk) => {
  const messages = (unread + chunk).split("\0");
  unread = messages.pop();
  for (const message of messages.map((it) => JSON.parse(it))) waiting.get(message.id)?.(message);
});
const hasExited = once(browser, "exit");

async function send(method, params = {}) {
  const id = ++lastId;
  browser.stdio[3].write(JSON.stringify({ id, method, params, sessionId }) + "\0");
  const reply = await Promise.race([new Promise((resolve) => waiting.set(id, resolve)), hasExited]);
  assert(reply.result, `${method} failed: ${JSON.stringify(reply)}`);
  return reply.result;
}

// Runs a function in the page, and then lets what it changed be drawn.
async function inPage(action, ...values) {
  const { result, exceptionDetails } = await send("Runtime.evaluate", {
    expression: `(async () => {
      const result = await (${action})(...${JSON.stringify(values)});
      for (const frame of [1, 2]) await new Promise(requestAnimationFrame);
      await Promise.allSettled(document.getAnimations().map((it) => it.finished));
      return result;
    })()`,
    awaitPromise: true,
    returnByValue: true,
  });
  assert(!exceptionDetails, exceptionDetails?.exception?.description);
  return result.value;
}

// Loads the page in a theme, for Tuesday 2 March 2027 at 13:00.
async function open(theme) {
  const features = [
    { name: "forced-colors", value: "active" },
    { name: "prefers-color-scheme", value: theme },
  ];
  await send("Emulation.setEmulatedMedia", { features });
  await send("Page.navigate", { url: `http://127.0.0.1:${server.address().port}/` });
  await inPage(async () => {
    while (!document.querySelector("nav")) await new Promise(requestAnimationFrame);
    const start = [...document.querySelectorAll("option")].find((it) => it.text === "13:00");
    for (const [field, value] of [
      [document.querySelector("[type=date]"), "2027-03-02"],
      [start.parentElement, start.value],
    ]) {
      field.value = value;
      for (const type of ["input", "change"]) {
        field.dispatchEvent(new Event(type, { bubbles: true }));
      }
    }
  });
}

async function click(selector, text) {
  await inPage((selector, text) => {
    const matches = [...document.querySelectorAll(selector)];
    const target = matches.find((it) => (it.ariaLabel ?? it.textContent) === text);
    target.dispatchEvent(new MouseEvent("click", { bubbles: true }));
  }, selector, text);
}

// Each piece of text in these elements, and its contrast with what's behind it.
async function contrasts(selector) {
  const { data } = await send("Page.captureScreenshot");
  return inPage(async (selector, png) => {
    const bytes = Uint8Array.from(atob(png), (it) => it.charCodeAt(0));
    const picture = await createImageBitmap(new Blob([bytes]));
    const canvas = new OffscreenCanvas(picture.width, picture.height).getContext("2d");
    canvas.drawImage(picture, 0, 0);

    const linear = (byte) => (byte <= 10 ? byte / 3294.6 : ((byte / 255 + 0.055) / 1.055) ** 2.4);
    const contrastIn = ({ x, y, width, height }) => {
      // The edges are left out, so that nothing beside the text counts as its ink.
      const box = [x + 1, y + height / 4, width - 2, height / 2].map((it) => it * devicePixelRatio);
      const { data } = canvas.getImageData(...box);
      let darkest = 1, lightest = 0;
      for (let i = 0; i < data.length; i += 4) {
        const [red, green, blue] = [data[i], data[i + 1], data[i + 2]].map(linear);
        const light = 0.2126 * red + 0.7152 * green + 0.0722 * blue;
        darkest = Math.min(darkest, light);
        lightest = Math.max(lightest, light);
      }
      return (lightest + 0.05) / (darkest + 0.05);
    };

    // Forced colors leave drawings alone.
    return [...document.querySelectorAll(`:is(${selector}), :is(${selector}) *`)]
      .filter((element) => element.checkVisibility() && !element.closest("svg"))
      .flatMap((element) => [...element.childNodes])
      .filter((node) => node instanceof Text && /\w/.test(node.data))
      .flatMap((node) => {
        const range = new Range();
        range.selectNode(node);
        const lines = [...range.getClientRects()];
        return lines.map((line) => ({ text: node.data, contrast: contrastIn(line) }));
      });
  }, selector, data);
}

const failures = new Set();

async function expectReadable(theme, selector) {
  const pieces = await contrasts(selector);
  assert(pieces.length >= 2, `there's no text in ${selector}`);
  for (const { text, contrast } of pieces.filter((it) => it.contrast < leastContrast)) {
    failures.add(`${theme}: "${text}" has a contrast of ${contrast.toFixed(1)}`);
  }
}

try {
  const { targetId } = await send("Target.createTarget", { url: "about:blank" });
  ({ sessionId } = await send("Target.attachToTarget", { targetId, flatten: true }));
  const screen = { width: 1300, height: 1500, deviceScaleFactor: 2, mobile: false };
  await send("Emulation.setDeviceMetricsOverride", screen);

  for (const theme of ["light", "dark"]) {
    await open(theme);
    for (const room of ["Cedar", "Damson"]) {
      await click("nav strong", room);
      await expectReadable(theme, "nav [aria-current=true]");
    }
  }
} finally {
  browser.kill();
  await hasExited;
  server.close();
  rmSync(profile, { recursive: true, force: true, maxRetries: 10 });
}

for (const failure of failures) console.error(failure);
process.exitCode = failures.size === 0 ? 0 : 1;
