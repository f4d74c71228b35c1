#!/usr/bin/env node
// With forced colors on, as in a Windows contrast theme, the page's words can still be read.
// Stet's page tests can't turn those on, so this drives Chromium itself. It goes by the pixels,
// since the browser paints a plate behind each line of text that no style tells of.
import assert from "node:assert/strict";
import { spawn, spawnSync } from "node:child_process";
import { once } from "node:events";
import { mkdtempSync, readFileSync, writeFileSync } from "node:fs";
import { rm } from "node:fs/promises";
import { createServer } from "node:http";
import { tmpdir } from "node:os";
import { extname, join } from "node:path";

// This is WCAG's least contrast for text.
const leastContrast = 4.5;

const chromium = [process.env.CHROME, process.env.CHROME_PATH, "chromium", "google-chrome"].find(
  (name) => name && spawnSync(name, ["--version"]).status === 0,
);
if (!chromium) {
  writeFileSync(process.env.SKIP_FILE, "Chromium isn't installed");
  process.exit(0);
}

const types = { ".html": "text/html", ".js": "text/javascript", ".svg": "image/svg+xml" };
const server = createServer((request, response) => {
  const file = request.url === "/" ? "index.html" : request.url;
  const body = readFileSync(join(process.env.SITE, file));
  response.writeHead(200, { "content-type": types[extname(file)] }).end(body);
}).listen(0, "127.0.0.1");
await once(server, "listening");

// Chromium keeps its own sandbox unless Stet's page tests are told to do without it.
const sandbox = process.env.STET_NO_BROWSER_SANDBOX === "1" ? ["--no-sandbox"] : [];
const profile = mkdtempSync(join(tmpdir(), "high-contrast-"));
const browser = spawn(
  chromium,
  ["--headless", "--remote-debugging-pipe", `--user-data-dir=${profile}`, ...sandbox],
  { stdio: ["ignore", "ignore", "ignore", "pipe", "pipe"], timeout: 540_000 },
);

const waiting = new Map();
let lastId = 0, unread = "", sessionId;
browser.stdio[4].setEncoding("utf8").on("data", (chunk) => {
  const messages = (unread + chunk).split("\0");
  unread = messages.pop();
  for (const message of messages.map((it) => JSON.parse(it))) waiting.get(message.id)?.(message);
});
const hasExited = once(browser, "exit");

async function send(method, params = {}) {
  const id = ++lastId;
  browser.stdio[3].write(JSON.stringify({ id, method, params, sessionId }) + "\0");
  const reply = await Promise.race([new Promise((resolve) => waiting.set(id, resolve)), hasExited]);
  assert(reply.result, `${method} failed: ${JSON.stringify(reply)}`);
  return reply.result;
}

// Runs a function in the page, and then lets what it changed be drawn.
async function inPage(action, ...values) {
  const { result, exceptionDetails } = await send("Runtime.evaluate", {
    expression: `(async () => {
      const result = await (${action})(...${JSON.stringify(values)});
      for (const frame of [1, 2]) await new Promise(requestAnimationFrame);
      await Promise.allSettled(document.getAnimations().map((it) => it.finished));
      return result;
    })()`,
    awaitPromise: true,
    returnByValue: true,
  });
  assert(!exceptionDetails, exceptionDetails?.exception?.description);
  return result.value;
}

// Loads the page in a theme, for Tuesday 2 March 2027 at 13:00.
async function open(theme) {
  const features = [
    { name: "forced-colors", value: "active" },
    { name: "prefers-color-scheme", value: theme },
  ];
  await send("Emulation.setEmulatedMedia", { features });
  await send("Page.navigate", { url: `http://127.0.0.1:${server.address().port}/` });
  await inPage(async () => {
    while (!document.querySelector("nav")) await new Promise(requestAnimationFrame);
    const start = [...document.querySelectorAll("option")].find((it) => it.text === "13:00");
    for (const [field, value] of [
      [document.querySelector("[type=date]"), "2027-03-02"],
      [start.parentElement, start.value],
    ]) {
      field.value = value;
      for (const type of ["input", "change"]) {
        field.dispatchEvent(new Event(type, { bubbles: true }));
      }
    }
  });
}

async function click(selector, text) {
  await inPage((selector, text) => {
    const matches = [...document.querySelectorAll(selector)];
    const target = matches.find((it) => [it.ariaLabel, it.textContent].includes(text));
    target.dispatchEvent(new MouseEvent("click", { bubbles: true }));
  }, selector, text);
}

// The contrast of each word in these elements with what's behind it, and the text that it's from.
async function contrasts(selector) {
  const { data } = await send("Page.captureScreenshot");
  return inPage(async (selector, png) => {
    const bytes = Uint8Array.from(atob(png), (it) => it.charCodeAt(0));
    const picture = await createImageBitmap(new Blob([bytes]));
    const canvas = new OffscreenCanvas(picture.width, picture.height).getContext("2d");
    canvas.drawImage(picture, 0, 0);

    const linear = (byte) => (byte <= 10 ? byte / 3294.6 : ((byte / 255 + 0.055) / 1.055) ** 2.4);
    const contrastIn = ({ x, y, width, height }) => {
      // The top and bottom are left out, so that nothing near the text counts as its ink.
      const box = [x, y + height / 4, width, height / 2].map((it) => it * devicePixelRatio);
      const { data } = canvas.getImageData(...box);
      let darkest = 1, lightest = 0;
      for (let i = 0; i < data.length; i += 4) {
        const [red, green, blue] = [data[i], data[i + 1], data[i + 2]].map(linear);
        const light = 0.2126 * red + 0.7152 * green + 0.0722 * blue;
        darkest = Math.min(darkest, light);
        lightest = Math.max(lightest, light);
      }
      return (lightest + 0.05) / (darkest + 0.05);
    };

    // Forced colors leave drawings alone.
    return [...document.querySelectorAll(`:is(${selector}), :is(${selector}) *`)]
      .filter((element) => element.checkVisibility() && !element.closest("svg"))
      .flatMap((element) => [...element.childNodes])
      .filter((node) => node instanceof Text)
      .flatMap((node) =>
        [...node.data.matchAll(/\w+/g)].map((word) => {
          const range = new Range();
          range.setStart(node, word.index);
          range.setEnd(node, word.index + word[0].length);
          return { text: node.data, contrast: contrastIn(range.getBoundingClientRect()) };
        }),
      );
  }, selector, data);
}

const failures = new Set();

async function expectReadable(theme, selector) {
  const words = await contrasts(selector);
  assert(words.length >= 2, `there's no text in ${selector}`);
  for (const { text, contrast } of words.filter((it) => it.contrast < leastContrast)) {
    failures.add(`${theme}: "${text}" has a contrast of ${contrast.toFixed(1)}`);
  }
}

// The whole page can be read with each room open, and that room's card is unlike all the others.
async function expectEachRoomReadable(theme) {
  const rooms = await inPage(() =>
    [...document.querySelectorAll("nav strong")].map((name) => name.textContent),
  );
  assert.equal(rooms.length, 8);
  for (const room of rooms) {
    await click("nav strong", room);
    await expectReadable(theme, "body");
    const [opened, ...closed] = await inPage(() =>
      [...document.querySelectorAll("nav button")]
        .sort((a, b) => (b.ariaCurrent === "true") - (a.ariaCurrent === "true"))
        .map((card) => getComputedStyle(card))
        .map((style) => `${style.border} ${style.boxShadow} ${style.color}`),
    );
    if (closed.includes(opened)) failures.add(`${theme}: ${room} doesn't stand out when it's open`);
  }
}

try {
  const { targetId } = await send("Target.createTarget", { url: "about:blank" });
  ({ sessionId } = await send("Target.attachToTarget", { targetId, flatten: true }));

  // This is tall enough for the whole page to be in each picture.
  const screen = { width: 1300, height: 1900, deviceScaleFactor: 2, mobile: false };
  await send("Emulation.setDeviceMetricsOverride", screen);

  for (const theme of ["light", "dark"]) {
    await open(theme);
    for (const room of ["Cedar", "Damson"]) {
      await click("nav strong", room);
      await expectReadable(theme, "nav [aria-current=true]");
    }

    // At 10:00, some rooms are booked, and some need a blind.
    await click(".slots button", "10:00");
    await expectEachRoomReadable(theme);

    await click("nav strong", "Birch");
    await click(".chair", "Try chair 5");
    await expectReadable(theme, "body");
    await click("button", "Ask for this room");
    await expectReadable(theme, "dialog");
  }
} finally {
  browser.kill();
  await hasExited;
  server.close();

  // Chromium's helpers may still be writing there for a moment.
  await rm(profile, { recursive: true, force: true, maxRetries: 10 });
}

for (const failure of failures) console.error(failure);
process.exitCode = failures.size === 0 ? 0 : 1;
