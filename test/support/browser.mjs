// Drives the built site in Chromium, for what a page test can't do: restart the browser's graphics,
// force its colors, and read the pixels that reach the screen.
import assert from "node:assert/strict";
import { spawn } from "node:child_process";
import { once } from "node:events";
import { mkdtemp, readFile, rm } from "node:fs/promises";
import { createServer } from "node:http";
import { tmpdir } from "node:os";
import { extname, join } from "node:path";
import { setTimeout as sleep } from "node:timers/promises";
import { inflateSync } from "node:zlib";

const patience = 60_000;
const contentTypes = { ".html": "text/html", ".js": "text/javascript", ".svg": "image/svg+xml" };

// Gives `use` a tab in a fresh browser, and clears everything away afterward.
export async function withTab(flags, use) {
  const server = createServer(serve).listen(0, "127.0.0.1");
  await once(server, "listening");
  const profile = await mkdtemp(join(tmpdir(), "lava-lake-"));
  const chromium = spawn(
    process.env.CHROME_PATH ?? "chromium",
    ["--headless", "--no-sandbox", "--remote-debugging-pipe", `--user-data-dir=${profile}`, ...flags],
    { stdio: ["ignore", "ignore", "ignore", "pipe", "pipe"], timeout: 10 * patience },
  );
  const closed = once(chromium, "close");
  const send = connect(chromium);
  try {
    const { targetId } = await send("Target.createTarget", { url: "about:blank" });
    const { sessionId } = await send("Target.attachToTarget", { targetId, flatten: true });
    const tab = new Tab(send, sessionId, `http://127.0.0.1:${server.address().port}`);
    await tab.send("Emulation.setDeviceMetricsOverride", {
      width: 1000,
      height: 700,
      deviceScaleFactor: 1,
      mobile: false,
    });
    await use(tab);
  } finally {
    send("Browser.close").catch(() => {});
    await closed;
    server.close();
    await rm(profile, { recursive: true, maxRetries: 5 });
  }
}

async function serve(request, response) {
  const { pathname } = new URL(request.url, "http://site");
  const file = join(process.env.SITE, pathname === "/" ? "index.html" : pathname);
  const body = await readFile(file).catch(() => null);
  response.writeHead(body ? 200 : 404, { "content-type": contentTypes[extname(file)] ?? "text/plain" });
  response.end(body);
}

// The DevTools protocol, whose messages each end in a zero byte.
function connect(chromium) {
  const waiting = new Map();
  let lastId = 0;
  let unread = "";
  chromium.stdio[4].setEncoding("utf8").on("data", (text) => {
    const messages = (unread + text).split("\0");
    unread = messages.pop();
    for (const { id, result, error } of messages.map((message) => JSON.parse(message))) {
      if (error) waiting.get(id)?.reject(new Error(error.message));
      else waiting.get(id)?.resolve(result);
      waiting.delete(id);
    }
  });

  return (method, params = {}, sessionId) => {
    chromium.stdio[3].write(JSON.stringify({ id: ++lastId, method, params, sessionId }) + "\0");
    return new Promise((resolve, reject) => waiting.set(lastId, { resolve, reject }));
  };
}

// Waits for a condition, and says whether it came true.
export async function becomesTrue(condition) {
  for (const start = Date.now(); Date.now() - start < patience; await sleep(100)) {
    if (await condition()) return true;
  }

  return false;
}

class Tab {
  constructor(send, sessionId, origin) {
    this.sendToBrowser = send;
    this.send = (method, params) => send(method, params, sessionId);
    this.origin = origin;
  }

  // Calls a function in the page.
  async run(code, ...args) {
    const { result, exceptionDetails } = await this.send("Runtime.evaluate", {
      expression: `(${code})(...${JSON.stringify(args)})`,
      awaitPromise: true,
      returnByValue: true,
    });
    if (exceptionDetails) throw new Error(exceptionDetails.exception.description);
    return result.value;
  }

  // Motion is always reduced, so that two pictures of the same thing are alike.
  setMedia(features = {}) {
    const all = Object.entries({ "prefers-reduced-motion": "reduce", ...features });
    return this.send("Emulation.setEmulatedMedia", {
      features: all.map(([name, value]) => ({ name, value })),
    });
  }

  async visit(lake) {
    await this.send("Page.navigate", { url: `${this.origin}/?lake=${lake}` });
    const isOpen = () => this.run(() => !!document.querySelector("#lake"));
    assert(await becomesTrue(isOpen), `${lake} didn't open`);
    await this.settle();
  }

  settle() {
    return this.run(async () => {
      for (let frame = 0; frame < 2; frame++) await new Promise(requestAnimationFrame);
      await Promise.allSettled(document.getAnimations().map((animation) => animation.finished));
    });
  }

  // Clicks an element without moving the pointer or the focus onto it.
  async click(selector) {
    await this.run((selector) => document.querySelector(selector).click(), selector);
    await this.settle();
  }

  // Presses keys on the lake, such as "ArrowDown shift+n".
  async press(keys) {
    for (const chord of keys.split(/ +/)) {
      const key = chord.replace("shift+", "");
      await this.run(() => document.querySelector("#lake").focus());
      for (const type of ["keyDown", "keyUp"]) {
        await this.send("Input.dispatchKeyEvent", { type, key, modifiers: key === chord ? 0 : 8 });
      }
    }

    await this.run(() => document.activeElement.blur());
    await this.settle();
  }

  async solveFirstLesson() {
    await this.press("ArrowDown n shift+ArrowLeft shift+ArrowDown shift+ArrowLeft shift+ArrowDown");
    await this.press("ArrowRight ArrowRight s shift+ArrowLeft ArrowRight");
    await this.press("shift+ArrowUp shift+ArrowRight shift+ArrowUp");
    assert.deepEqual(await this.texts(".coach h2"), ["The lake is adrift"]);
  }

  async whileHidden(steps) {
    const { targetId } = await this.sendToBrowser("Target.createTarget", { url: "about:blank" });
    assert(await becomesTrue(() => this.run(() => document.hidden)), "the tab wasn't hidden");
    await steps();
    await sleep(1000);
    await this.sendToBrowser("Target.closeTarget", { targetId });
    await this.send("Page.bringToFront");
  }

  texts(selector) {
    return this.run(
      (selector) => [...document.querySelectorAll(selector)].map((found) => found.textContent),
      selector,
    );
  }

  // What's on the screen in an element's box, as a [red, green, blue] for each pixel.
  async picture(selector, { inset = 0 } = {}) {
    const box = await this.run(
      (selector) => document.querySelector(selector).getBoundingClientRect().toJSON(),
      selector,
    );
    const [x, y] = [box.x, box.y].map((start) => Math.round(start) + inset);
    const [width, height] = [box.width, box.height].map((size) => Math.round(size) - 2 * inset);
    const { data } = await this.send("Page.captureScreenshot", {
      clip: { x, y, width, height, scale: 1 },
    });
    return decodePng(Buffer.from(data, "base64"));
  }

  // The same box, as it would be without the element.
  async blankPicture(selector) {
    await this.setStyle(selector, "opacity", "0");
    const picture = await this.picture(selector);
    await this.setStyle(selector, "opacity", "");
    return picture;
  }

  async setStyle(selector, name, value) {
    const set = (selector, name, value) => (document.querySelector(selector).style[name] = value);
    await this.run(set, selector, name, value);
    await this.settle();
  }
}

// The share of two pictures' pixels in which some color differs by more than `tolerance`, of 255.
export function difference(a, b, tolerance) {
  assert.equal(a.length, b.length, "the pictures have different sizes");
  const differs = (pixel, at) => pixel.some((level, i) => Math.abs(level - b[at][i]) > tolerance);
  return a.filter(differs).length / a.length;
}

function decodePng(png) {
  const chunks = [];
  for (let at = 8; at < png.length; at += png.readUInt32BE(at) + 12) {
    if (png.toString("latin1", at + 4, at + 8) !== "IDAT") continue;
    chunks.push(png.subarray(at + 8, at + 8 + png.readUInt32BE(at)));
  }

  const bytes = inflateSync(Buffer.concat(chunks));
  const channels = png[25] === 6 ? 4 : 3;
  const length = png.readUInt32BE(16) * channels;
  const pixels = [];
  let above = Buffer.alloc(length);
  for (let start = 0; start < bytes.length; start += length + 1) {
    const row = bytes.subarray(start + 1, start + 1 + length);
    for (let i = 0; i < length; i++) {
      row[i] += predict(bytes[start], row[i - channels] ?? 0, above[i], above[i - channels] ?? 0);
    }

    for (let i = 0; i < length; i += channels) pixels.push([row[i], row[i + 1], row[i + 2]]);
    above = row;
  }

  return pixels;
}

function predict(filter, left, up, corner) {
  if (filter < 4) return [0, left, up, (left + up) >> 1][filter];
  const miss = (level) => Math.abs(left + up - corner - level);
  return [left, up, corner].reduce((best, level) => (miss(level) < miss(best) ? level : best));
}
