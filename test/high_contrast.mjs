#!/usr/bin/env node
// Looks at the built page's pixels in a light and a dark high-contrast theme. A page test can't turn
// on forced colors, so this drives Chromium itself. It leaves its pictures in tmp/screenshots.
import { spawn } from "node:child_process";
import { once } from "node:events";
import fs from "node:fs";
import http from "node:http";
import os from "node:os";
import path from "node:path";
import { setTimeout as sleep } from "node:timers/promises";

// This is WCAG's least contrast for text.
const plain = 4.5;

const types = { ".html": "text/html", ".js": "text/javascript", ".css": "text/css" };
const server = http.createServer((request, response) => {
  const name = new URL(request.url, "http://site").pathname.replace(/\/$/, "/index.html");
  fs.readFile(path.join(process.env.SITE, name), (error, body) => {
    response.writeHead(error ? 404 : 200, { "content-type": types[path.extname(name)] ?? "" });
    response.end(body);
  });
});
await once(server.listen(0, "127.0.0.1"), "listening");

const profile = fs.mkdtempSync(path.join(os.tmpdir(), "high-contrast-"));
const chromium = spawn(
  process.env.CHROME_PATH || "chromium",
  ["--headless", "--no-sandbox", "--remote-debugging-pipe", `--user-data-dir=${profile}`],
  { stdio: ["ignore", "ignore", "ignore", "pipe", "pipe"], timeout: 240_000 },
);
const exited = once(chromium, "exit");
const replies = new Map();
let unread = "", lastId = 0, sessionId;
chromium.stdio[4].setEncoding("utf8").on("data", text => {
  const messages = (unread + text).split("\0");
  unread = messages.pop();
  for (const message of messages.map(text => JSON.parse(text))) replies.get(message.id)?.(message);
});

async function send(method, params = {}) {
  const reply = new Promise(resolve => replies.set(++lastId, resolve));
  chromium.stdio[3].write(JSON.stringify({ id: lastId, method, params, sessionId }) + "\0");
  const { result } = await Promise.race([reply, exited]);
  if (!result || result.exceptionDetails) throw Error(`${method}: ${JSON.stringify(result)}`);
  return result;
}

async function inPage(code, ...args) {
  const expression = `(${code})(...${JSON.stringify(args)})`;
  const options = { expression, awaitPromise: true, returnByValue: true };
  return (await send("Runtime.evaluate", options)).result.value;
}

async function waitFor(selector) {
  while (!(await inPage(selector => !!document.querySelector(selector), selector))) await sleep(50);
}

async function click(selector) {
  await waitFor(selector);
  await inPage(selector => document.querySelector(selector).click(), selector);
}

// The show's time passes only while `isRushing` is set, and then by a quarter of a second a frame.
function takeOverFrames() {
  let now = 0;
  window.requestAnimationFrame = draw =>
    setTimeout(() => draw(window.isRushing ? (now += 250) : now), window.isRushing ? 0 : 50);
}

// Gives the contrast of what's drawn in each control, and in each tenth of a slider, with the
// commonest color there. A button's edges are left out, since a border doesn't say what it's for.
async function measure(png) {
  const bytes = Uint8Array.from(atob(png), letter => letter.charCodeAt(0));
  const picture = await createImageBitmap(new Blob([bytes]));
  const pen = new OffscreenCanvas(picture.width, picture.height).getContext("2d");
  pen.drawImage(picture, 0, 0);
  const linear = level => (level <= 10 ? level / 3295 : ((level / 255 + 0.055) / 1.055) ** 2.4);
  const lights = (...box) => {
    const { data } = pen.getImageData(...box);
    return Array.from({ length: data.length / 4 }, (_, i) =>
      [0.2126, 0.7152, 0.0722].reduce((sum, part, c) => sum + part * linear(data[4 * i + c]), 0.05));
  };
  const contrast = pixels => {
    const ground = [...Map.groupBy(pixels, it => it).values()].sort((a, b) => b.length - a.length)[0][0];

    // A few stray pixels don't count.
    return pixels.map(it => Math.max(it / ground, ground / it)).sort((a, b) => b - a)[8];
  };

  return [...document.querySelectorAll("button, input")].flatMap(control => {
    const { x, y, width, height } = control.getBoundingClientRect();
    if (!control.contains(document.elementFromPoint(x + width / 2, y + height / 2))) return [];
    const parts = control.type === "range" ? 10 : 1;
    const edge = control.matches("button") ? 4 : 0, step = (width - 2 * edge) / parts;
    const pixels = Array.from({ length: parts }, (_, i) =>
      lights(x + edge + i * step, y + edge, step, height - 2 * edge));
    const name = control.ariaLabel ?? (control.labels[0] ?? control).textContent;
    return [{ name, contrast: Math.min(...pixels.map(contrast)), look: pixels.join() }];
  });
}

const sound = "[aria-label=Sound]";
const faults = [];

// Checks every control that's in view, which must include `names`. It gives them by scheme and name.
async function check(screen, names) {
  const seen = {};
  for (const scheme of ["light", "dark"]) {
    const features = [
      { name: "forced-colors", value: "active" },
      { name: "prefers-color-scheme", value: scheme },
    ];
    await send("Emulation.setEmulatedMedia", { features });
    await sleep(400);
    const { data } = await send("Page.captureScreenshot");
    fs.writeFileSync(`tmp/screenshots/${screen.replaceAll(" ", "-")}-${scheme}.png`, data, "base64");
    const controls = await inPage(measure, data);
    seen[scheme] = Object.fromEntries(controls.map(control => [control.name, control]));
    for (const name of names.filter(name => !seen[scheme][name])) {
      faults.push(`${screen}, ${scheme}: ${name} isn't there`);
    }
    for (const { name, contrast } of controls.filter(control => !(control.contrast >= plain))) {
      faults.push(`${screen}, ${scheme}: ${name} has a contrast of ${contrast.toFixed(1)}`);
    }
  }
  return seen;
}

async function checkSwitch(screen, name, names, control) {
  const on = await check(`${screen} with ${name} on`, [name, ...names]);
  await click(control);
  const off = await check(`${screen} with ${name} off`, [name, ...names]);
  await click(control);
  for (const scheme in on) {
    if (on[scheme][name]?.look === off[scheme][name]?.look) {
      faults.push(`${screen}, ${scheme}: ${name} looks the same on and off`);
    }
  }
}

async function finishShow() {
  await inPage(() => (window.isRushing = true));
  await waitFor(".track:not(.settling)");
  await inPage(() => (window.isRushing = false));
}

try {
  fs.mkdirSync("tmp/screenshots", { recursive: true });
  const { targetId } = await send("Target.createTarget", { url: "about:blank" });
  ({ sessionId } = await send("Target.attachToTarget", { targetId, flatten: true }));
  await send("Page.enable");
  await send("Page.addScriptToEvaluateOnNewDocument", { source: `(${takeOverFrames})()` });
  const size = { width: 1280, height: 1000, deviceScaleFactor: 1, mobile: false };
  await send("Emulation.setDeviceMetricsOverride", size);
  await send("Emulation.setTouchEmulationEnabled", { enabled: true });
  await send("Page.navigate", { url: `http://127.0.0.1:${server.address().port}/?contest=5` });

  await waitFor(".start-bar");
  await checkSwitch("opening", "Sound", ["Start the show", "New contest"], sound);
  await click(".start-bar .primary");
  await checkSwitch("show", "Sound", ["Pause", "Hop"], sound);
  await finishShow();
  await checkSwitch("results", "Sound", ["Play again", "Retrace your journey"], sound);
  await click(".calls button");
  await check("replay", ["Whole show", "Retrace your journey", "1 Discovia's jury"]);

  // Now there's a ghost to switch, and the next save fails.
  await click(".actions .primary");
  await click("[aria-label=Pause]");
  await checkSwitch("pause", "Ghost", ["Resume", "Start over", "Leave"], "[role=switch]");
  await click("dialog .primary");
  await inPage(() => {
    localStorage.clear();
    Storage.prototype.setItem = () => { throw new DOMException("", "QuotaExceededError"); };
  });
  await finishShow();
  await check("notice", ["OK", "Dismiss"]);
} finally {
  chromium.kill();
  await exited;
  server.close();
  fs.rmSync(profile, { recursive: true, force: true, maxRetries: 10 });
}

for (const fault of faults) console.error(fault);
process.exit(faults.length > 0 ? 1 : 0);
