#!/usr/bin/env node
// Every size can be read in full in its field. This drives Chromium itself, since the page tests'
// browser has no scroll bars that take up room.
import { spawn } from "node:child_process";
import { once } from "node:events";
import fs from "node:fs";
import http from "node:http";
import os from "node:os";
import path from "node:path";

const types = { ".html": "text/html", ".js": "text/javascript", ".css": "text/css" };
const server = http.createServer((request, response) => {
  const file = path.join(process.env.SITE, request.url === "/" ? "index.html" : request.url);
  if (!fs.existsSync(file)) return response.writeHead(404).end();
  response.writeHead(200, { "content-type": types[path.extname(file)] ?? "text/plain" });
  response.end(fs.readFileSync(file));
});
await once(server.listen(0, "127.0.0.1"), "listening");

// Opens the page in a new browser, and gives `use` a way to resize it and to run a function in it.
async function withPage(hasScrollBars, use) {
  const profile = fs.mkdtempSync(path.join(os.tmpdir(), "fields-fit-"));

  // Chromium's sandbox can't start in most containers, and it only loads this site.
  const flags = ["--headless", "--no-sandbox", "--remote-debugging-pipe", `--user-data-dir=${profile}`];
  if (!hasScrollBars) flags.push("--hide-scrollbars");
  const chromium = spawn(process.env.CHROME ?? process.env.CHROME_PATH ?? "chromium", flags, {
    stdio: ["ignore", "ignore", "ignore", "pipe", "pipe"],
    timeout: 120_000,
  });
  const closed = once(chromium, "close");

  const listeners = new Map();
  let unread = "";
  chromium.stdio[4].setEncoding("utf8").on("data", (data) => {
    const messages = (unread + data).split("\0");
    unread = messages.pop();
    for (const message of messages.map((text) => JSON.parse(text))) {
      listeners.get(message.id ?? message.method)?.(message);
    }
  });

  const hear = (key) =>
    Promise.race([
      new Promise((resolve) => listeners.set(key, resolve)),
      closed.then(() => ({ error: { message: "Chromium has stopped" } })),
    ]);

  let id = 0, sessionId;
  async function send(method, params = {}) {
    chromium.stdio[3].write(JSON.stringify({ id: ++id, method, params, sessionId }) + "\0");
    const { result, error } = await hear(id);
    const failure = error?.message ?? result.exceptionDetails?.exception.description;
    if (failure) throw new Error(failure);
    return result;
  }

  const resize = (width) =>
    send("Emulation.setDeviceMetricsOverride", { width, height: 800, deviceScaleFactor: 1, mobile: false });

  async function run(steps, ...values) {
    const expression = `(${steps})(...${JSON.stringify(values)})`;
    return (await send("Runtime.evaluate", { expression, awaitPromise: true, returnByValue: true })).result.value;
  }

  try {
    const { targetId } = await send("Target.createTarget", { url: "about:blank" });
    ({ sessionId } = await send("Target.attachToTarget", { targetId, flatten: true }));
    await send("Page.enable");
    const loaded = hear("Page.loadEventFired");
    await send("Page.navigate", { url: `http://127.0.0.1:${server.address().port}/` });
    await loaded;
    await use(resize, run);
  } finally {
    sessionId = undefined;
    await send("Browser.close").catch(() => {});
    await closed;
    fs.rmSync(profile, { recursive: true, force: true, maxRetries: 5 });
  }
}

// The next four run in the page.
async function click(...labels) {
  for (const label of labels) {
    const find = () =>
      [...document.querySelectorAll("button, [role=menuitem]")].find((it) => it.textContent.trim() === label);
    while (!find()) await new Promise(requestAnimationFrame);
    find().click();
    await new Promise(requestAnimationFrame);
  }
}

async function enter(label, text) {
  const input = document.querySelector(`input[aria-label="${label}"]`);
  input.focus();
  input.select();
  document.execCommand("insertText", false, text);
  input.blur();
  await new Promise(requestAnimationFrame);
}

function measureScrollBar() {
  const side = document.querySelector("aside");
  return side.offsetWidth - side.clientWidth;
}

// An input's scrollWidth is rounded, though a fraction of a pixel is enough to cut its text off.
function measureFields() {
  return [...document.querySelectorAll(".input input")].map((input) => {
    const style = getComputedStyle(input);
    const ruler = document.body.appendChild(document.createElement("span"));
    for (const name of ["fontFamily", "fontSize", "fontWeight", "fontVariantNumeric", "letterSpacing"]) {
      ruler.style[name] = style[name];
    }
    ruler.textContent = input.value;
    const needed = ruler.getBoundingClientRect().width;
    ruler.remove();
    const padding = parseFloat(style.paddingLeft) + parseFloat(style.paddingRight);
    const room = input.getBoundingClientRect().width - padding;
    return { label: input.ariaLabel, text: input.value, fits: needed <= room };
  });
}

function check(isRight, complaint) {
  if (isRight) return;
  console.error(complaint);
  process.exitCode = 1;
}

async function expectWhole(run, where, expected) {
  const fields = await run(measureFields);
  for (const [label, text] of Object.entries(expected)) {
    check(fields.find((it) => it.label === label)?.text === text, `${where}: ${label} isn't "${text}".`);
  }
  for (const { label, text, fits } of fields) check(fits, `${where}: ${label} cuts off "${text}".`);
}

await withPage(true, async (resize, run) => {
  for (const width of [1280, 1440]) {
    await resize(width);
    await run(click, "in", "Examples", "Five-leg banquet");
    check((await run(measureScrollBar)) > 10, "The scroll bar takes up no room.");
    await expectWhole(run, `At ${width}`, { "From midline": "≈14 15/16" });
    await run(click, "Examples", "Company boards");
    await expectWhole(run, `At ${width}`, { "From middle": "≈19 11/16" });
    await run(click, "Examples", "Farmhouse");
    await run(enter, "Closed length", "120.95");
    await expectWhole(run, `At ${width}`, { "Closed length": "≈120 15/16" });
  }
});

// A field's digits are all one width, so these are as long as its sizes get. They're in the order
// that keeps the pedestals under the top.
const longestInches = {
  "Closed length": 157, Width: 78, Thickness: 3, "Each leaf": 39,
  "Column size": 11, "From joint": 71, "From midline": 31, "Feet along": 59, "Feet across": 59,
  "Elbow width": 35, "Knee width": 27, "Knee depth": 23,
};

for (const hasScrollBars of [true, false]) {
  await withPage(hasScrollBars, async (resize, run) => {
    await run(click, "in", "Examples", "Trestle");
    const inches = { "Hard lean": "330", "Frame weight": "220" };
    for (const [label, pounds] of Object.entries(inches)) await run(enter, label, pounds);
    for (const [label, size] of Object.entries(longestInches)) {
      await run(enter, label, `${size - 0.06}`);
      inches[label] = `≈${size - 1} 15/16`;
    }

    check((await run(measureFields)).length === Object.keys(inches).length, "A field has been left out.");
    for (const [units, expected] of [["in", inches], ["cm", { "Closed length": "≈398.6" }]]) {
      await run(click, units);

      // The page's font depends on the device, and the second is wider than any that's likely.
      for (const font of ["", "Verdana, 'DejaVu Sans'"]) {
        await run((font) => document.documentElement.style.setProperty("--font-sans", font), font);
        for (const width of [320, 340, 360, 390, 600, 896, 897, 1280, 1440, 1920]) {
          await resize(width);
          const where = `At ${width} ${hasScrollBars ? "with" : "without"} scroll bars, in ${font || "its font"}`;
          await expectWhole(run, where, expected);
        }
      }
    }
  });
}

server.close();
