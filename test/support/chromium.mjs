// Opens the built page in Chromium, for what a page test can't do.
import assert from "node:assert/strict";
import { spawn } from "node:child_process";
import { once } from "node:events";
import { existsSync, mkdtempSync, readFileSync, rmSync } from "node:fs";
import { createServer } from "node:http";
import { tmpdir } from "node:os";
import { extname, join } from "node:path";
import { setTimeout as sleep } from "node:timers/promises";

const types = { ".html": "text/html", ".js": "text/javascript", ".css": "text/css" };

function serveSite(request, response) {
  const file = join(process.env.SITE, request.url === "/" ? "index.html" : request.url);
  if (!existsSync(file)) return response.writeHead(404).end();
  response.writeHead(200, { "content-type": types[extname(file)] ?? "" }).end(readFileSync(file));
}

const softwareGpu = ["--enable-unsafe-webgpu", "--use-webgpu-adapter=swiftshader",
  "--enable-features=Vulkan", "--use-vulkan=swiftshader", "--use-angle=swiftshader"];

// This runs in the page, and gives it time to show each press's buttons, but not for a frame.
async function pressInPage(labels) {
  for (const label of labels) {
    [...document.querySelectorAll("button")].find(button => button.textContent === label).click();
    for (let turn = 0; turn < 100; turn++) await null;
  }
}

// What a script can do with the page, given a way to send Chromium a command.
function driverFor(send) {
  async function evaluate(expression) {
    const reply = await send("Runtime.evaluate", { expression, returnByValue: true, awaitPromise: true });
    assert(!reply.exceptionDetails, reply.result.description);
    return reply.result.value;
  }

  // Runs a function in the page.
  const call = (work, ...args) => evaluate(`(${work})(...${JSON.stringify(args)})`);

  async function until(expression) {
    for (let tries = 0; !await evaluate(`Boolean(${expression})`); tries++) {
      assert(tries < 1200, `never true: ${expression}`);
      await sleep(100);
    }
  }

  const frames = () => evaluate(
    "new Promise(done => requestAnimationFrame(() => requestAnimationFrame(() => setTimeout(done))))");

  async function setWindow(width, height, { hasTouch, isPhone = false }) {
    await send("Emulation.setTouchEmulationEnabled", { enabled: hasTouch, maxTouchPoints: 5 });
    await send("Emulation.setDeviceMetricsOverride", { width, height, deviceScaleFactor: 1, mobile: isPhone });
  }

  const setFontSize = standard => send("Page.setFontSizes", { fontSizes: { standard } });

  // Presses the buttons that have these words, all within one frame.
  const press = (...labels) => call(pressInPage, labels);

  // Holds a key for as long as `meanwhile` takes.
  async function holdKey(key, code, meanwhile = () => {}) {
    await send("Input.dispatchKeyEvent", { type: "keyDown", key, code });
    await meanwhile();
    await send("Input.dispatchKeyEvent", { type: "keyUp", key, code });
  }

  // From now on, each frame counts as a tenth of a second.
  const hurry = () => call(() => {
    const request = requestAnimationFrame;
    let ahead = 0;
    window.requestAnimationFrame = callback => request(now => callback(now + (ahead += 100)));
  });

  return { send, evaluate, call, until, frames, setWindow, setFontSize, press, holdKey, hurry };
}

// Calls `steps` once the page has an element that matches `selector`. A GPU draws nothing, since that
// would be slow in software.
export async function withPage({ selector, hasGpu = false }, steps) {
  const server = createServer(serveSite);
  await once(server.listen(0, "127.0.0.1"), "listening");

  const profile = mkdtempSync(join(tmpdir(), "panning-"));
  const chromium = spawn(
    process.env.CHROME ?? process.env.CHROME_PATH ?? "chromium",
    ["--headless", "--no-sandbox", "--remote-debugging-pipe", `--user-data-dir=${profile}`,
      ...hasGpu ? softwareGpu : []],
    { stdio: ["ignore", "ignore", "pipe", "pipe", "pipe"], timeout: 500_000 },
  );
  const gone = once(chromium, "exit");

  // Chromium's helpers outlive it, and may still write to the profile. They share its standard
  // error, which closes when the last has ended.
  const helpersGone = once(chromium.stderr.resume(), "close");

  // Messages to and from Chromium are JSON, and each ends with a zero byte.
  const replies = [];
  let unread = "", sessionId;
  chromium.stdio[4].setEncoding("utf8").on("data", chunk => {
    const messages = (unread + chunk).split("\0");
    unread = messages.pop();
    for (const message of messages.map(text => JSON.parse(text))) replies[message.id]?.(message);
  });

  async function send(method, params = {}) {
    const reply = await Promise.race([gone, new Promise(resolve => {
      const id = replies.push(resolve) - 1;
      chromium.stdio[3].write(JSON.stringify({ id, method, params, sessionId }) + "\0");
    })]);
    assert(reply.result, `${method}: ${reply.error?.message ?? "Chromium has gone"}`);
    return reply.result;
  }

  try {
    const page = driverFor(send);
    const { targetId } = await send("Target.createTarget", { url: "about:blank" });
    ({ sessionId } = await send("Target.attachToTarget", { targetId, flatten: true }));
    await send("Page.enable");
    if (hasGpu) await send("Page.addScriptToEvaluateOnNewDocument", { source: "GPURenderPassEncoder.prototype.draw = () => {}" });
    await send("Page.navigate", { url: `http://127.0.0.1:${server.address().port}/` });
    await page.until(`document.querySelector("${selector}")`);
    await steps(page);
  } finally {
    chromium.kill();
    await Promise.all([gone, helpersGone]);
    server.close();
    rmSync(profile, { recursive: true, force: true, maxRetries: 10 });
  }
}
