#!/usr/bin/env node
// Asks the built page for context menus. A page test can't see whether one would open, or hold two
// of a mouse's buttons, so this drives Chromium itself. It needs no GPU.
import assert from "node:assert/strict";
import { spawn } from "node:child_process";
import { once } from "node:events";
import { existsSync, mkdtempSync, readFileSync, rmSync } from "node:fs";
import { createServer } from "node:http";
import { tmpdir } from "node:os";
import { extname, join } from "node:path";

const types = { ".html": "text/html", ".js": "text/javascript", ".css": "text/css" };
const server = createServer((request, response) => {
  const file = join(process.env.SITE, request.url === "/" ? "index.html" : request.url);
  if (!existsSync(file)) return response.writeHead(404).end();
  response.writeHead(200, { "content-type": types[extname(file)] ?? "" }).end(readFileSync(file));
});
await once(server.listen(0, "127.0.0.1"), "listening");

const profile = mkdtempSync(join(tmpdir(), "context-menu-"));
const chromium = spawn(
  process.env.CHROME ?? process.env.CHROME_PATH ?? "chromium",
  ["--headless", "--no-sandbox", "--remote-debugging-pipe", `--user-data-dir=${profile}`],
  { stdio: ["ignore", "ignore", "ignore", "pipe", "pipe"], timeout: 120_000 },
);

// Messages to and from Chromium are JSON, and each ends with a zero byte.
const replies = [];
let unread = "", sessionId;
chromium.stdio[4].on("data", chunk => {
  const messages = (unread + chunk).split("\0");
  unread = messages.pop();
  for (const message of messages.map(text => JSON.parse(text))) replies[message.id]?.(message);
});
const gone = once(chromium, "exit");

async function send(method, params = {}) {
  const reply = await Promise.race([gone, new Promise(resolve => {
    const id = replies.push(resolve) - 1;
    chromium.stdio[3].write(JSON.stringify({ id, method, params, sessionId }) + "\0");
  })]);
  assert(reply.result, `${method}: ${reply.error?.message ?? "Chromium has gone"}`);
  return reply.result;
}

const evaluate = async expression =>
  (await send("Runtime.evaluate", { expression, awaitPromise: true })).result.value;

// `buttons` are those that are down afterward: 1 for the left, plus 2 for the right.
const mouse = (type, button, buttons) =>
  send("Input.dispatchMouseEvent", { type, button, buttons, x: 400, y: 200, clickCount: 1 });

const touch = (type, ...touchPoints) => send("Input.dispatchTouchEvent", { type, touchPoints });

// Whether the browser is left to open a menu, when `ask` has asked for one.
async function opensMenu(ask) {
  await evaluate("asked = null; addEventListener('contextmenu', event => asked = event, true)");
  await ask();
  assert(await evaluate("asked !== null"), "no menu was asked for");
  return !await evaluate("asked.defaultPrevented");
}

const rightClick = held => async () => {
  await mouse("mousePressed", "right", held + 2);
  await mouse("mouseReleased", "right", held);
};

// A long press asks the canvas, and the menu key asks whatever has the focus.
const askOf = selector => () => evaluate(`document.querySelector("${selector}")
  .dispatchEvent(new PointerEvent("contextmenu", { bubbles: true, cancelable: true }))`);

try {
  const { targetId } = await send("Target.createTarget", { url: "about:blank" });
  ({ sessionId } = await send("Target.attachToTarget", { targetId, flatten: true }));
  await send("Page.navigate", { url: `http://127.0.0.1:${server.address().port}/` });
  while (!await evaluate("document.querySelector('canvas') !== null")) {}

  assert(await opensMenu(rightClick(0)), "with nothing held, a right click is the browser's");

  await mouse("mousePressed", "left", 1);
  assert(!await opensMenu(rightClick(1)), "no menu opens during a drag");
  assert(!await opensMenu(rightClick(1)), "asking for a menu doesn't let go");
  await mouse("mouseReleased", "left", 0);
  assert(await opensMenu(rightClick(0)), "a menu opens again after a drag");

  // However the pan is held and let go, and wherever a menu is asked for, one opens exactly when
  // nothing holds the pan.
  const [first, second] = [{ id: 1, x: 400, y: 200 }, { id: 2, x: 450, y: 200 }];
  const steps = [
    ["the left button goes down", true, () => mouse("mousePressed", "left", 1)],
    ["the right button joins it", true, () => mouse("mousePressed", "right", 3)],
    ["the left button comes up first", false, () => mouse("mouseReleased", "left", 2)],
    ["the right button comes up", false, () => mouse("mouseReleased", "right", 0)],
    ["a finger comes down", true, () => touch("touchStart", first)],
    ["a second joins it", true, () => touch("touchStart", first, second)],
    ["the second lifts", true, () => touch("touchEnd", second)],
    ["the first is interrupted", false, () => touch("touchCancel")],
  ];
  for (const [name, isHeld, step] of steps) {
    await step();
    for (const target of ["canvas", "h1", "body"]) {
      assert.equal(await opensMenu(askOf(target)), !isHeld, `${target}'s menu, after ${name}`);
    }
  }
} finally {
  chromium.kill();
  await gone;
  server.close();
  rmSync(profile, { recursive: true, force: true, maxRetries: 10 });
}
