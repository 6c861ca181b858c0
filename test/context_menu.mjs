#!/usr/bin/env node
// Asks the built page for context menus. A page test can't see whether one would open, or hold two
// of a mouse's buttons, so this drives Chromium itself. It needs no GPU.
import assert from "node:assert/strict";
import { withPage } from "./support/chromium.mjs";

await withPage({ selector: "canvas" }, async ({ send, evaluate }) => {
  // `buttons` are those that are down afterward: 1 for the left, plus 2 for the right.
  const mouse = (type, button, buttons) =>
    send("Input.dispatchMouseEvent", { type, button, buttons, x: 400, y: 200, clickCount: 1 });

  const touch = (type, ...touchPoints) => send("Input.dispatchTouchEvent", { type, touchPoints });

  // Whether the browser is left to open a menu, when `ask` has asked for one.
  async function opensMenu(ask) {
    await evaluate("asked = null; addEventListener('contextmenu', event => asked = event, true)");
    await ask();
    assert(await evaluate("asked !== null"), "no menu was asked for");
    return !await evaluate("asked.defaultPrevented");
  }

  const rightClick = held => async () => {
    await mouse("mousePressed", "right", held + 2);
    await mouse("mouseReleased", "right", held);
  };

  // A long press asks the canvas, and the menu key asks whatever has the focus.
  const askOf = selector => () => evaluate(`document.querySelector("${selector}")
    .dispatchEvent(new PointerEvent("contextmenu", { bubbles: true, cancelable: true }))`);

  assert(await opensMenu(rightClick(0)), "with nothing held, a right click is the browser's");

  await mouse("mousePressed", "left", 1);
  assert(!await opensMenu(rightClick(1)), "no menu opens during a drag");
  assert(!await opensMenu(rightClick(1)), "asking for a menu doesn't let go");
  await mouse("mouseReleased", "left", 0);
  assert(await opensMenu(rightClick(0)), "a menu opens again after a drag");

  // However the pan is held and let go, and wherever a menu is asked for, one opens exactly when
  // nothing holds the pan.
  const [first, second] = [{ id: 1, x: 400, y: 200 }, { id: 2, x: 450, y: 200 }];
  const steps = [
    ["the left button goes down", true, () => mouse("mousePressed", "left", 1)],
    ["the right button joins it", true, () => mouse("mousePressed", "right", 3)],
    ["the left button comes up first", false, () => mouse("mouseReleased", "left", 2)],
    ["the right button comes up", false, () => mouse("mouseReleased", "right", 0)],
    ["a finger comes down", true, () => touch("touchStart", first)],
    ["a second joins it", true, () => touch("touchStart", first, second)],
    ["the second lifts", true, () => touch("touchEnd", second)],
    ["the first is interrupted", false, () => touch("touchCancel")],
  ];
  for (const [name, isHeld, step] of steps) {
    await step();
    for (const target of ["canvas", "h1", "body"]) {
      assert.equal(await opensMenu(askOf(target)), !isHeld, `${target}'s menu, after ${name}`);
    }
  }
});
