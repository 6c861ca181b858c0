#!/usr/bin/env node
// Zooms the built page with two fingers, as on a phone, which a page test can't see.
import assert from "node:assert/strict";
import { setTimeout as sleep } from "node:timers/promises";
import { withPage } from "./support/chromium.mjs";

// This runs in the page. It gives each match's words and its box on the screen.
function boxesOf(selector) {
  const { offsetLeft, offsetTop, scale } = visualViewport;
  return [...document.querySelectorAll(selector)].map(element => {
    const { x, y, width, height } = element.getBoundingClientRect();
    const [left, top] = [(x - offsetLeft) * scale, (y - offsetTop) * scale];
    return { words: element.textContent, left, top, right: left + width * scale, bottom: top + height * scale };
  });
}

await withPage({ selector: ".ledger", hasGpu: true }, async page => {
  const { send, evaluate, call, until, frames, setWindow, holdKey, hurry } = page;
  const [width, height] = [390, 844];
  await setWindow(width, height, { hasTouch: true, isPhone: true });

  const boxes = selector => call(boxesOf, selector);
  const has = async (selector, words) => (await boxes(selector)).some(box => box.words === words);
  const scale = () => evaluate("visualViewport.scale");

  // The places are on the screen, and Chromium takes them in the page's zoomed pixels.
  async function touch(type, places) {
    const zoom = await scale();
    const touchPoints = places.map(([x, y], id) => ({ id, x: x / zoom, y: y / zoom }));
    await send("Input.dispatchTouchEvent", { type, touchPoints });
    await frames();
  }

  // `placesAt` gives the fingers' places as the gesture goes from 0 to 1.
  async function gesture(placesAt) {
    await touch("touchStart", placesAt(0));
    for (let move = 1; move <= 8; move++) await touch("touchMove", placesAt(move / 8));

    // Fingers that rest before they lift don't fling the page.
    await sleep(200);
    await touch("touchEnd", []);
  }

  // The fingers start and end this far to each side of the middle.
  const pinch = (from, to, y = height / 2) =>
    gesture(part => [-1, 1].map(side => [width / 2 + side * (from + (to - from) * part), y]));

  // Slides the page until the button is on the screen, and taps it, too late for a double tap.
  async function tap(words) {
    for (let slides = 0; ; slides++) {
      assert(slides < 20, `${words} can't be reached`);
      const box = (await boxes("button")).find(box => box.words === words);
      const [x, y] = [(box.left + box.right) / 2, (box.top + box.bottom) / 2];
      if (x > 10 && x < width - 10 && y > 10 && y < height - 10) {
        await sleep(600);
        const zoom = await scale(), touchPoints = [{ x: x / zoom, y: y / zoom }];

        // These are sent together, or a busy machine would make a long press of them.
        await Promise.all([
          send("Input.dispatchTouchEvent", { type: "touchStart", touchPoints }),
          send("Input.dispatchTouchEvent", { type: "touchEnd", touchPoints: [] }),
        ]);
        await sleep(400);
        return frames();
      }

      const [across, down] = [width / 2 - x, height / 2 - y].map(far => Math.max(-150, Math.min(far, 150)));
      await gesture(part => [[width / 2 + across * part, height / 2 + down * part]]);
    }
  }

  async function showsWhole() {
    const parts = await boxes(".controls button, .advice");
    assert.equal(parts.length, 6);
    return parts.every(box => box.left >= 0 && box.top >= 0 && box.right <= width && box.bottom <= height);
  }

  async function zoomIn() {
    const before = await scale();
    await pinch(70, 125);
    assert(await scale() > before * 1.3, "it can still be zoomed");
  }

  async function panDown() {
    await hurry();
    while (!await has("button:enabled", "Weigh in")) {
      await holdKey("ArrowRight", "ArrowRight", async () => {
        for (let pair = 0; pair < 30; pair++) await frames();
      });
      for (let pair = 0; pair < 10; pair++) await frames();
    }
  }

  // However the page was left zoomed, a pinch at any height brings it back and doesn't take the pan.
  async function pinchBack(after, y) {
    assert(!await has("dialog h2", "Logbook") && !await showsWhole(), `${after} leaves the page zoomed`);
    await pinch(160, 30, y);
    assert(await showsWhole(), `a pinch brings the page back after ${after}`);
  }

  async function asksForNewGravel() {
    await tap("New gravel");
    return has("dialog h2", "Throw this pan back?");
  }

  await panDown();
  await tap("Weigh in");
  await zoomIn();
  await tap("Close");
  await pinchBack("Close");
  assert(!await asksForNewGravel(), "that pinch isn't work");

  await tap("Logbook");
  await zoomIn();
  await tap((await boxes(".tray button"))[1].words);
  await pinchBack("a ring's button", 60);
  assert(!await asksForNewGravel(), "nor is that one");

  await pinch(70, 125);
  assert.equal(await scale(), 1, "unzoomed, two fingers on the scene don't zoom it");
  assert(await asksForNewGravel(), "and they hold the pan");
  await zoomIn();
  await tap("Keep panning");
  await tap("Just watch");
  await pinchBack("Keep panning", height - 30);
  assert(await has("button", "Take the pan"), "the prospector keeps the pan");

  await tap("Logbook");
  await pinch(100, 125);
  await evaluate("window.isOld = true");
  await send("Page.reload");
  await until("!window.isOld && document.querySelector('.ledger')");
  await frames();
  await pinchBack("a reload");
  assert(await has("button", "Take the pan"), "the prospector keeps the pan after a reload");

  // A phone that's asked for the desktop site shows the whole page at a scale of under 1.
  await evaluate("document.querySelector('meta[name=viewport]').content = 'width=980'");
  await until("visualViewport.scale < 0.5");
  await tap("Logbook");
  await zoomIn();
  await tap("Close");
  await pinchBack("Close, on the desktop site");
});
