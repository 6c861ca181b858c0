#!/usr/bin/env node
// Zooms the built page with two fingers, as on a phone, which a page test can't see.
import assert from "node:assert/strict";
import { setTimeout as sleep } from "node:timers/promises";
import { withPage } from "./support/chromium.mjs";

// This runs in the page. It gives each match's words and its box on the screen.
function boxesOf(selector) {
  const { offsetLeft, offsetTop, scale } = visualViewport;
  return [...document.querySelectorAll(selector)].map(element => {
    const { x, y, width, height } = element.getBoundingClientRect();
    const [left, top] = [(x - offsetLeft) * scale, (y - offsetTop) * scale];
    return { words: element.textContent, left, top, right: left + width * scale, bottom: top + height * scale };
  });
}

await withPage({ selector: ".ledger", hasGpu: true }, async ({ send, evaluate, until, frames }) => {
  const [width, height] = [390, 844];
  await send("Emulation.setTouchEmulationEnabled", { enabled: true, maxTouchPoints: 5 });
  await send("Emulation.setDeviceMetricsOverride", { width, height, deviceScaleFactor: 1, mobile: true });

  const boxes = selector => evaluate(`(${boxesOf})("${selector}")`);
  const has = async (selector, words) => (await boxes(selector)).some(box => box.words === words);
  const scale = () => evaluate("visualViewport.scale");

  // The places are on the screen, and Chromium takes them in the page's zoomed pixels.
  async function touch(type, places) {
    const zoom = await scale();
    const touchPoints = places.map(([x, y], id) => ({ id, x: x / zoom, y: y / zoom }));
    await send("Input.dispatchTouchEvent", { type, touchPoints });
    await frames();
  }

  // `placesAt` gives the fingers' places as the gesture goes from 0 to 1.
  async function gesture(placesAt) {
    await touch("touchStart", placesAt(0));
    for (let move = 1; move <= 8; move++) await touch("touchMove", placesAt(move / 8));

    // Fingers that rest before they lift don't fling the page.
    await sleep(200);
    await touch("touchEnd", []);
  }

  // The fingers start and end this far to each side of the middle.
  const pinch = (from, to, y = height / 2) =>
    gesture(part => [-1, 1].map(side => [width / 2 + side * (from + (to - from) * part), y]));

  // Slides the page until the button is on the screen, and taps it, too late for a double tap.
  async function tap(words) {
    for (let slides = 0; ; slides++) {
      assert(slides < 20, `${words} can't be reached`);
      const box = (await boxes("button")).find(box => box.words === words);
      const [x, y] = [(box.left + box.right) / 2, (box.top + box.bottom) / 2];
      if (x > 10 && x < width - 10 && y > 10 && y < height - 10) {
        await sleep(600);
        const zoom = await scale(), touchPoints = [{ x: x / zoom, y: y / zoom }];

        // These are sent together, or a busy machine would make a long press of them.
        await Promise.all([
          send("Input.dispatchTouchEvent", { type: "touchStart", touchPoints }),
          send("Input.dispatchTouchEvent", { type: "touchEnd", touchPoints: [] }),
        ]);
        await sleep(400);
        return frames();
      }

      const [across, down] = [width / 2 - x, height / 2 - y].map(far => Math.max(-150, Math.min(far, 150)));
      await gesture(part => [[width / 2 + across * part, height / 2 + down * part]]);
    }
  }

  async function showsWhole() {
    const parts = await boxes(".controls button, .advice");
    assert.equal(parts.length, 6);
    return parts.every(box => box.left >= 0 && box.top >= 0 && box.right <= width && box.bottom <= height);
  }

  async function zoomIn() {
    await pinch(70, 125);
    assert(await scale() > 1.3, "it can still be zoomed");
  }

  await frames();
  await tap("Logbook");
  await zoomIn();
  await tap("Pan for the ruby");
  await pinch(160, 30);
  assert(await showsWhole(), "a pinch brings the page back");
  await tap("New gravel");
  assert(!await has("h2", "Throw this pan back?"), "that pinch isn't work");
});
