#!/usr/bin/env node
// Reads the slice's caption, the logbook and a question with the browser's larger font sizes.
// panels.mjs checks the rest of the page.
import assert from "node:assert/strict";
import { withPage } from "./support/chromium.mjs";

// This runs in the page. The logbook may scroll down, but nothing may scroll across.
function findFaults(selector) {
  const outer = document.querySelector(selector).getBoundingClientRect();
  const inner = "h2, h3, p, li, button, section, .jewel, .entries, th, td";
  const parts = [...document.querySelectorAll(`${selector}, ${selector} :is(${inner})`)];
  const faults = parts.filter(element => {
    const { left, right } = element.getBoundingClientRect();
    return left < outer.left || right > outer.right || element.scrollWidth > element.clientWidth;
  }).map(element => `"${element.textContent}" is cut off`);

  const frame = selector === ".caption"
    ? document.querySelector(".clearing").getBoundingClientRect()
    : new DOMRect(0, 0, innerWidth, innerHeight);
  if (outer.left < frame.left || outer.top < frame.top || outer.right > frame.right || outer.bottom > frame.bottom) {
    faults.push(`${selector} is out of its place`);
  }

  const { scrollHeight, clientHeight } = parts[0];
  if (selector === "dialog" && scrollHeight > clientHeight) faults.push("the question has to be scrolled");
  return faults;
}

const windows = [
  [1366, 650], [1280, 600], [1024, 700], [360, 640], [390, 844], [844, 390], [320, 500], [640, 320],
];

await withPage({ selector: ".ledger", hasGpu: true }, async page => {
  const { evaluate, call, until, frames, setWindow, setFontSize, press, holdKey, hurry } = page;
  const faults = [];
  async function read(selector) {
    for (const standard of [20, 24]) for (const [width, height] of windows) {
      await setFontSize(standard);
      await setWindow(width, height, { hasTouch: width < 1000 });
      await frames();
      const found = await call(findFaults, selector);
      faults.push(...found.map(fault => `${width}x${height}, size ${standard}: ${fault}`));
    }
  }

  await read(".caption");
  await holdKey("s", "KeyS");
  await press("Logbook");
  await read(".logbook");
  await press("Pan for the ruby");
  await read("dialog");

  // The pan has the player's work in it, so the prospector hands it back, with its ring.
  await press("Keep panning");
  await frames();
  await press("Just watch");
  await hurry();
  while (!await evaluate("Boolean(document.querySelector('.target.met'))")) await frames();
  await press("Weigh in");
  await until("document.querySelector('.result .jewel') && document.querySelector('.entries .jewel')");
  await read(".logbook");
  assert(faults.length === 0, faults.join("\n"));
});
