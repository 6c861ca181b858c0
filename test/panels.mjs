#!/usr/bin/env node
// Puts every piece of advice, every ring and the largest counts in the panels, in windows of many
// sizes and with larger text. A page test would have to play for a long time to see them all.
import assert from "node:assert/strict";
import { execFileSync } from "node:child_process";
import { withPage } from "./support/chromium.mjs";

function textsOf(file, expression) {
  const printed = execFileSync("stet", ["eval", `site/src/${file}`, expression], { stdio: "pipe" });
  return JSON.parse(String(printed).match(/\[.*\]/s)[0]);
}

const advice = textsOf("report.stet", "Advice.all.map(advice => advice.words)");
const stones = textsOf("keepsake.stet", "Keepsake.all.map(ring => ring.stone)");
const inscriptions = textsOf("keepsake.stet", "Keepsake.all.map(ring => ring.inscription)");
const rings = [
  ["The ring is still lost."],
  ...stones.map((stone, index) => [`Found: ${stone} ring, engraved `, inscriptions[index]]),
];

// These include the sizes on each side of a change of style.
const widths = [320, 375, 500, 640, 667, 683, 844, 1000, 1001, 1280, 3000];
const heights = [320, 331, 420, 421, 500, 553, 560, 561, 639, 800, 1000, 1001, 1900];
const windows = widths.flatMap(width => heights.map(height => ({ width, height })))
  .filter(({ width, height }) => width > height ? width >= 640 : height >= 500)
  .concat([[1366, 650], [1280, 600], [1024, 700], [360, 640], [390, 844], [844, 390], [720, 360], [360, 563]]
    .map(([width, height]) => ({ width, height })));

// The first is the browser's usual one.
const fontSizes = [16, 20, 24];

// This runs in the page.
function findFaults(advice, rings, hasTouch) {
  const all = selector => [...document.querySelectorAll(selector)];
  const faults = new Set();
  const sceneBox = () => JSON.stringify(all(".clearing")[0].getBoundingClientRect());
  const before = sceneBox();
  all("dd").forEach((count, index) => count.textContent = index < 2 ? "300" : "14,000");
  for (const words of advice) for (const [found, inscription] of rings) {
    all(".advice")[0].textContent = words;
    all(".ring")[0].textContent = found;
    if (inscription) all(".ring")[0].appendChild(document.createElement("q")).append(inscription);
    if (sceneBox() !== before) faults.add("the scene moves as the words change");

    const parts = all(`.clearing, .summary, .advice, button${hasTouch ? "" : ", .keys"}`).map(element => ({
      name: element.matches("button") ? element.textContent : element.className,
      box: element.getBoundingClientRect(),
      element,
    }));
    for (const [index, { name, box, element }] of parts.entries()) {
      const isWhole = box.width > 0 && element.scrollWidth <= element.clientWidth
        && box.left >= 0 && box.top >= 0 && box.right <= innerWidth && box.bottom <= innerHeight;
      if (!isWhole) faults.add(`${name} doesn't show whole`);
      if (hasTouch && element.matches("button") && box.height < 44) faults.add(`${name} is short`);
      for (const other of parts.slice(0, index)) {
        const across = Math.min(box.right, other.box.right) - Math.max(box.left, other.box.left);
        const down = Math.min(box.bottom, other.box.bottom) - Math.max(box.top, other.box.top);
        if (across > 0 && down > 0) faults.add(`${name} covers ${other.name}`);
      }
    }
  }

  return [...faults];
}

// So does this.
function textSizes() {
  const words = document.querySelectorAll("h1, dt, dd, p, button");
  return [...words].map(element => parseFloat(getComputedStyle(element).fontSize));
}

await withPage({ selector: ".ledger", hasGpu: true }, async ({ evaluate, call, setWindow, setFontSize }) => {
  // The panels come with the first frame. Any more would be slow, and would change the words.
  await evaluate("requestAnimationFrame = () => 0");

  const faults = [];
  for (const hasTouch of [true, false]) for (const { width, height } of windows) {
    await setWindow(width, height, { hasTouch });
    const hasRoomToGrow = width > height ? width >= 720 && height >= 360 : width >= 360 && height >= 563;
    let usual;
    for (const standard of fontSizes) {
      await setFontSize(standard);
      const found = await call(findFaults, advice, rings, hasTouch);
      const sizes = await call(textSizes);
      usual ??= sizes;
      const growth = Math.min(...sizes.map((size, index) => size / usual[index]));
      if (growth < (hasRoomToGrow && standard >= 20 ? 1.12 : 1)) found.push(`some words grow by only ${growth}`);
      faults.push(...found.map(fault => `${width}x${height}, ${hasTouch ? "touch" : "mouse"}, size ${standard}: ${fault}`));
    }
  }

  assert(faults.length === 0, faults.join("\n"));
});
