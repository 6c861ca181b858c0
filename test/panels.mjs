#!/usr/bin/env node
// Puts every piece of advice, every ring and the largest counts in the panels, in windows of many
// sizes. A page test would have to play for a long time to see them all.
import assert from "node:assert/strict";
import { execFileSync } from "node:child_process";
import { withPage } from "./support/chromium.mjs";

function textsOf(file, expression) {
  const printed = execFileSync("stet", ["eval", `site/src/${file}`, expression], { stdio: "pipe" });
  return JSON.parse(String(printed).match(/\[.*\]/s)[0]);
}

const advice = textsOf("report.stet", "Advice.all.map(advice => advice.words)");
const stones = textsOf("keepsake.stet", "Keepsake.all.map(ring => ring.stone)");
const inscriptions = textsOf("keepsake.stet", "Keepsake.all.map(ring => ring.inscription)");
const rings = [
  ["The ring is still lost."],
  ...stones.map((stone, index) => [`Found: ${stone} ring, engraved `, inscriptions[index]]),
];

// These include the sizes on each side of a change of style.
const widths = [320, 375, 500, 640, 667, 683, 844, 1000, 1001, 1280, 3000];
const heights = [320, 331, 420, 421, 500, 553, 560, 561, 639, 800, 1000, 1001, 1900];
const windows = widths.flatMap(width => heights.map(height => ({ width, height })))
  .filter(({ width, height }) => width > height ? width >= 640 : height >= 500);

const trials = [true, false].flatMap(hasTouch => windows.map(window => ({ ...window, hasTouch, fontSize: 16 })));
for (const [width, height] of [[1366, 650], [1280, 600], [1024, 700], [360, 640], [390, 844], [844, 390]]) {
  for (const fontSize of [20, 24]) trials.push({ width, height, hasTouch: width < 1000, fontSize });
}

// This runs in the page.
function findFaults(advice, rings, hasTouch) {
  const all = selector => [...document.querySelectorAll(selector)];
  const faults = new Set();
  const sceneBox = () => JSON.stringify(all(".clearing")[0].getBoundingClientRect());
  const before = sceneBox();
  all("dd").forEach((count, index) => count.textContent = index < 2 ? "300" : "14,000");
  for (const words of advice) for (const [found, inscription] of rings) {
    all(".advice")[0].textContent = words;
    all(".ring")[0].textContent = found;
    if (inscription) all(".ring")[0].appendChild(document.createElement("q")).append(inscription);
    if (sceneBox() !== before) faults.add("the scene moves as the words change");

    const parts = all(`.clearing, .summary, .advice, button${hasTouch ? "" : ", .keys"}`).map(element => ({
      name: element.matches("button") ? element.textContent : element.className,
      box: element.getBoundingClientRect(),
      element,
    }));
    for (const [index, { name, box, element }] of parts.entries()) {
      const isWhole = box.width > 0 && element.scrollWidth <= element.clientWidth
        && box.left >= 0 && box.top >= 0 && box.right <= innerWidth && box.bottom <= innerHeight;
      if (!isWhole) faults.add(`${name} doesn't show whole`);
      if (hasTouch && element.matches("button") && box.height < 44) faults.add(`${name} is short`);
      for (const other of parts.slice(0, index)) {
        const across = Math.min(box.right, other.box.right) - Math.max(box.left, other.box.left);
        const down = Math.min(box.bottom, other.box.bottom) - Math.max(box.top, other.box.top);
        if (across > 0 && down > 0) faults.add(`${name} covers ${other.name}`);
      }
    }
  }

  return [...faults];
}

await withPage({ selector: ".ledger", hasGpu: true }, async ({ send, evaluate }) => {
  // The panels come with the first frame. Any more would be slow, and would change the words.
  await evaluate("requestAnimationFrame = () => 0");

  const faults = [];
  for (const { width, height, hasTouch, fontSize } of trials) {
    await send("Page.setFontSizes", { fontSizes: { standard: fontSize } });
    await send("Emulation.setTouchEmulationEnabled", { enabled: hasTouch });
    await send("Emulation.setDeviceMetricsOverride", { width, height, deviceScaleFactor: 1, mobile: false });
    const found = await evaluate(`(${findFaults})(...${JSON.stringify([advice, rings, hasTouch])})`);
    faults.push(...found.map(fault => `${width}x${height}, ${hasTouch ? "touch" : "mouse"}, size ${fontSize}: ${fault}`));
  }

  assert(faults.length === 0, faults.join("\n"));
});
