#!/usr/bin/env node
// Presses several buttons within one frame, as on a slow machine. In a page test, each press brings
// a frame of its own.
import assert from "node:assert/strict";
import { withPage } from "./support/chromium.mjs";

// This runs in the page, and gives it time to show each press's buttons, but not for a frame.
async function pressAll(labels) {
  for (const label of labels) {
    [...document.querySelectorAll("button")].find(button => button.textContent === label).click();
    for (let turn = 0; turn < 100; turn++) await null;
  }
}

await withPage({ selector: ".ledger", hasGpu: true }, async ({ send, evaluate, frames }) => {
  // Returns the headings of the dialogs that are then open.
  async function press(...labels) {
    await evaluate(`(${pressAll})(${JSON.stringify(labels)})`);
    await frames();
    return evaluate("[...document.querySelectorAll('dialog h2')].map(heading => heading.textContent)");
  }

  const isWatching = () => evaluate("document.querySelector('.controls').innerText.includes('Take the pan')");

  // The pan has unweighed work, and is back with the prospector.
  for (const type of ["keyDown", "keyUp"]) await send("Input.dispatchKeyEvent", { type, key: "s", code: "KeyS" });
  await press("Just watch");
  assert.deepEqual(await press("New gravel", "Logbook"), ["Logbook"]);
  assert.deepEqual(await press("Close"), []);

  // Only gravel that was chosen goes to the player.
  assert.deepEqual(await press("New gravel", "Logbook", "Pan for the diamond"), ["Throw this pan back?"]);
  assert(await isWatching());
  assert.deepEqual(await press("Throw it back"), []);
  assert(!await isWatching());
});
