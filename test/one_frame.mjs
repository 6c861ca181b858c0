#!/usr/bin/env node
// Presses several buttons within one frame, as on a slow machine. In a page test, each press brings
// a frame of its own.
import assert from "node:assert/strict";
import { withPage } from "./support/chromium.mjs";

await withPage({ selector: ".ledger", hasGpu: true }, async ({ evaluate, frames, press, holdKey }) => {
  // Presses the buttons, and returns the headings of the dialogs that are then open.
  async function dialogsAfter(...labels) {
    await press(...labels);
    await frames();
    return evaluate("[...document.querySelectorAll('dialog h2')].map(heading => heading.textContent)");
  }

  const isWatching = () => evaluate("document.querySelector('.controls').innerText.includes('Take the pan')");

  // The pan has unweighed work, and is back with the prospector.
  await holdKey("s", "KeyS");
  await press("Just watch");
  await frames();
  assert.deepEqual(await dialogsAfter("New gravel", "Logbook"), ["Logbook"]);
  assert.deepEqual(await dialogsAfter("Close"), []);

  // Only gravel that was chosen goes to the player.
  assert.deepEqual(await dialogsAfter("New gravel", "Logbook", "Pan for the diamond"), ["Throw this pan back?"]);
  assert(await isWatching());
  assert.deepEqual(await dialogsAfter("Throw it back"), []);
  assert(!await isWatching());
});
