#!/usr/bin/env node
// Opens the built page in a browser that refuses it any storage, which a page test can't arrange.
// It needs no GPU.
import assert from "node:assert/strict";
import { withPage } from "./support/chromium.mjs";

function refuseStorage() {
  for (const name of ["indexedDB", "localStorage", "sessionStorage"]) {
    Object.defineProperty(window, name, { get() { throw new DOMException("", "SecurityError"); } });
  }

  window.isRefused = true;
}

await withPage({ selector: ".controls" }, async ({ send, evaluate, until, press }) => {
  async function readLogbook() {
    await press("Logbook");
    await until("document.querySelector('.invitation')");
    return evaluate("document.querySelector('.logbook').innerText");
  }

  assert.doesNotMatch(await readLogbook(), /isn’t saved/);

  await send("Page.addScriptToEvaluateOnNewDocument", { source: `(${refuseStorage})()` });
  await send("Page.reload");
  await until("window.isRefused && document.querySelector('.controls')");
  assert.match(await readLogbook(), /isn’t saved/);
});
