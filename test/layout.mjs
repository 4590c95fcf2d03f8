#!/usr/bin/env node
// A page test can't change the browser's font size.
import assert from "node:assert/strict";
import { setTimeout as sleep } from "node:timers/promises";
import { runChecks } from "./support/chromium.mjs";
import { startBatch, startCopying, startSlowShift } from "./support/tagger.mjs";

// This runs in the page. It scrolls the window to each number and entry, as she could, and gives
// those that still aren't wholly in view, or whose keys don't fit.
function findCutOff() {
  const isInside = (inner, outer) => inner.left >= outer.left - 0.5 && inner.right <= outer.right + 0.5
    && inner.top >= outer.top - 0.5 && inner.bottom <= outer.bottom + 0.5;

  return [...document.querySelectorAll(".to-copy, .slot")].filter((part) => {
    scrollBy(0, part.getBoundingClientRect().top - 10);
    const box = part.getBoundingClientRect();
    const keys = new Range();
    keys.selectNodeContents(part);
    return !isInside(box, new DOMRect(0, 0, innerWidth, innerHeight))
      || !isInside(box, part.closest(".viewfinder").getBoundingClientRect())
      || !isInside(keys.getBoundingClientRect(), box)
      || document.elementFromPoint(box.right - 4, box.bottom - 4) !== part;
  }).map((part) => part.ariaLabel ?? part.textContent);
}

// Each window is a width, a height and the browser's font size.
const windows = [320, 390, 480, 568, 640, 844, 1100, 1600].flatMap((width) =>
  [200, 320, 360, 560, 900, 1700].flatMap((height) => [12, 16, 20, 24].map((fontSize) => [width, height, fontSize])));

async function showsEntriesWhole(tab) {
  const slots = await tab.waitFor(".slot");
  assert.equal(slots.length, 4);
  for (const [at, length] of [5, 7, 8, 10].entries()) {
    for (let key = 0; key < length; key++) await tab.press("8", "Digit8");
    if (at < 3) await tab.press("ArrowRight");
  }

  const faults = [];
  for (const [width, height, fontSize] of windows) {
    await tab.resize({ width, height, fontSize, pixelRatio: 1 });
    const parts = await tab.run(findCutOff);
    if (parts.length > 0) faults.push(`${width} by ${height} at ${fontSize}: ${parts}`);
  }

  assert.deepEqual(faults, [], `something is cut off in ${faults.length} of ${windows.length} windows`);
}

async function showsCopyingWhole(tab) {
  await startCopying(tab);
  assert.equal((await tab.waitFor(".to-copy")).length, 4);
  await showsEntriesWhole(tab);
}

async function showsAPhotosEntriesWhole(tab) {
  await startSlowShift(tab);
  await tab.waitFor(".time-left");
  await tab.press("/", "Slash");
  await showsEntriesWhole(tab);
}

async function showsABatchsEntriesWhole(tab) {
  await startBatch(tab);
  while ((await tab.waitFor(".slot")).length < 4) {
    await tab.press("Enter");
    await sleep(100);
  }

  await showsEntriesWhole(tab);
}

await runChecks({
  "in any window and at any font size up to 24, no number to copy or entry is cut off": showsCopyingWhole,
  "in those windows, no entry for a photo is cut off": showsAPhotosEntriesWhole,
  "in those windows, no entry in a batch is cut off": showsABatchsEntriesWhole,
});
