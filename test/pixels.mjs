#!/usr/bin/env node
// A page test can't look at the pixels of a flashed photo.
import assert from "node:assert/strict";
import { runChecks } from "./support/chromium.mjs";
import { startSlowShift } from "./support/tagger.mjs";

// This runs in the page. It gives the share of each cover's place that isn't bare paper, the share
// of each digit's stroke that shows as ink, and whether every digit ends up the right way round.
async function measure(screenshot) {
  const picture = await createImageBitmap(new Blob([Uint8Array.from(atob(screenshot), (c) => c.charCodeAt(0))]));
  const canvas = new OffscreenCanvas(picture.width, picture.height).getContext("2d");
  canvas.drawImage(picture, 0, 0);

  const share = (element, points, isCounted) => points.filter((point) => {
    const { x, y } = point.matrixTransform(element.getScreenCTM());
    return isCounted(canvas.getImageData(x * devicePixelRatio, y * devicePixelRatio, 1, 1).data.slice(0, 3));
  }).length / points.length;

  const box = Array.from({ length: 16 * 34 }, (_, at) => new DOMPoint(at % 16, Math.floor(at / 16)));
  const along = (path) =>
    Array.from({ length: 100 }, (_, at) => path.getPointAtLength((path.getTotalLength() * at) / 100));

  return {
    isFlashing: document.querySelector(".time-left") !== null,
    covers: [...document.querySelectorAll(".covering")].map((cover) => ({
      shape: cover.firstElementChild.getAttribute("d"),
      hidden: share(cover.parentElement, box, (color) => Math.min(...color) < 128),
    })),
    digits: [...document.querySelectorAll(".digit")].map((digit) =>
      share(digit, along(digit), (color) => Math.max(...color) < 80)),
    isUpright: [...document.querySelectorAll(".digit")]
      .map((digit) => digit.getScreenCTM())
      .every(({ a, b, c, d }) => a > Math.abs(b) && d > Math.abs(c)),
  };
}

async function drawsCoversAndDigits(tab) {
  await startSlowShift(tab);
  const shapes = new Set();

  // One runner in twelve has each kind of cover, so 80 photos miss one less than once in 10^11 runs.
  for (let photo = 0; photo < 80 && shapes.size < 3; photo++) {
    await tab.waitFor(".time-left");
    const { isFlashing, covers, digits, isUpright } = await tab.run(measure, (await tab.send("Page.captureScreenshot")).data);
    assert.ok(isFlashing);
    assert.ok(isUpright, "a digit is turned or mirrored");
    assert.equal(covers.length + digits.length, 20);
    for (const { hidden } of covers) assert.ok(hidden > 0.7, `a cover hides only ${hidden} of its place`);
    for (const inked of digits) assert.ok(inked > 0.5, `only ${inked} of a digit shows`);
    for (const { shape } of covers) shapes.add(shape);
    await tab.press("Escape");
    await tab.press("Enter");
    await tab.waitFor(".brackets, .time-left");
  }

  assert.equal(shapes.size, 3);
}

await runChecks({
  "each kind of cover can be seen in the flash, and so can most of every other digit": drawsCoversAndDigits,
});
