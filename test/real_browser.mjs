#!/usr/bin/env node
// What a page test can't do: take the focus from the window, press a real keyboard's keys, number its
// fingers as a phone does, change the font size, and look at the pixels of a flashed photo.
import assert from "node:assert/strict";
import { runChecks } from "./support/chromium.mjs";

// The hardest photo at the longest glance shows for 20 seconds, which is enough on a slow machine.
async function startSlowShift(tab) {
  await tab.run(() => {
    localStorage["bib-numbers-at-a-glance"] = JSON.stringify({ level: { rung: 9, glance: 100 } });

    // Without this, the old page could be taken for the new one.
    document.querySelector(".hero").remove();
  });
  await tab.send("Page.reload");
  await tab.waitFor(".hero button:focus");
  await tab.run(() => document.activeElement.click());
}

async function pausesOnBlur(tab) {
  await startSlowShift(tab);
  await tab.waitFor(".time-left");

  // A frame takes the focus from its window, just as another program would.
  const visibility = await tab.run(() => {
    document.body.appendChild(document.createElement("iframe")).contentWindow.focus();
    return document.visibilityState;
  });

  assert.equal(visibility, "visible");
  assert.deepEqual(await tab.waitFor(".message h2"), ["Paused"]);
}

const sleep = (ms) => new Promise((resolve) => setTimeout(resolve, ms));

async function timesABatch(tab) {
  const began = performance.now();
  await tab.run(() => document.querySelector(".offer button").click());
  await tab.waitFor(".batch .photo");

  // A pause disables the keypad while it has the focus, and Enter has to be heard all the same.
  await tab.run(() => {
    const seven = document.querySelector(".keypad button");
    seven.focus();
    seven.click();
    document.body.appendChild(document.createElement("iframe")).contentWindow.focus();
  });
  assert.deepEqual(await tab.waitFor(".message h2"), ["Paused"]);
  const pausedAt = performance.now();
  assert.equal(await tab.run(() => document.querySelector(".photo, .slot")), null);
  await sleep(2000);
  await tab.run(() => window.focus());
  const away = performance.now() - pausedAt;
  await tab.press("Enter", "NumpadEnter");
  assert.deepEqual(await tab.waitFor(".slot"), ["7"]);

  for (let photo = 0; photo < 12; photo++) {
    const slots = await tab.waitFor(".slot");
    await sleep(450);
    for (const _ of slots) {
      for (let key = 0; key < 7; key++) await tab.press("End", "Numpad1");
      await tab.press("+", "NumpadAdd");
    }
  }

  const [tagged, wrongTags, time, pace] = await tab.waitFor(".stats dd");
  assert.deepEqual([tagged, wrongTags, pace], ["0 of 30", "30", "0"]);
  const timed = 1000 * parseFloat(time);
  assert.ok(timed >= 12 * 450 - 50 && timed <= performance.now() - began - away + 50, time);
  await tab.press("Enter", "NumpadEnter");
  assert.equal((await tab.waitFor(".photo")).length, 12);
}

async function giveUpOnPhoto(tab) {
  await tab.waitFor(".time-left");
  await tab.press("/", "NumpadDivide");
  const slots = await tab.waitFor(".slot");
  for (const _ of slots) await tab.press("+", "NumpadAdd");
  await tab.waitFor(".review");

  // A review ignores Enter at first.
  while (await tab.run(() => document.querySelector(".review") !== null)) {
    await tab.press("Enter", "NumpadEnter");
    await sleep(100);
  }
}

const namesWithNumLockOff =
  ["Insert", "End", "ArrowDown", "PageDown", "ArrowLeft", "Clear", "ArrowRight", "Home", "ArrowUp", "PageUp"];

async function copiesOnTheNumberPad(tab) {
  await startSlowShift(tab);
  await giveUpOnPhoto(tab);
  await giveUpOnPhoto(tab);

  // The last number's first digit is a row out, which is a neighbor only on the pad.
  const numbers = await tab.waitFor(".to-copy");
  const meant = Number(numbers[3][0]);
  const hit = meant > 3 ? meant - 3 : meant + 3;
  for (const [at, entry] of numbers.with(3, `${hit}${numbers[3].slice(1, 4)}/`).entries()) {
    for (const key of entry) {
      if (key === "/") await tab.press(key, "NumpadDivide");
      else await tab.press(at === 0 ? namesWithNumLockOff[key] : key, `Numpad${key}`);
    }

    await tab.press("+", "NumpadAdd");
  }

  assert.deepEqual(await tab.waitFor(".review h2"), ["3 of 4 copied"]);
  assert.equal((await tab.waitFor(".remark"))[0], `Wrong key. ${hit} is the key next to ${meant}.`);
}

async function holdsShiftTooLong(tab) {
  async function typeIt() {
    await tab.press("3", "Digit3");
    for (const [key, code] of [["?", "Slash"], ["%", "Digit5"], ["*", "Digit8"]]) await tab.press(key, code, { shift: true });
    assert.equal((await tab.waitFor(".slot"))[0], "3?58");
  }

  await tab.run(() => document.querySelector(".offer button").click());
  await tab.waitFor(".slot");
  await typeIt();

  await tab.run(() => document.querySelector(".wordmark").click());
  await tab.waitFor(".hero");
  await startSlowShift(tab);
  await tab.waitFor(".time-left");
  await typeIt();
  for (let entry = 0; entry < 4; entry++) await tab.press("Enter");
  await tab.waitFor(".review");
  const saved = await tab.run(() => JSON.parse(localStorage["bib-numbers-at-a-glance"]));
  assert.equal(saved.shifts[0].rounds[0].keyboard, "top_row");
}

// Every way that these keys can go down in order and come up, as in ["+7", "+2", "-7", "-2"].
function overlaps(keys, down = []) {
  if (keys.length + down.length === 0) return [[]];
  const presses = keys ? overlaps(keys.slice(1), [...down, keys[0]]).map((rest) => [`+${keys[0]}`, ...rest]) : [];
  const lifts = down.flatMap((key) =>
    overlaps(keys, down.filter((other) => other !== key)).map((rest) => [`-${key}`, ...rest]));
  return [...presses, ...lifts];
}

// A phone gives each finger the lowest number that's free, and a thumb never keeps quite still.
// Either can make the browser take overlapping taps for a scroll or a pinch.
async function typesWithTwoThumbs(tab, height, tremor) {
  await tab.send("Emulation.setDeviceMetricsOverride", { width: 390, height, deviceScaleFactor: 2, mobile: true });
  await tab.send("Emulation.setTouchEmulationEnabled", { enabled: true, maxTouchPoints: 5 });
  await tab.run(() => document.querySelector(".offer button").click());
  await tab.waitFor(".keypad");
  const keys = await tab.run(() => Object.fromEntries([...document.querySelectorAll(".keypad button")].map((key) => {
    const { x, y } = key.getBoundingClientRect();
    return [key.textContent, { x: x + 30, y: y + 20 }];
  })));

  const down = new Map();
  const touch = (type, touchPoints = [...down.values()]) => tab.send("Input.dispatchTouchEvent", { type, touchPoints });
  async function play(moves, slide) {
    for (const [way, key] of moves) {
      if (way === "+") {
        const id = [0, 1, 2].find((id) => ![...down.values()].some((finger) => finger.id === id));
        down.set(key, { ...keys[key], id });
        await touch("touchStart");
      } else {
        await touch("touchEnd", [down.get(key)]);
        down.delete(key);
      }

      for (const finger of down.values()) finger.y += slide;
      if (slide && down.size > 0) await touch("touchMove");
    }
  }

  for (const moves of overlaps("728")) {
    await play(moves, tremor);
    assert.deepEqual(await tab.waitFor(".slot"), ["728"], moves.join(" "));
    for (const _ of "728") await tab.press("Backspace");
  }

  // A pinch still zooms, and types nothing.
  await play(["+7", "+2"], 0);
  for (let step = 0; step < 5; step++) {
    down.get("2").y += 20;
    await touch("touchMove");
  }

  await play(["-7", "-2"], 0);
  assert.deepEqual(await tab.waitFor(".slot"), [""]);
  assert.ok(await tab.run(() => visualViewport.scale > 1));
}

async function resize(tab, [width, height, fontSize]) {
  await tab.send("Emulation.setDeviceMetricsOverride", { width, height, deviceScaleFactor: 1, mobile: false });
  await tab.send("Page.setFontSizes", { fontSizes: { standard: fontSize } });
  assert.deepEqual(
    await tab.run(() => [innerWidth, innerHeight, parseFloat(getComputedStyle(document.documentElement).fontSize)]),
    [width, height, fontSize]);
}

// This runs in the page. It scrolls the window to each number and entry, as she could, and gives
// those that still aren't wholly in view, or whose keys don't fit.
function findCutOff() {
  const isInside = (inner, outer) => inner.left >= outer.left - 0.5 && inner.right <= outer.right + 0.5
    && inner.top >= outer.top - 0.5 && inner.bottom <= outer.bottom + 0.5;

  return [...document.querySelectorAll(".to-copy, .slot")].filter((part) => {
    scrollBy(0, part.getBoundingClientRect().top - 10);
    const box = part.getBoundingClientRect();
    const keys = new Range();
    keys.selectNodeContents(part);
    return !isInside(box, new DOMRect(0, 0, innerWidth, innerHeight))
      || !isInside(box, part.closest(".viewfinder").getBoundingClientRect())
      || !isInside(keys.getBoundingClientRect(), box)
      || document.elementFromPoint(box.right - 4, box.bottom - 4) !== part;
  }).map((part) => part.ariaLabel ?? part.textContent);
}

// Each window is a width, a height and the browser's font size.
const windows = [320, 390, 480, 568, 640, 844, 1100, 1600].flatMap((width) =>
  [200, 320, 360, 560, 900, 1700].flatMap((height) => [12, 16, 20, 24].map((fontSize) => [width, height, fontSize])));

async function showsEntriesWhole(tab) {
  const slots = await tab.waitFor(".slot");
  assert.equal(slots.length, 4);
  for (const [at, length] of [5, 7, 8, 10].entries()) {
    for (let key = 0; key < length; key++) await tab.press("8", "Digit8");
    if (at < 3) await tab.press("ArrowRight");
  }

  const faults = [];
  for (const window of windows) {
    await resize(tab, window);
    const parts = await tab.run(findCutOff);
    if (parts.length > 0) faults.push(`${window}: ${parts}`);
  }

  assert.deepEqual(faults, [], `something is cut off in ${faults.length} of ${windows.length} windows`);
}

async function showsCopyingWhole(tab) {
  await startSlowShift(tab);
  await giveUpOnPhoto(tab);
  await giveUpOnPhoto(tab);
  assert.equal((await tab.waitFor(".to-copy")).length, 4);
  await showsEntriesWhole(tab);
}

async function showsAPhotosEntriesWhole(tab) {
  await startSlowShift(tab);
  await tab.waitFor(".time-left");
  await tab.press("/", "Slash");
  await showsEntriesWhole(tab);
}

async function showsABatchsEntriesWhole(tab) {
  await tab.run(() => document.querySelector(".offer button").click());
  while ((await tab.waitFor(".slot")).length < 4) {
    await tab.press("Enter");
    await sleep(100);
  }

  await showsEntriesWhole(tab);
}

// This runs in the page. It gives the share of each cover's place that isn't bare paper, the share
// of each digit's stroke that shows as ink, and whether every digit ends up the right way round.
async function measure(screenshot) {
  const picture = await createImageBitmap(new Blob([Uint8Array.from(atob(screenshot), (c) => c.charCodeAt(0))]));
  const canvas = new OffscreenCanvas(picture.width, picture.height).getContext("2d");
  canvas.drawImage(picture, 0, 0);

  const share = (element, points, isCounted) => points.filter((point) => {
    const { x, y } = point.matrixTransform(element.getScreenCTM());
    return isCounted(canvas.getImageData(x * devicePixelRatio, y * devicePixelRatio, 1, 1).data.slice(0, 3));
  }).length / points.length;

  const box = Array.from({ length: 16 * 34 }, (_, at) => new DOMPoint(at % 16, Math.floor(at / 16)));
  const along = (path) =>
    Array.from({ length: 100 }, (_, at) => path.getPointAtLength((path.getTotalLength() * at) / 100));

  return {
    isFlashing: document.querySelector(".time-left") !== null,
    covers: [...document.querySelectorAll(".covering")].map((cover) => ({
      shape: cover.firstElementChild.getAttribute("d"),
      hidden: share(cover.parentElement, box, (color) => Math.min(...color) < 128),
    })),
    digits: [...document.querySelectorAll(".digit")].map((digit) =>
      share(digit, along(digit), (color) => Math.max(...color) < 80)),
    isUpright: [...document.querySelectorAll(".digit")]
      .map((digit) => digit.getScreenCTM())
      .every(({ a, b, c, d }) => a > Math.abs(b) && d > Math.abs(c)),
  };
}

async function drawsCoversAndDigits(tab) {
  await startSlowShift(tab);
  const shapes = new Set();

  // One runner in twelve has each kind of cover, so 80 photos miss one less than once in 10^11 runs.
  for (let photo = 0; photo < 80 && shapes.size < 3; photo++) {
    await tab.waitFor(".time-left");
    const { isFlashing, covers, digits, isUpright } = await tab.run(measure, (await tab.send("Page.captureScreenshot")).data);
    assert.ok(isFlashing);
    assert.ok(isUpright, "a digit is turned or mirrored");
    assert.equal(covers.length + digits.length, 20);
    for (const { hidden } of covers) assert.ok(hidden > 0.7, `a cover hides only ${hidden} of its place`);
    for (const inked of digits) assert.ok(inked > 0.5, `only ${inked} of a digit shows`);
    for (const { shape } of covers) shapes.add(shape);
    await tab.press("Escape");
    await tab.press("Enter");
    await tab.waitFor(".brackets, .time-left");
  }

  assert.equal(shapes.size, 3);
}

await runChecks({
  "a window that loses the focus pauses the photo, though its tab still shows": pausesOnBlur,
  "a batch is timed by the real clock, but not while the window has lost the focus": timesABatch,
  "a round on a real number pad is judged by the pad's neighbors": copiesOnTheNumberPad,
  "Shift that's held after a question mark still gives digits, in a batch and in the drill": holdsShiftTooLong,
  "three taps count in order however they overlap, with fingers numbered as on a phone": (tab) => typesWithTwoThumbs(tab, 800, 0),
  "so do those of unsteady thumbs, on a page that can scroll": (tab) => typesWithTwoThumbs(tab, 560, 2),
  "in any window and at any font size up to 24, no number to copy or entry is cut off": showsCopyingWhole,
  "nor is an entry for a photo": showsAPhotosEntriesWhole,
  "nor is one in a batch": showsABatchsEntriesWhole,
  "each kind of cover can be seen in the flash, and so can most of every other digit": drawsCoversAndDigits,
});
