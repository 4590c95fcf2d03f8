#!/usr/bin/env node
// A page test can't take the focus from the window, or press a real keyboard's keys.
import assert from "node:assert/strict";
import { setTimeout as sleep } from "node:timers/promises";
import { runChecks } from "./support/chromium.mjs";
import { historyKey, startBatch, startCopying, startSlowShift } from "./support/tagger.mjs";

async function pausesOnBlur(tab) {
  await startSlowShift(tab);
  await tab.waitFor(".time-left");

  // A frame takes the focus from its window, just as another program would.
  const visibility = await tab.run(() => {
    document.body.appendChild(document.createElement("iframe")).contentWindow.focus();
    return document.visibilityState;
  });

  assert.equal(visibility, "visible");
  assert.deepEqual(await tab.waitFor(".message h2"), ["Paused"]);
}

async function timesABatch(tab) {
  const began = performance.now();
  await startBatch(tab);

  // A pause disables the keypad while it has the focus, and Enter has to be heard all the same.
  await tab.run(() => {
    const seven = document.querySelector(".keypad button");
    seven.focus();
    seven.click();
    document.body.appendChild(document.createElement("iframe")).contentWindow.focus();
  });
  assert.deepEqual(await tab.waitFor(".message h2"), ["Paused"]);
  const pausedAt = performance.now();
  assert.equal(await tab.run(() => document.querySelector(".photo, .slot")), null);
  await sleep(2000);
  await tab.run(() => window.focus());
  const away = performance.now() - pausedAt;
  await tab.press("Enter", "NumpadEnter");
  assert.deepEqual(await tab.waitFor(".slot"), ["7"]);

  for (let photo = 0; photo < 12; photo++) {
    const slots = await tab.waitFor(".slot");
    await sleep(450);
    for (const _ of slots) {
      for (let key = 0; key < 7; key++) await tab.press("End", "Numpad1");
      await tab.press("+", "NumpadAdd");
    }
  }

  const [tagged, wrongTags, time, bibsAnHour] = await tab.waitFor(".stats dd");
  assert.deepEqual([tagged, wrongTags, bibsAnHour], ["0 of 30", "30", "0"]);
  const timed = 1000 * parseFloat(time);
  assert.ok(timed >= 12 * 450 - 50 && timed <= performance.now() - began - away + 50, time);
  await tab.press("Enter", "NumpadEnter");
  assert.equal((await tab.waitFor(".photo")).length, 12);
}

const namesWithNumLockOff =
  ["Insert", "End", "ArrowDown", "PageDown", "ArrowLeft", "Clear", "ArrowRight", "Home", "ArrowUp", "PageUp"];

async function copiesOnTheNumberPad(tab) {
  await startCopying(tab);

  // The last number's first digit is a row out, which is a neighbor only on the pad.
  const numbers = await tab.waitFor(".to-copy");
  const meant = Number(numbers[3][0]);
  const hit = meant > 3 ? meant - 3 : meant + 3;
  for (const [at, entry] of numbers.with(3, `${hit}${numbers[3].slice(1, 4)}/`).entries()) {
    for (const key of entry) {
      if (key === "/") await tab.press(key, "NumpadDivide");
      else await tab.press(at === 0 ? namesWithNumLockOff[key] : key, `Numpad${key}`);
    }

    await tab.press("+", "NumpadAdd");
  }

  assert.deepEqual(await tab.waitFor(".review h2"), ["3 of 4 copied"]);
  assert.equal((await tab.waitFor(".remark"))[0], `Wrong key. ${hit} is the key next to ${meant}.`);
}

async function holdsShiftTooLong(tab) {
  async function typeIt() {
    await tab.press("3", "Digit3");
    for (const [key, code] of [["?", "Slash"], ["%", "Digit5"], ["*", "Digit8"]]) await tab.press(key, code, { shift: true });
    assert.equal((await tab.waitFor(".slot"))[0], "3?58");
  }

  await startBatch(tab);
  await typeIt();

  await tab.click(".wordmark");
  await tab.waitFor(".hero");
  await startSlowShift(tab);
  await tab.waitFor(".time-left");
  await typeIt();
  for (let entry = 0; entry < 4; entry++) await tab.press("Enter");
  await tab.waitFor(".review");
  const saved = await tab.run((key) => JSON.parse(localStorage[key]), historyKey);
  assert.equal(saved.shifts[0].rounds[0].keyboard, "top_row");
}

await runChecks({
  "a window that loses the focus pauses the photo, though its tab still shows": pausesOnBlur,
  "a batch is timed by the real clock, but not while the window has lost the focus": timesABatch,
  "a round on a real number pad is judged by the pad's neighbors": copiesOnTheNumberPad,
  "Shift that's held after a question mark still gives digits, in a batch and in the drill": holdsShiftTooLong,
});
