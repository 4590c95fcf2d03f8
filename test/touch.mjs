#!/usr/bin/env node
// A page test can't number its fingers as a phone does.
import assert from "node:assert/strict";
import { runChecks } from "./support/chromium.mjs";
import { startBatch } from "./support/tagger.mjs";

// Every way that these keys can go down in order and come up, as in ["+7", "+2", "-7", "-2"].
function overlaps(keys, down = []) {
  if (keys.length + down.length === 0) return [[]];
  const presses = keys ? overlaps(keys.slice(1), [...down, keys[0]]).map((rest) => [`+${keys[0]}`, ...rest]) : [];
  const lifts = down.flatMap((key) =>
    overlaps(keys, down.filter((other) => other !== key)).map((rest) => [`-${key}`, ...rest]));
  return [...presses, ...lifts];
}

// A phone gives each finger the lowest number that's free, and a thumb never keeps quite still.
// Either can make the browser take overlapping taps for a scroll or a pinch.
async function typesWithTwoThumbs(tab, height, tremor) {
  await tab.resize({ width: 390, height, isPhone: true });
  await tab.send("Emulation.setTouchEmulationEnabled", { enabled: true, maxTouchPoints: 5 });
  await startBatch(tab);
  const keys = await tab.run(() => Object.fromEntries([...document.querySelectorAll(".keypad button")].map((key) => {
    const { x, y } = key.getBoundingClientRect();
    return [key.textContent, { x: x + 30, y: y + 20 }];
  })));

  const down = new Map();
  const touch = (type, touchPoints = [...down.values()]) => tab.send("Input.dispatchTouchEvent", { type, touchPoints });
  async function play(moves, slide) {
    for (const [way, key] of moves) {
      if (way === "+") {
        const id = [0, 1, 2].find((id) => ![...down.values()].some((finger) => finger.id === id));
        down.set(key, { ...keys[key], id });
        await touch("touchStart");
      } else {
        await touch("touchEnd", [down.get(key)]);
        down.delete(key);
      }

      for (const finger of down.values()) finger.y += slide;
      if (slide && down.size > 0) await touch("touchMove");
    }
  }

  for (const moves of overlaps("728")) {
    await play(moves, tremor);
    assert.deepEqual(await tab.waitFor(".slot"), ["728"], moves.join(" "));
    for (const _ of "728") await tab.press("Backspace");
  }

  // A pinch still zooms, and types nothing.
  await play(["+7", "+2"], 0);
  for (let step = 0; step < 5; step++) {
    down.get("2").y += 20;
    await touch("touchMove");
  }

  await play(["-7", "-2"], 0);
  assert.deepEqual(await tab.waitFor(".slot"), [""]);
  assert.ok(await tab.run(() => visualViewport.scale > 1));
}

await runChecks({
  "three taps count in order however they overlap, with fingers numbered as on a phone": (tab) => typesWithTwoThumbs(tab, 800, 0),
  "three unsteady taps count in order too, on a page that can scroll": (tab) => typesWithTwoThumbs(tab, 560, 2),
});
