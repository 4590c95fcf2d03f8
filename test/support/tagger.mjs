// Takes a tab from the first screen to the place where a check begins.
import { setTimeout as sleep } from "node:timers/promises";

export const historyKey = "bib-numbers-at-a-glance";

// The hardest photo at the longest glance shows for 20 seconds, which is enough on a slow machine.
export async function startSlowShift(tab) {
  await tab.run((key) => {
    localStorage[key] = JSON.stringify({ level: { rung: 9, glance: 100 } });

    // Without this, the old page could be taken for the new one.
    document.querySelector(".hero").remove();
  }, historyKey);
  await tab.send("Page.reload");
  await tab.waitFor(".hero button:focus");
  await tab.click(".hero button");
}

export async function startCopying(tab) {
  await startSlowShift(tab);
  await giveUpOnPhoto(tab);
  await giveUpOnPhoto(tab);
}

async function giveUpOnPhoto(tab) {
  await tab.waitFor(".time-left");
  await tab.press("/", "NumpadDivide");
  const slots = await tab.waitFor(".slot");
  for (const _ of slots) await tab.press("+", "NumpadAdd");
  await tab.waitFor(".review");

  // A review ignores Enter at first.
  while (await tab.run(() => document.querySelector(".review") !== null)) {
    await tab.press("Enter", "NumpadEnter");
    await sleep(100);
  }
}

export async function startBatch(tab) {
  await tab.click(".offer button");
  await tab.waitFor(".batch .photo");
}
