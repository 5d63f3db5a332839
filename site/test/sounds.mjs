#!/usr/bin/env node
// Records what a whole night plays, to check that it can be heard, and that off means silent.
import assert from "node:assert/strict";
import { withChromium } from "./chromium.mjs";

// Runs in the page, which starts with its sound off. It takes each step at its second of the night,
// and gives the loudest sample in each tenth of a second.
async function record(steps) {
  const rate = 22_050;
  let tape, frames = 0;
  window.AudioContext = class extends OfflineAudioContext {
    constructor() {
      super(1, 76 * rate, rate);
      tape = this;
    }

    get currentTime() {
      return frames / 10;
    }
  };

  await giveFrame();
  document.querySelector(".panel .primary").click();

  // Presses count only from a moment after the start, by the real clock.
  await new Promise((go) => setTimeout(go, 500));
  for (; frames < 730; frames++) {
    if (steps[frames / 10]) document.querySelector(steps[frames / 10]).click();
    await giveFrame();
  }

  const samples = (await tape.startRendering()).getChannelData(0).map(Math.abs);
  return Array.from({ length: 760 }, (_, i) => Math.max(...samples.subarray((i * rate) / 10, ((i + 1) * rate) / 10)));
}

await withChromium(async (open) => {
  const page = await open("/?night=monday&dream=2", [1280, 800]);
  const [sound, bite] = ["header button", ".bite"];
  const peaks = await page.run(record, { 5: sound, 15: bite, 30: sound, 40: bite, 50: sound });
  const loudest = (from, to) => Math.max(...peaks.slice(from * 10, to * 10));

  assert.equal(loudest(0, 5), 0, "a night that starts with the sound off is silent");
  assert.ok(loudest(5, 5.1) > 0.03 && loudest(50, 50.1) > 0.03, "turning the sound on is heard at once");
  assert.equal(loudest(32, 50), 0, "with the sound turned off, even a bite is silent");
  assert.ok(loudest(5, 15) > 0.03 && loudest(50, 70) > 0.03, "the snout's notes can be heard");
  assert.ok(loudest(15, 15.1) > 1.5 * loudest(5, 15), "a bite is heard at once, over those notes");
  assert.ok(loudest(72.5, 74) > 0.1, "the morning's tune can be heard");
  assert.ok(loudest(0, 76) < 1, "nothing is so loud that it distorts");
});
