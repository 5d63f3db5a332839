#!/usr/bin/env node
// Records what a whole night plays, to check that it can be heard, that off means silent, and that
// the switch answers.
import assert from "node:assert/strict";
import { withChromium } from "./chromium.mjs";

// Runs in the page, which starts with its sound off. It takes each step at its second of the night,
// and gives the loudest sample in each tenth of a second.
async function record(steps) {
  const rate = 22_050;
  let tape, frames = 0;
  window.AudioContext = class extends OfflineAudioContext {
    constructor() {
      super(1, 76 * rate, rate);
      tape = this;
    }

    get currentTime() {
      return frames / 10;
    }
  };

  await giveFrame();
  document.querySelector(".panel .primary").click();

  // Presses count only from a moment after the start, by the real clock.
  await new Promise((go) => setTimeout(go, 500));
  for (; frames < 730; frames++) {
    if (steps[frames / 10]) document.querySelector(steps[frames / 10]).click();
    await giveFrame();
  }

  const samples = (await tape.startRendering()).getChannelData(0).map(Math.abs);
  return Array.from({ length: 760 }, (_, i) => Math.max(...samples.subarray((i * rate) / 10, ((i + 1) * rate) / 10)));
}

// Runs in the page. It uses the switch four times, with a key that's held down or else the button,
// and gives the lengths of the notes that each press itself started.
async function flick(moment, key) {
  let notes = [];
  window.OscillatorNode = class extends OscillatorNode {
    start(time) {
      super.start((this.startedAt = time));
    }

    stop(time) {
      super.stop(time);
      notes.push(time - this.startedAt);
    }
  };

  document.querySelector(".panel .primary").click();
  await giveFrame();
  if (moment === "night") await new Promise((go) => setTimeout(go, 500));
  if (moment === "pause") document.querySelector("[aria-label=Pause]").click();

  const answers = [];
  while (answers.length < 4) {
    await giveFrame();
    notes = [];
    if (!key) document.querySelector("header button").click();
    for (const repeat of key ? [false, true] : []) {
      document.activeElement.dispatchEvent(new KeyboardEvent("keydown", { key, repeat, bubbles: true }));
    }

    answers.push([...notes]);
  }

  return answers;
}

async function checkSwitch(open, moment, key) {
  const page = await open("/?night=monday&dream=2", [1280, 800]);
  const answers = await page.run(flick, moment, key);
  const counts = answers.map((notes) => notes.length);
  assert.deepEqual(counts, [1, 0, 1, 0], `${key ?? "the button"} in the ${moment} plays a note for on, and none for off`);
  assert.ok(answers.flat().every((length) => length < 0.5), "the note is short");
}

async function checkWholeNight(open) {
  const page = await open("/?night=monday&dream=2", [1280, 800]);
  const [sound, bite] = ["header button", ".bite"];
  const peaks = await page.run(record, { 5: sound, 15: bite, 30: sound, 40: bite, 50: sound });
  const loudest = (from, to) => Math.max(...peaks.slice(from * 10, to * 10));

  assert.equal(loudest(0, 5), 0, "a night that starts with the sound off is silent");
  assert.ok(loudest(5, 5.1) > 0.03 && loudest(50, 50.1) > 0.03, "turning the sound on is heard at once");
  assert.equal(loudest(32, 50), 0, "with the sound turned off, even a bite is silent");
  assert.ok(loudest(5, 15) > 0.03 && loudest(50, 70) > 0.03, "the snout's notes can be heard");
  assert.ok(loudest(15, 15.1) > 1.5 * loudest(5, 15), "a bite is heard at once, over those notes");
  assert.ok(loudest(72.5, 74) > 0.1, "the morning's tune can be heard");
  assert.ok(loudest(0, 76) < 1, "nothing is so loud that it distorts");
}

// Runs in the page, which starts with its sound off, and gets frames only up to the night's first
// second. It takes each step at its time from then, and gives the sound's samples for three seconds.
async function listen(steps) {
  const rate = 8000;
  let tape, now = 0;
  window.AudioContext = class extends OfflineAudioContext {
    constructor() {
      super(1, 3 * rate, rate);
      tape = this;
    }

    get currentTime() {
      return now;
    }
  };

  const press = (key) => document.activeElement.dispatchEvent(new KeyboardEvent("keydown", { key, bubbles: true }));
  const actions = { m: () => press("m"), bite: () => press(" ") };

  document.querySelector(".panel .primary").click();
  await new Promise((go) => setTimeout(go, 500));
  for (let frames = 0; frames <= 10; frames++) await giveFrame();
  for (const [time, action] of steps) {
    now = time;
    await actions[action]();
    await scheduler.postTask(() => {});
  }

  return [...(await tape.startRendering()).getChannelData(0)];
}

// Gives a function for the loudest sample between two times.
async function hear(open, steps) {
  const page = await open("/?night=monday&dream=1", [1280, 800]);
  const samples = await page.run(listen, steps);
  await page.close();
  const place = (time) => Math.round((samples.length * time) / 3);
  return (from, to = 3) => Math.max(...samples.slice(place(from), place(to)).map(Math.abs));
}

async function checkCutTune(open) {
  const bite = [[0, "m"], [0.5, "bite"]];
  assert.ok((await hear(open, bite))(1.3) > 0.1, "the bite's three notes come late");
  assert.equal((await hear(open, [...bite, [0.75, "m"]]))(0.85), 0, "a tenth of a second after M, nothing is heard");

  const loudest = await hear(open, [...bite, [0.75, "m"], [0.95, "m"]]);
  assert.ok(loudest(0.95, 1.05) > 0.03, "the switch's note is heard");
  assert.equal(loudest(1.3), 0, "the bite's three notes are not");
}

await withChromium(async (open) => {
  for (const moment of ["start", "night", "pause"]) {
    // With Caps Lock on, M is a capital. A pause covers the button.
    for (const key of moment === "pause" ? ["m", "M"] : ["m", "M", null]) await checkSwitch(open, moment, key);
  }

  await checkWholeNight(open);
  await checkCutTune(open);
});
