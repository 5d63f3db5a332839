#!/usr/bin/env node
// Records what a whole night plays, to check that it can be heard, that off means silent, and that
// the switch answers.
import assert from "node:assert/strict";
import { withChromium } from "./chromium.mjs";

// Runs in the page, whose sounds then go onto a tape, at whatever time `tape.now` is set to.
function loadTape(seconds, rate) {
  let context;
  window.tape = { now: 0, rate, samples: async () => (await context.startRendering()).getChannelData(0) };
  window.AudioContext = class extends OfflineAudioContext {
    constructor() {
      super(1, seconds * rate, rate);
      context = this;
    }

    get currentTime() {
      return tape.now;
    }
  };
}

// Runs in the page, which starts with its sound off. It takes each step at its second of the night,
// and gives the loudest sample in each tenth of a second.
async function record(steps) {
  await giveFrame();
  await startNight();
  for (let frames = 0; frames < 730; frames++) {
    tape.now = frames / 10;
    if (steps[tape.now]) document.querySelector(steps[tape.now]).click();
    await giveFrame();
  }

  const samples = (await tape.samples()).map(Math.abs);
  const tenth = tape.rate / 10;
  return Array.from({ length: samples.length / tenth }, (_, i) => Math.max(...samples.subarray(i * tenth, (i + 1) * tenth)));
}

// Runs in the page. It uses the switch four times, with a key that's held down or else the button,
// and gives the lengths of the notes that each press itself started.
async function flick(moment, key) {
  let notes = [];
  window.OscillatorNode = class extends OscillatorNode {
    start(time) {
      super.start((this.startedAt = time));
    }

    stop(time) {
      super.stop(time);
      notes.push(time - this.startedAt);
    }
  };

  const standingStill = startNight();
  await giveFrame();
  if (moment === "night") await standingStill;
  if (moment === "pause") document.querySelector("[aria-label=Pause]").click();

  const answers = [];
  while (answers.length < 4) {
    await giveFrame();
    notes = [];
    if (!key) document.querySelector("header button").click();
    for (const repeat of key ? [false, true] : []) {
      document.activeElement.dispatchEvent(new KeyboardEvent("keydown", { key, repeat, bubbles: true }));
    }

    answers.push([...notes]);
  }

  return answers;
}

async function checkSwitch(open, moment, key) {
  const page = await open("/?night=monday&dream=2", [1280, 800]);
  const answers = await page.run(flick, moment, key);
  const counts = answers.map((notes) => notes.length);
  assert.deepEqual(counts, [1, 0, 1, 0], `${key ?? "the button"} in the ${moment} plays a note for on, and none for off`);
  assert.ok(answers.flat().every((length) => length < 0.5), "the note is short");
}

async function checkWholeNight(open) {
  const page = await open("/?night=monday&dream=2", [1280, 800]);
  const [sound, bite] = ["header button", ".bite"];
  await page.run(loadTape, 76, 22_050);
  const peaks = await page.run(record, { 5: sound, 15: bite, 30: sound, 40: bite, 50: sound });
  const loudest = (from, to) => Math.max(...peaks.slice(from * 10, to * 10));

  assert.equal(loudest(0, 5), 0, "a night that starts with the sound off is silent");
  assert.ok(loudest(5, 5.1) > 0.03 && loudest(50, 50.1) > 0.03, "turning the sound on is heard at once");
  assert.equal(loudest(30.1, 50), 0, "with the sound turned off, even a bite is silent");
  assert.ok(loudest(5, 15) > 0.03 && loudest(50, 70) > 0.03, "the snout's notes can be heard");
  assert.ok(loudest(15, 15.1) > 1.5 * loudest(5, 15), "a bite is heard at once, over those notes");
  assert.ok(loudest(72.5, 74) > 0.1, "the morning's tune can be heard");
  assert.ok(loudest(0, 76) < 1, "nothing is so loud that it distorts");
}

// Runs in the page, which starts with its sound off. It takes each step at its time on the tape,
// and gives the tape's samples. The night moves on only in a step that plays it.
async function listen(steps) {
  // The page hears a frame's storage as it would another tab's.
  const otherTab = document.body.appendChild(document.createElement("iframe")).contentWindow;
  const press = (key) => document.activeElement.dispatchEvent(new KeyboardEvent("keydown", { key, bubbles: true }));
  const actions = {
    start: () => startNight(),
    async play(seconds) {
      for (let frames = 0; frames <= seconds * 10; frames++) await giveFrame();
    },
    bite: () => press(" "),
    m: () => press("m"),
    button: () => document.querySelector("header button").click(),
    "another tab"() {
      otherTab.localStorage.muted = localStorage.muted !== "true";
      return new Promise((go) => addEventListener("storage", () => setTimeout(go, 50)));
    },
  };

  for (const [time, action, amount] of steps) {
    tape.now = time;
    await actions[action](amount);
    await scheduler.postTask(() => {});
  }

  return [...(await tape.samples())];
}

// Gives a function for the loudest sample between two times.
async function hear(open, steps) {
  const page = await open("/?night=monday&dream=1", [1280, 800]);
  await page.run(loadTape, 3, 8000);
  const samples = await page.run(listen, steps);
  await page.close();
  const place = (time) => Math.round((samples.length * time) / 3);
  return (from, to = 3) => Math.max(...samples.slice(place(from), place(to)).map(Math.abs));
}

// Each of these begins half a second into the tape. The morning's tune has no switch.
const sounds = {
  "the night's first tune": [[0, "another tab"], [0.5, "start"]],
  "the switch's note": [[0, "start"], [0.5, "m"]],
  "the snout's note": [[0, "start"], [0, "m"], [0.5, "play", 1.4]],
  "a clean bite": [[0, "start"], [0, "play", 1], [0, "m"], [0.5, "bite"]],
  "a costly bite": [[0, "start"], [0, "play", 2.9], [0, "m"], [0.5, "bite"]],
};

// Whenever and however it's cut off, a sound stops, and all that follows is the note for on.
async function checkCutOff(open, name, way, off) {
  const on = off + 0.2;
  const loudest = await hear(open, [...sounds[name], [off, way], [on, "m"]]);
  const story = `${name}, turned off at ${off} by ${way},`;
  assert.ok(loudest(0.5, off) > 0.03, `${story} had been heard`);
  assert.equal(loudest(off + 0.1, on), 0, `${story} is silent in a tenth of a second`);
  assert.ok(0.1 < loudest(on, on + 0.31) && loudest(on, on + 0.31) <= 0.13, `${story} is followed by the switch's note`);
  assert.equal(loudest(on + 0.31), 0, `${story} doesn't come back`);
}

async function checkCutTune(open) {
  const bite = sounds["a clean bite"];
  assert.ok((await hear(open, bite))(1.3) > 0.1, "the bite's three notes come late");
  assert.equal((await hear(open, [...bite, [0.75, "m"]]))(0.85), 0, "a tenth of a second after M, nothing is heard");

  const loudest = await hear(open, [...bite, [0.75, "m"], [0.95, "m"]]);
  assert.ok(loudest(0.95, 1.05) > 0.03, "the switch's note is heard");
  assert.equal(loudest(1.3), 0, "the bite's three notes are not");
}

await withChromium(async (open) => {
  for (const moment of ["start", "night", "pause"]) {
    // With Caps Lock on, M is a capital. A pause covers the button.
    for (const key of moment === "pause" ? ["m", "M"] : ["m", "M", null]) await checkSwitch(open, moment, key);
  }

  await checkWholeNight(open);
  await checkCutTune(open);
  for (const name in sounds) {
    for (const way of ["m", "button", "another tab"]) {
      await Promise.all([0.55, 0.8, 1.25].map((off) => checkCutOff(open, name, way, off)));
    }
  }
});
