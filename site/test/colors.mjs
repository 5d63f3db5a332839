#!/usr/bin/env node
// Reads the screen's own pixels, to check what a player goes by: the color of the strand under the
// snout, that threads are pink, and that a faint strand can be seen and is faint.
// It mostly uses the dream in src/helpers.tests.
import assert from "node:assert/strict";
import { withChromium } from "./chromium.mjs";

const dream = "/?night=monday&dream=2";
const strand = (from, to) => `[data-from='${from}'][data-to='${to}']`;

function colorName([red, green, blue]) {
  if (Math.min(red, green, blue) > 220) return "white";
  if (green > 180 && green > red + 60 && green > blue + 20) return "green";
  if (red > 200 && red > green + 50 && green > blue + 30) return "orange";
  if (blue > 200 && blue > green + 50 && blue > red + 100) return "blue";
  if (red > 200 && red > green + 80 && blue > green + 50) return "pink";
  return "other";
}

// These two are as WCAG defines them.
function luminance(color) {
  const [red, green, blue] = color.map((n) => (n <= 10 ? n / 255 / 12.92 : ((n / 255 + 0.055) / 1.055) ** 2.4));
  return 0.2126 * red + 0.7152 * green + 0.0722 * blue;
}

function contrast(one, other) {
  const [dark, light] = [luminance(one), luminance(other)].sort((a, b) => a - b);
  return (light + 0.05) / (dark + 0.05);
}

// Gives frames of a tenth of a second, until something matches.
function playUntil(page, selector) {
  return page.run(async (selector) => {
    for (let frames = 0; !document.querySelector(selector); frames++) {
      if (frames > 720) throw new Error(`${selector} never came`);
      await giveFrame();
    }
  }, selector);
}

// Points on the screen along part of a line, from one share of its length to another.
function pointsAlong(page, selector, from, to, age = 700) {
  return page.run((selector, from, to, age) => {
    // Whatever fades in or flashes has had this many milliseconds, and whatever trembles keeps still.
    for (const animation of document.getAnimations()) {
      animation.pause();
      animation.currentTime = age;
    }

    const line = document.querySelector(selector);
    return Array.from({ length: 60 }, (_, i) => {
      const share = from + ((to - from) * i) / 59;
      const at = line.getPointAtLength(share * line.getTotalLength()).matrixTransform(line.getScreenCTM());
      return [at.x, at.y];
    });
  }, selector, from, to, age);
}

// The names of the colors that cover at least a quarter of these points.
async function colorsOf(page, points) {
  const names = (await page.colorsAt(points)).map(colorName);
  return ["green", "orange", "white", "blue", "pink"].filter((name) => names.filter((it) => it === name).length >= names.length / 4);
}

// How much an element stands out at the best of these points, from what's there without it.
async function standsOut(page, selector, points) {
  const setDisplay = (value) => page.run((it, value) => (document.querySelector(it).style.display = value), selector, value);
  const shown = await page.colorsAt(points);
  await setDisplay("none");
  const behind = await page.colorsAt(points);
  await setDisplay("");
  return Math.max(...shown.map((color, i) => contrast(color, behind[i])));
}

async function checkStakes(open, size) {
  for (const [from, to, name] of [["balloon", "bat", "green"], ["pillow", "staircase", "orange"], ["pillow", "kite", "white"]]) {
    const page = await open(dream, size);
    await playUntil(page, `.touched${strand(from, to)}`);
    await page.startNight();
    const middle = await pointsAlong(page, ".touched", 0.4, 0.6);
    assert.deepEqual(await colorsOf(page, middle), [name], `the strand from the ${from} to the ${to}`);
    if (name !== "white") {
      const ring = await pointsAlong(page, `[data-thing='${to}'] .ring`, 0, 1);
      assert.deepEqual(await colorsOf(page, ring), [name], `the ring round the ${to}`);
    }

    const caption = await page.run(() => getComputedStyle(document.querySelector(".caption p")).color);
    assert.equal(colorName(caption.match(/\d+/g).map(Number)), name, "the warning's color");

    // No other strand could be taken for it.
    assert.deepEqual(await colorsOf(page, await pointsAlong(page, `.strand${strand("whale", "kite")}`, 0.4, 0.6)), []);

    // A player mostly bites a strand that the firefly is on, which mustn't hide the warning.
    await page.pointAt((await pointsAlong(page, ".touched", 0.3, 0.3))[0]);
    await playUntil(page, ".touched.lured");
    const beyond = await pointsAlong(page, ".touched", 0.5, 0.65);
    assert.deepEqual(await colorsOf(page, beyond), [name], `the lured strand to the ${to}`);
  }
}

async function checkThreads(open, size) {
  const page = await open("/?night=friday&dream=42", size);
  const colorsAlong = async (line, age) => colorsOf(page, await pointsAlong(page, line, 0.45, 0.6, age));
  const [thread, newThread] = [`.strand${strand("wardrobe", "cake")}`, `.strand${strand("cake", "ghost")}`];
  assert.deepEqual(await colorsAlong(thread), ["pink"], "a thread at bedtime");
  assert.deepEqual(await colorsAlong(`.strand${strand("ghost", "wardrobe")}`), [], "a strand inside a knot");

  await page.startNight();
  await playUntil(page, "progress[value='4400']");
  assert.deepEqual(await colorsAlong(`.wisp${strand("cake", "ghost")} path`), [], "a faint strand to a knot");
  await playUntil(page, newThread);
  assert.deepEqual(await colorsAlong(newThread, 50), ["pink"], "a thread that has only just held");
  await playUntil(page, `${newThread}.touched`);
  assert.deepEqual(await colorsAlong(newThread), ["blue"], "a lit thread");

  await page.pointAt((await pointsAlong(page, thread, 0.8, 0.8))[0]);
  await playUntil(page, `${thread}.lured`);
  assert.deepEqual(await colorsAlong(thread), ["pink"], "a thread that the firefly is on");
}

// A snout that has nothing left to go along sets off on the next strand the moment that it holds.
async function checkNewStrand(open, size) {
  const page = await open(dream, size);
  await page.startNight();

  // A monster is the first to grow on the bare pillow, and then a treat.
  for (const name of ["green", "orange"]) {
    await page.run(async () => {
      for (let frames = 0; frames < 720 && document.querySelector(".strand"); frames++) {
        document.querySelector(".bite").click();
        await giveFrame();
      }
    });

    await playUntil(page, ".touched");
    const middle = await pointsAlong(page, ".touched", 0.4, 0.6, 50);
    assert.deepEqual(await colorsOf(page, middle), [name], "a lit strand that has only just held");
  }
}

// Runs in the page. It plays a night with a bite every two seconds, and lists each color that the lit
// strand and the rings have with each warning, at the start, middle and end of any animation.
async function warningColors() {
  const seen = new Set();
  for (let frames = 0; document.querySelector(".phase-dreaming"); frames++) {
    for (const line of document.querySelectorAll(".touched, .ring")) {
      for (const age of [0, 300, 700]) {
        for (const animation of line.getAnimations()) {
          animation.pause();
          animation.currentTime = age;
        }

        seen.add(`${document.querySelector("main").dataset.stakes} ${getComputedStyle(line).stroke}`);
      }
    }

    if (frames % 20 === 19) document.querySelector(".bite").click();
    await giveFrame();
  }

  return [...seen];
}

async function checkWholeNight(open, size) {
  const page = await open("/?night=sunday&dream=7", size);
  await page.startNight();
  const seen = (await page.run(warningColors)).map((it) => `${it.split(" ")[0]} is ${colorName(it.match(/\d+/g).map(Number))}`);
  assert.deepEqual([...new Set(seen)].sort(), ["costly is orange", "loosening is blue", "nothing is white", "tasty is green"]);
}

async function checkFaintness(open, size) {
  const page = await open(dream, size);
  await page.startNight();
  const held = `.strand${strand("whale", "kite")}`;

  // The first extra strand, the first bud's strand, and an extra one in the last hour, when the sky is paler.
  for (const time of [2200, 5000, 68_200]) {
    await playUntil(page, `progress[value='${time}']`);

    // This part of it is clear of the bubbles.
    const faint = await standsOut(page, ".wisp", await pointsAlong(page, ".wisp path", 0.45, 0.65));
    const firm = await standsOut(page, held, await pointsAlong(page, held, 0.45, 0.65));
    console.log(`${size.join("×")} at ${time}: a faint strand's contrast is ${faint.toFixed(1)}, and a firm one's ${firm.toFixed(1)}`);
    assert.ok(faint >= 2, "a faint strand can be seen");
    assert.ok(faint <= 0.6 * firm, "a faint strand is plainly fainter than one that holds");
  }
}

async function checkTendril(open, size) {
  const page = await open(dream, size);
  await page.startNight();
  await playUntil(page, "progress[value='4200']");
  const middle = await pointsAlong(page, ".tendril", 0.45, 0.65);
  assert.ok((await standsOut(page, ".tendril", middle)) >= 2, "the tendril that shows a strand is about to hold can be seen");
}

async function checkBud(open, size) {
  const page = await open(dream, size);
  await page.startNight();
  await playUntil(page, ".bud");
  const outline = async (kind) => standsOut(page, kind, await pointsAlong(page, `${kind} .bubble > [stroke]`, 0, 1));
  const [faint, firm] = [await outline(".bud"), await outline(".thing[data-thing='bat']")];
  console.log(`${size.join("×")}: a bud's contrast is ${faint.toFixed(1)}, and a nightmare's ${firm.toFixed(1)}`);
  assert.ok(faint >= 1.3, "a bud can be seen");
  assert.ok(faint <= 0.6 * firm, "a bud is plainly fainter than a thing that's in the dream");
}

await withChromium(async (open) => {
  for (const size of [[1280, 800], [390, 800]]) {
    await checkStakes(open, size);
    await checkThreads(open, size);
    await checkNewStrand(open, size);
    await checkWholeNight(open, size);
    await checkFaintness(open, size);
    await checkTendril(open, size);
    await checkBud(open, size);
  }
});
