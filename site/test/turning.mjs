#!/usr/bin/env node
// Turns a phone, and compares its screen with that of one that was held that way all along. A page
// test's window won't do, since only a phone zooms out to fit a page that's too wide for it.
import assert from "node:assert/strict";
import { withChromium } from "./chromium.mjs";

const dream = "/?night=friday&dream=42";

// Runs in the page. It gives the place on the screen of each match, with any animation at its end.
function boxesOf(selector) {
  for (const animation of document.getAnimations()) animation.cancel();
  const { offsetLeft, offsetTop, scale } = visualViewport;
  return [...document.querySelectorAll(selector)].map((element) => {
    const { left, top, right, bottom } = element.getBoundingClientRect();
    return [left - offsetLeft, top - offsetTop, right - offsetLeft, bottom - offsetTop].map((it) => Math.round(it * scale));
  });
}

async function turn(page, size) {
  await page.resize(size);
  await page.wait(100);
}

async function press(page, selector) {
  await page.run((it) => document.querySelector(it).click(), selector);
}

async function checkTouch(page, [x, y]) {
  await page.touch([x, y]);
  const [[left, top, right, bottom]] = await page.run(boxesOf, ".picture .firefly");
  const at = [(left + right) / 2, (top + bottom) / 2];
  assert.ok(Math.hypot(at[0] - x, at[1] - y) <= 2, `a touch at ${[x, y]} put the firefly at ${at}`);
}

async function checkTurnAndBack(open) {
  const [side, upright] = [[844, 390], [390, 664]];
  const parts = ".thing .bubble, .caption, header button, .bite";
  const [page, allAlong] = [await open(dream, side, { mobile: true }), await open(dream, upright, { mobile: true })];
  for (const each of [page, allAlong]) await each.playFor(10);
  const onItsSide = await page.run(boxesOf, parts);
  assert.equal(onItsSide.length, 11 + 4);

  await turn(page, upright);
  const [[, top, , bottom]] = await page.run(boxesOf, ".bite");
  assert.deepEqual([top, bottom], [594, 650], "the Bite button's place");
  assert.deepEqual(await page.run(boxesOf, parts), await allAlong.run(boxesOf, parts));
  await checkTouch(page, [200, 250]);
  await turn(page, side);
  assert.deepEqual(await page.run(boxesOf, parts), onItsSide);
  for (const each of [page, allAlong]) await each.close();
}

// The screens of a visit in order, each with the way to it from the one before.
const visit = [
  ["bedtime", () => {}],
  ["night", (page) => page.playFor(10)],
  ["pause", (page) => press(page, "[aria-label=Pause]")],
  ["night after the pause", (page) => page.playFor(10, "dialog .primary")],
  ["morning", (page) => page.giveFrames(700).then(() => page.wait(1000))],
  ["next bedtime", (page) => press(page, ".morning .primary + button")],
  ["next night", (page) => page.playFor(10)],
];

const everything = ".picture, .thing .bubble, .strand, .nose, h1, p, li, button, dialog";

async function screensAllAlong(open, size) {
  const page = await open(dream, size, { mobile: true });
  const screens = {};
  for (const [name, reach] of visit) {
    await reach(page);
    screens[name] = await page.run(boxesOf, everything);
  }

  await page.close();
  return screens;
}

// Turns a fresh page on one screen, and compares each from there to the next night.
async function checkTurn(open, from, to, moment, screens) {
  const page = await open(dream, from, { mobile: true });
  let isTurned = false;
  for (const [name, reach] of visit) {
    await reach(page);
    if (name === moment) await turn(page, to);
    isTurned ||= name === moment;
    if (!isTurned) continue;
    const story = `the ${name}, after a turn from ${from.join("×")} to ${to.join("×")} in the ${moment}`;
    assert.deepEqual(await page.run(boxesOf, everything), (await screens)[name], story);
    if (name.includes("night")) break;
  }

  for (const [left, top, right, bottom] of await page.run(boxesOf, ".thing .bubble, .caption, button")) {
    assert.ok(left >= 0 && top >= 0 && right <= to[0] && bottom <= to[1], "the web and the buttons are on the screen");
  }

  await checkTouch(page, [200, 250]);
  await page.close();
}

await withChromium(async (open) => {
  await checkTurnAndBack(open);
  for (const phone of [[[844, 390], [390, 664]], [[640, 360], [360, 640]], [[568, 320], [320, 568]]]) {
    for (const [from, to] of [phone, phone.toReversed()]) {
      const screens = screensAllAlong(open, to);
      await Promise.all(["bedtime", "night", "pause", "morning"].map((moment) => checkTurn(open, from, to, moment, screens)));
    }
  }
});
