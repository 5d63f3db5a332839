#!/usr/bin/env node
// Plays on a tablet with a pen, which a page test doesn't have.
import assert from "node:assert/strict";
import { withChromium } from "./chromium.mjs";

const strand = (from, to) => `.strand[data-from='${from}'][data-to='${to}'], .strand[data-from='${to}'][data-to='${from}']`;

// Runs in the page.
function middleOf(selector) {
  const element = document.querySelector(selector);
  const box = element.getBoundingClientRect();
  const at = element.getPointAtLength?.(element.getTotalLength() / 2).matrixTransform(element.getScreenCTM());
  return at ? [at.x, at.y] : [box.x + box.width / 2, box.y + box.height / 2];
}

// Runs in the page.
function sight() {
  const all = (selector) => [...document.querySelectorAll(selector)];
  const strands = (selector) => all(selector).map(({ dataset }) => [dataset.from, dataset.to].sort().join("–"));
  return {
    firefly: document.querySelector(".picture .firefly")?.style.translate,
    lured: strands(".lured"),
    lit: strands(".touched"),
    strands: strands(".strand"),
    eaten: all(".eaten").map((it) => it.dataset.thing).sort(),
    score: all(".score span").map((it) => it.textContent),
  };
}

const openTablet = (open) => open("/?night=monday&dream=1", [1024, 768], { mobile: true });
const hover = (page, at) => page.pen("mouseMoved", at);
const down = (page, at, button = "left") => page.pen("mousePressed", at, { button, clickCount: 1 });
const up = (page, at, button = "left") => page.pen("mouseReleased", at, { button, clickCount: 1 });

// The pen comes down at the first point, slides to any others, and is lifted.
async function stroke(page, path, button = "left") {
  await hover(page, path[0]);
  await down(page, path[0], button);
  for (const at of path.slice(1)) await page.pen("mouseMoved", at, { button });
  await up(page, path.at(-1), button);
}

const tap = (page, at) => stroke(page, [at]);

// A pen is felt while it's above the glass, as it's taken away over the picture, and then off it.
// Chromium brings the mouse's pointer after it a frame later.
async function takeAway(page, exit) {
  for (const at of [[500, 300], [520, 600], exit]) {
    await hover(page, at);
    await page.wait(40);
  }
}

async function checkSteerAndBite(open) {
  const page = await openTablet(open);
  await page.playFor(29);
  const before = await page.run(sight);
  assert.deepEqual(before.lit, ["kite–pillow"]);

  const bite = await page.run(middleOf, ".bite");
  await tap(page, await page.run(middleOf, strand("sandcastle", "balloon")));
  await takeAway(page, bite);
  const steered = await page.run(sight);
  assert.deepEqual(steered.score, ["0 nightmares eaten", "0 treats lost"]);
  assert.deepEqual(steered.strands, before.strands);
  assert.deepEqual(steered.lured, ["balloon–sandcastle"]);

  await tap(page, bite);
  const bitten = await page.run(sight);
  assert.ok(!bitten.strands.includes("kite–pillow"), "the lit strand is cut");
  assert.deepEqual(bitten.eaten, ["bat", "kite", "snake", "teapot"]);
}

// Whatever a pen does on the picture, it leaves the game as a finger would.
async function checkLikeFinger(open, moment) {
  const [withPen, withFinger] = [await openTablet(open), await openTablet(open)];
  if (moment === "night") await Promise.all([withPen.playFor(29), withFinger.playFor(29)]);
  const { strands } = await withPen.run(sight);
  const middles = await Promise.all(strands.map((it) => withPen.run(middleOf, strand(...it.split("–")))));
  const exits = [await withPen.run(middleOf, "button"), await withPen.run(middleOf, ".primary"), [-10, 300]];

  // At bedtime, the browser takes a finger that slides as a scroll.
  const paths = [...middles.map((at) => [at]), [[20, 680]], ...(moment === "night" ? [middles] : [])];
  for (const [i, path] of paths.entries()) {
    // The right button is the one on the pen's barrel.
    await stroke(withPen, path, i % 4 === 3 && path.length === 1 ? "right" : "left");
    await takeAway(withPen, exits[i % exits.length]);
    await withFinger.touch(...path);
    const seen = await withPen.run(sight);
    assert.deepEqual(seen, await withFinger.run(sight), `a pen at ${path.join(" to ")}, at ${moment}`);
    assert.ok(seen.firefly && seen.strands.length === strands.length, "the firefly stays, and nothing is bitten");
  }
}

async function checkPause(open) {
  const page = await openTablet(open);
  await page.playFor(29);
  await tap(page, await page.run(middleOf, strand("sandcastle", "balloon")));
  const before = await page.run(sight);
  for (const [button, phase] of [["[aria-label=Pause]", "phase-paused"], ["dialog .primary", "phase-dreaming"]]) {
    await page.wait(300);
    await tap(page, await page.run(middleOf, button));
    await page.wait(300);
    await takeAway(page, [512, 740]);
    assert.equal(await page.run(() => document.querySelector("main").className), phase);
    assert.deepEqual(await page.run(sight), before, `a pen's tap on ${button}`);
  }
}

// The pen stays down until the tapir has chewed, and could bite again.
async function checkLongPress(open) {
  const page = await openTablet(open);
  await page.playFor(29);
  const bite = await page.run(middleOf, ".bite");
  for (let presses = 0; presses < 2; presses++) {
    const { lit } = await page.run(sight);
    await down(page, bite);
    await page.giveFrames(13);
    const chewed = await page.run(sight);
    assert.ok(!chewed.strands.includes(lit[0]) && chewed.lit.length === 1, "a press bites the lit strand");
    await up(page, bite);
    assert.deepEqual(await page.run(sight), chewed, "lifting the pen doesn't bite again");
  }
}

async function checkMouseAfterPen(open) {
  const page = await openTablet(open);
  await page.playFor(29);
  await tap(page, [500, 300]);
  await page.pointAt(await page.run(middleOf, strand("sandcastle", "balloon")));
  assert.deepEqual((await page.run(sight)).lured, ["balloon–sandcastle"]);
  await page.pointAt(await page.run(middleOf, ".bite"));
  assert.equal((await page.run(sight)).firefly, undefined, "a mouse that leaves still sends the firefly away");
}

await withChromium(async (open) => {
  await checkSteerAndBite(open);
  for (const moment of ["bedtime", "night"]) await checkLikeFinger(open, moment);
  await checkPause(open);
  await checkLongPress(open);
  await checkMouseAfterPen(open);
});
