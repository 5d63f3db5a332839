#!/usr/bin/env node
// Plays on a tablet with a pen, which a page test doesn't have.
import assert from "node:assert/strict";
import { withChromium } from "./chromium.mjs";

const strand = (from, to) => `.strand[data-from='${from}'][data-to='${to}'], .strand[data-from='${to}'][data-to='${from}']`;

// Runs in the page.
function middleOf(selector) {
  const element = document.querySelector(selector);
  const box = element.getBoundingClientRect();
  const at = element.getPointAtLength?.(element.getTotalLength() / 2).matrixTransform(element.getScreenCTM());
  return at ? [at.x, at.y] : [box.x + box.width / 2, box.y + box.height / 2];
}

// Runs in the page.
function sight() {
  const all = (selector) => [...document.querySelectorAll(selector)];
  const strands = (selector) => all(selector).map(({ dataset }) => [dataset.from, dataset.to].sort().join("–"));
  return {
    firefly: document.querySelector(".picture .firefly")?.style.translate,
    lured: strands(".lured"),
    lit: strands(".touched"),
    strands: strands(".strand"),
    eaten: all(".eaten").map((it) => it.dataset.thing).sort(),
    score: all(".score span").map((it) => it.textContent),
  };
}

async function startNight(page, frames) {
  await page.run(() => document.querySelector(".panel .primary").click());

  // The night stands still for a moment, by the real clock, and its first frame takes no time.
  await page.wait(400);
  await page.giveFrames(frames + 1);
}

const openTablet = (open) => open("/?night=monday&dream=1", [1024, 768], { mobile: true });
const hover = (page, at) => page.pen("mouseMoved", at);
const down = (page, at, button = "left") => page.pen("mousePressed", at, { button, clickCount: 1 });
const up = (page, at, button = "left") => page.pen("mouseReleased", at, { button, clickCount: 1 });

async function tap(page, at, button) {
  await hover(page, at);
  await down(page, at, button);
  await up(page, at, button);
}

async function checkSteerAndBite(open) {
  const page = await openTablet(open);
  await startNight(page, 29);
  const before = await page.run(sight);
  assert.deepEqual(before.lit, ["kite–pillow"]);

  const bite = await page.run(middleOf, ".bite");
  await tap(page, await page.run(middleOf, strand("sandcastle", "balloon")));
  await hover(page, bite);
  const steered = await page.run(sight);
  assert.deepEqual(steered.score, ["0 nightmares eaten", "0 treats lost"]);
  assert.deepEqual(steered.strands, before.strands);
  assert.deepEqual(steered.lured, ["balloon–sandcastle"]);

  await tap(page, bite);
  const bitten = await page.run(sight);
  assert.ok(!bitten.strands.includes("kite–pillow"), "the lit strand is cut");
  assert.deepEqual(bitten.eaten, ["bat", "kite", "snake", "teapot"]);
}

await withChromium(checkSteerAndBite);
