#!/usr/bin/env node
// Copies the story in a browser that refuses, which a page test's browser never does.
import assert from "node:assert/strict";
import { withChromium } from "./chromium.mjs";

// Runs in the page.
async function copyInVain() {
  navigator.clipboard.writeText = () => Promise.reject(new DOMException("Refused.", "NotAllowedError"));
  const button = document.querySelector("[aria-label='Copy the story']");
  const pause = () => new Promise((go) => setTimeout(go, 50));
  while (button.matches(":disabled")) await pause();
  button.click();
  while (!document.querySelector(".toast")) await pause();

  // A toast's second line is the button that closes it.
  return [...document.querySelectorAll(".toast")].map((toast) => toast.innerText.split("\n")[0]);
}

await withChromium(async (open) => {
  const page = await open("/?night=monday&dream=2", [1280, 800]);
  await page.playFor(720);
  const story = () => page.run(() => document.querySelector("article").textContent);
  const told = await story();
  assert.match(told, /The staircase and the bat/);
  assert.deepEqual(await page.run(copyInVain), ["This browser wouldn’t copy it."]);
  assert.equal(await story(), told);
});
