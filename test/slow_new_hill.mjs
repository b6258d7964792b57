#!/usr/bin/env node
// A page test's clock stands still while a hill grows. Here the growing takes over half a second.
// The rest of a double click has to wait for it, and so does a later click on the frozen picture.
import assert from "node:assert/strict";
import { onFirstHill } from "./support/chromium.mjs";

const button = "[...document.querySelectorAll('button')].find((it) => it.innerText === 'Start anew')";

await onFirstHill(async (page) => {
  await page.press("n");
  await page.until(button);
  await page.until("document.getAnimations().length === 0");
  const { x, y } = await page.read(`${button}.getBoundingClientRect().toJSON()`);
  const click = (after) => [
    [after, "mousePressed", x + 20, y + 10, "left", 1],
    [after + 30, "mouseReleased", x + 20, y + 10, "left", 0],
  ];

  await page.send("Emulation.setCPUThrottlingRate", { rate: 10 });
  const start = Date.now();
  await page.mouse(...click(0), ...click(200), ...click(700));
  assert(Date.now() - start > 800, "the hill grew too quickly to show anything");
  await page.send("Emulation.setCPUThrottlingRate", { rate: 1 });

  const saved = await page.saved();
  assert.notEqual(saved.seed, 1);
  assert.equal(saved.is_edited, false);
});
