#!/usr/bin/env node
// A page test can't hold two of the mouse's buttons at once, so this does.
import assert from "node:assert/strict";
import { setTimeout as sleep } from "node:timers/promises";
import { onFirstHill } from "./support/chromium.mjs";

// These are as in site/src/helpers/landmarks.tests.
const upperRim = [450, 240], upperLip = 912, highestSpring = [434, 56];

await onFirstHill(async (page) => {
  const first = await page.saved();

  // Each lip that has moved, and by how much.
  const moved = async () => (await page.saved()).hill.heights
    .map((height, lip) => [lip, height - first.hill.heights[lip]])
    .filter(([, change]) => change !== 0);

  const letGoOfLeftFirst = ([x, y], heldFor) => page.betweenFrames(() => page.mouse(
    [-heldFor, "mousePressed", x, y, "left", 1],
    [-40, "mousePressed", x, y, "right", 3],
    [0, "mouseReleased", x, y, "left", 2],
  ));

  await page.press("2");
  await page.frames(20);
  await letGoOfLeftFirst(upperRim, 80);
  await page.mouse([0, "mouseMoved", 470, 260, "right", 2]);
  await sleep(2000);
  assert.equal(await page.read("document.querySelector('.rim .changed') !== null"), false);
  await page.mouse([0, "mouseReleased", 470, 260, "right", 0]);
  await page.until("document.querySelector('.rim .changed')");
  assert.deepEqual(await moved(), [[upperLip, 12]]);

  // A spring that was held is left behind too, so there's still the rim to take back.
  await letGoOfLeftFirst(highestSpring, 1000);
  await page.mouse([0, "mouseMoved", 470, 260, "right", 2], [0, "mouseReleased", 470, 260, "right", 0]);
  assert.deepEqual((await page.saved()).springs, first.springs);
  await page.press("z");
  assert.deepEqual(await moved(), []);
});
