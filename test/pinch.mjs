#!/usr/bin/env node
// Pinches the built page in Chromium. A page test can't, since its zoom ends as the fingers lift.
import assert from "node:assert/strict";
import { setTimeout as sleep } from "node:timers/promises";
import { openPhone } from "./support/phone.mjs";

const phone = await openPhone(process.env.SITE);

// Pinches the sea smaller with one finger on `spot`, and expects the whole dive back at no cost.
async function pinchBack(spot) {
  await phone.waitFor("Go up");
  await phone.pinch(spot, await phone.seaFarthestFrom(spot), 0.1);
  assert.deepEqual(await phone.outOfView(".gauges, .route, .tags li, .caption, button"), []);
  await sleep(500);
  assert.deepEqual(await phone.texts(".gauges dd"), ["300", "189", "0 m", "56"]);
  assert.deepEqual(await phone.texts(".tags .done"), ["Chest 300"]);
}

// Spreads two fingers on either side of `spot`.
async function enlarge([x, y], times) {
  await phone.pinch([x - 70, y], [x + 70, y], times);
  assert.ok((await phone.zoom()) > 1.1, "the page can be pinched larger");
}

try {
  await phone.visit(390, 800);
  await enlarge([250, 700], 1.9);
  await phone.press("Breathe in");
  await pinchBack([30, 30]);
} finally {
  await phone.close();
}
