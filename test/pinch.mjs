#!/usr/bin/env node
// Pinches the built page in Chromium. A page test can't, since its zoom ends as the fingers lift.
import assert from "node:assert/strict";
import { setTimeout as sleep } from "node:timers/promises";
import { openPhone } from "./support/phone.mjs";

const phone = await openPhone(process.env.SITE);

// Spreads two fingers on either side of a spot.
async function enlarge([x, y], times) {
  const before = await phone.zoom();
  await phone.pinch([x - 70, y], [x + 70, y], times);
  await phone.lift();
  assert.ok((await phone.zoom()) > before * 1.1, "the page can be pinched larger");
}

// Pinches the sea smaller for as long as the page is enlarged, and expects the whole dive at no
// cost. The first finger lands as near as it can to a spot, and moves `head` pixels by itself.
async function expectTheDiveBack(spot, head = 0) {
  await phone.waitFor("Go up");
  for (let pinches = 0; pinches < 4 && (await phone.zoom()) > 1; pinches++) {
    const first = (await phone.seaAround(spot)).at(0);
    await phone.pinch(first, (await phone.seaAround(first)).at(-1), 0.1, pinches === 0 ? head : 0);
    assert.deepEqual(await phone.texts(".hand-count"), [], "a pinch herds no birds");
    await phone.lift();
  }

  assert.deepEqual(await phone.outOfView(".gauges, .route, .tags li, .caption, button"), []);
  await sleep(300);
  assert.deepEqual(await phone.texts(".gauges dd"), ["300", "189", "0 m", "56"]);
  assert.deepEqual(await phone.texts(".tags .done"), ["Chest 300"]);
}

try {
  await phone.visit(390, 800);
  await enlarge([250, 700], 1.9);
  await phone.press("Breathe in");
  await expectTheDiveBack([30, 30]);

  // The help reaches every part of the window. Her chest is near the middle, so a finger that lands
  // there cups birds.
  for (const [width, height, across, down, spreads, head] of [
    [390, 800, 0.5, 0.45, 1, 0],
    [390, 800, 0.5, 0.45, 1, 20],
    [390, 800, 0.7, 0.05, 3, 0],
    [320, 568, 0.3, 0.9, 1, 0],
    [568, 320, 0.2, 0.5, 3, 0],
    [768, 1024, 0.5, 0.45, 2, 0],
  ]) {
    const spot = [width * across, height * down];
    await phone.resize(width, height);
    await phone.press("Help");
    for (let done = 0; done < spreads; done++) await enlarge(spot, 1.7);
    await phone.press("Close");
    await expectTheDiveBack(spot, head);
  }

  // A second finger that slides off a button isn't pinching, even on an enlarged page.
  await phone.resize(390, 800);
  await phone.press("Help");
  await enlarge([90, 400], 1.5);
  await phone.press("Close");
  const [holding, [x, y]] = [await phone.middleOf(".tags .in-chest"), await phone.middleOf(".dive-again")];
  await phone.touch("touchStart", [holding]);
  await phone.touch("touchStart", [holding, [x, y]]);
  for (const slid of [40, 80, 120]) await phone.touch("touchMove", [holding, [x, y + slid]]);
  assert.equal((await phone.texts(".hand-count")).length, 1, "the first finger keeps its birds");
  await phone.lift();
  await expectTheDiveBack([195, 360]);

  await phone.press("Go up");
  await phone.waitFor("Back to the chart");
  await enlarge([195, 400], 1.9);
  await phone.press("Dive again");
  await expectTheDiveBack([195, 360]);

  await phone.visit(390, 800);
  await phone.press("Logbook");
  await enlarge([195, 400], 1.9);
  await phone.press("Close");
  await phone.press("Breathe in");
  await expectTheDiveBack([360, 760]);
} finally {
  await phone.close();
}
