#!/usr/bin/env node
// Saves a PDF of a full stage, whose sheets have well over 10,000 rows. The gate doesn't run this.
//     stet build && SITE=site/tmp/site slow/longest_printout.mjs
import assert from "node:assert/strict";
import { withPage } from "../test/parts/chromium.mjs";
import { textOf } from "../test/parts/pdf.mjs";
import { actor, doorway, scene, several, turn, walk } from "../test/parts/scenes.mjs";

// The disk makes 30 laps. In each, its 20 doorways pass the ring's 20 and the audience. The cast
// steps on and off the ring, which is still.
const full = scene({
  disk: several(30, (i) => turn(20 * i, 20, 360)),
  scenery: [...several(20, (i) => doorway("In", 2, 9 + 18 * i)), ...several(20, (i) => doorway("Out", 4, 18 * i))]
    .map((piece) => ({ ...piece, width: 550 })),
  actors: several(8, (i) =>
    actor(`Actor ${i}`, 6, 45 * i, several(60, (n) => walk(10 * n, 5, n % 2 ? 6 : 4.8, 45 * i)))),
});
const expected = { Clockwise: 30, "Walk(view)": 960, Withinthelimit: 480, InandOut: 12_000, Inandtheaudience: 600 };

await withPage(async (page) => {
  await page.open(full);
  for (const way of ["the Print button", "Ctrl+P"]) {
    console.time(way);
    const text = textOf(await page.print(way));
    console.timeEnd(way);
    const counts = Object.keys(expected).map((words) => [words, text.split(words).length - 1]);
    assert.deepEqual(Object.fromEntries(counts), expected);
  }
});
