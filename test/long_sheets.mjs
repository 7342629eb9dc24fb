#!/usr/bin/env node
// Saves long sheets as real PDFs, and counts their rows. A page test's `set_printing` doesn't split
// the page into sheets of paper, and can find rows that never reach them.
import assert from "node:assert/strict";
import { withPage } from "./parts/chromium.mjs";
import { textOf } from "./parts/pdf.mjs";
import { actor, doorway, scene, several, turn, walk } from "./parts/scenes.mjs";

const cast = scene({
  ring: [turn(0, 300, 3600)],
  actors: several(8, (i) =>
    actor(`Actor ${i}`, 6, 45 * i, several(6, (n) => walk(10 + 20 * n, 6, n % 2 ? 6 : 2, 45 * i)))),
});
const nudges = scene({ disk: several(90, (i) => turn(2 * i, 1, 30)), actors: [actor("Hal", 3, 0)] });
const doors = scene({ disk: [turn(0, 300, 3600)], scenery: several(10, (i) => doorway("Door", 2, 18 + 36 * i)) });

await withPage(async (page) => {
  for (const [planned, expected] of [
    [cast, { Clockwise: 1, "Walk(view)": 144, Overthelimit: 96 }],
    [nudges, { Clockwise: 90, "Halthedisk'sedge": 90 }],
    [doors, { Doorandtheaudience: 100 }],
  ]) {
    await page.open(planned);
    const text = textOf(await page.print("the Print button"));
    const counts = Object.keys(expected).map((words) => [words, text.split(words).length - 1]);
    assert.deepEqual(Object.fromEntries(counts), expected);
  }
});
