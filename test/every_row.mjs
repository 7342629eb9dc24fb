#!/usr/bin/env node
// A printout has every row that the sheets have, however it's asked for, and whichever sheet is on
// the screen.
import assert from "node:assert/strict";
import { withPage } from "./parts/chromium.mjs";
import { actor, doorway, scene, several, turn, walk } from "./parts/scenes.mjs";
import { expectEveryRow, sheetTitles, tablesOnScreen } from "./parts/sheets.mjs";

// Each lap adds a row or more to every table. A doorway goes round, and one of its posts hits Hal,
// who stands on the ring's side of the edge. Wyn walks on or off the ring.
const laps = (count) => scene({
  disk: several(count, (i) => turn(4 * i, 3, 360)),
  scenery: [doorway("Door", 2.75, 180)],
  actors: [actor("Hal", 3.05, 90), actor("Wyn", 6, 0, several(count, (i) => walk(4 * i, 2, i % 2 ? 6 : 4, 0)))],
});

await withPage(async (page) => {
  for (const count of [1, 100]) {
    await page.open(laps(count));
    const tables = await tablesOnScreen(page);
    for (const { label, rows } of tables) assert.ok(rows.length >= count, `the scene should fill “${label}”`);

    // One sheet of the short scene is enough.
    for (const title of (await sheetTitles(page)).slice(0, count)) {
      await page.click(title);
      for (const way of ["the Print button", "Ctrl+P"]) {
        expectEveryRow(tables, await page.print(way), `by ${way} from “${title}”`);
      }
    }
  }
});
