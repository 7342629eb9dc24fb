// Compares a printout with the sheets on the screen. It knows no sheet by name, so it covers any
// that's added.
import assert from "node:assert/strict";
import { squeezed, textOf } from "./pdf.mjs";

export const sheetTitles = (page) =>
  page.run(() => [...document.querySelectorAll(".sheets [role=tab]")].map((it) => it.textContent));

// The rows of each table that's showing, as a reader finds them by scrolling it to its end.
async function scrollThroughTables() {
  const tables = [];
  for (const table of document.querySelectorAll(".sheets table")) {
    if (!table.checkVisibility()) continue;
    const box = table.parentElement, rows = [];
    box.scrollIntoView();
    box.scrollTop = 0;
    while (true) {
      await new Promise(requestAnimationFrame);
      let last;
      for (const row of table.querySelectorAll("tbody tr[aria-rowindex]")) {
        if (row.ariaRowIndex - 2 === rows.length) rows.push((last = row).textContent);
      }

      if (rows.length >= table.ariaRowCount - 1) break;
      last?.scrollIntoView();
    }

    tables.push({ label: table.ariaLabel, rows });
  }

  return tables;
}

export async function tablesOnScreen(page) {
  const tables = [];
  for (const title of await sheetTitles(page)) {
    await page.click(title);
    tables.push(...await page.run(scrollThroughTables));
  }

  return tables;
}

// Each row has to be on the paper, whole, and after the one before it.
export function expectEveryRow(tables, pdf, how) {
  const text = textOf(pdf);
  let from = 0;
  const losses = tables.flatMap(({ label, rows }) => {
    const printed = rows.map(squeezed).filter((row) => {
      const at = text.indexOf(row, from);
      if (at >= 0) from = at + row.length;
      return at >= 0;
    });
    return printed.length === rows.length ? [] : [`${label}: ${printed.length} of ${rows.length} rows`];
  });
  assert.deepEqual(losses, [], `rows are missing when it's printed ${how}\n${losses.join("\n")}`);
}
