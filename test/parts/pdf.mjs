// Reads the words in a PDF that Chromium has written.
import { inflateSync } from "node:zlib";

// All that's written on its pages, in the order that it's drawn. A line can wrap at any space, so
// spaces are left out.
export function textOf(pdf) {
  const raw = pdf.toString("latin1");
  const starts = new Map([...raw.matchAll(/\n(\d+) 0 obj\n/g)].map((it) => [it[1], it.index + it[0].length]));
  const object = (id) => raw.slice(starts.get(id), raw.indexOf("\nendobj", starts.get(id)));
  const reference = (id, key) => object(id).match(new RegExp(`/${key} (\\d+) 0 R`))[1];

  function stream(id) {
    const start = raw.indexOf("stream\n", starts.get(id)) + "stream\n".length;
    const length = Number(object(id).match(/\/Length (\d+)/)[1]);
    return inflateSync(pdf.subarray(start, start + length)).toString("latin1");
  }

  function pagesUnder(id) {
    const kids = object(id).match(/\/Kids \[([^\]]*)\]/);
    return kids ? [...kids[1].matchAll(/(\d+) 0 R/g)].flatMap((it) => pagesUnder(it[1])) : [id];
  }

  const fonts = new Map();
  let text = "", letters;
  for (const page of pagesUnder(raw.match(/\/Type \/Catalog\s+\/Pages (\d+) 0 R/)[1])) {
    for (const [, name, glyphs] of stream(reference(page, "Contents")).matchAll(/\/(F\d+) [\d.]+ Tf|<(\w+)> Tj/g)) {
      if (name) {
        if (!fonts.has(name)) fonts.set(name, lettersIn(stream(reference(reference(page, name), "ToUnicode"))));
        letters = fonts.get(name);
      } else {
        for (const glyph of glyphs.match(/.{4}/g)) text += letters.get(parseInt(glyph, 16));
      }
    }
  }

  return squeezed(text);
}

// This also parts the letters of a ligature.
export const squeezed = (text) => text.normalize("NFKC").replace(/\s/g, "");

// A font's table has a line for each glyph, or for each run of glyphs whose letters are in order.
function lettersIn(table) {
  const letters = new Map();
  const lines = table.slice(table.indexOf("endcodespacerange")).matchAll(/^<(\w+)> (?:<(\w+)> )?<(\w+)>$/gm);
  for (const [, first, last = first, letter] of lines) {
    const [low, high] = [parseInt(first, 16), parseInt(last, 16)];
    for (let glyph = low; glyph <= high; glyph++) {
      letters.set(glyph, String.fromCharCode(...letter.match(/.{4}/g).map((it) => parseInt(it, 16) + glyph - low)));
    }
  }

  return letters;
}
