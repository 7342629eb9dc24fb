@import "stet/look";

@palette { color: #f0b34e; gray: neutral }

:root {
  --font-size: 14px;
  --spacing: 3.5px;
  --serif: "Iowan Old Style", Palatino, Georgia, serif;
  --panel: #17171b;
  --line: #2d2d35;
  --stage-floor: #1f2027;
  --disk-floor: #684526;
  --ring-floor: #28444f;
  --scenery: #e6d9bf;
  --lined-up: #ffd98a;
  --flag: #ff6b61;
}

/* Each floor, and each actor, is drawn in one color wherever they appear. */
.disk { --ink: #e5a55d }
.ring { --ink: #6fb7cf }

.app {
  display: grid;
  grid-template-columns: minmax(0, 1fr);
  gap: 12px;
  max-width: 1800px;
  margin-inline: auto;
  padding: 10px 16px 32px;
}

.app > header {
  display: flex;
  flex-wrap: wrap;
  align-items: center;
  gap: 6px 28px;
}

.tools { display: flex; flex-wrap: wrap; gap: 4px }
.file-tools { margin-left: auto }

.app > main {
  display: grid;
  grid-template: "previews previews" "desk inspector" "sheets sheets" / minmax(0, 1fr) 360px;
  gap: 12px;
}

.desk { grid-area: desk }

h1 { margin: 0; font: 600 1.45rem / 1.15 var(--serif); overflow-wrap: anywhere }

.eyebrow {
  margin: 0;
  color: var(--primary-text);
  font-size: 0.68rem;
  font-weight: 600;
  letter-spacing: 0.12em;
  text-transform: uppercase;
}

.panel { background: var(--panel); border: 1px solid var(--line); border-radius: 10px }

.previews { display: grid; grid-template-columns: 1fr 1fr 1.48fr; grid-area: previews; gap: 12px }

.preview { position: relative; display: flex; flex-direction: column; min-width: 0; margin: 0; overflow: hidden }
.preview > svg { display: block; width: 100%; margin: auto; user-select: none }

.preview figcaption {
  display: flex;
  flex-wrap: wrap;
  align-items: baseline;
  gap: 2px 8px;
  margin: 0;
  padding: 8px 12px 0;
  color: var(--muted-foreground);
  font-size: 0.78rem;
}

.preview figcaption strong { color: var(--foreground); font-size: 0.85rem }

.corner { position: absolute; bottom: 6px; left: 6px }
.corner.segmented { inset: 30px 6px auto auto }
.legend { display: grid; padding: 2px 6px; color: var(--muted-foreground); font-size: 0.72rem; pointer-events: none }
.legend i { display: inline-block; width: 18px; margin-right: 6px; vertical-align: middle }
.legend .line { border-top: 2px solid }
.legend .dots { border-top: 3px dotted }

.inspector {
  grid-area: inspector;
  align-content: start;
  display: grid;
  grid-template-columns: repeat(2, minmax(0, 1fr));
  gap: 10px;
  padding: 12px 14px 14px;
}

.inspector > :is(header, .whole, .note:not(.beside)) { grid-column: 1 / -1 }
.inspector header { display: flex; align-items: center; gap: 4px; min-height: 28px }
.inspector h2 { margin: 0 auto 0 0; font: 600 1.15rem var(--serif); overflow-wrap: anywhere }
.inspector label { gap: 3px; font-size: 0.82rem }
.inspector label:has([type="checkbox"]) { gap: 8px }
.inspector .input { width: 100% }
.inspector .input input { flex: 1; min-width: 0; max-width: none }
.inspector .segmented { display: flex; width: 100% }
.inspector .segmented button { flex: auto }
.front-menu [role="menuitem"] { flex: none; height: auto; padding-block: 4px; white-space: normal; overflow-wrap: anywhere }

.note { margin: 0; font-size: 0.82rem; line-height: 1.35; overflow-wrap: anywhere }
.note:not(.warning, .danger, .result) { color: var(--muted-foreground) }
.move-collisions { max-height: 10rem; overflow-y: auto }
.move-collisions .note { padding-block: 2px }
.beside { align-self: end }
.chips { display: flex; flex-wrap: wrap; gap: 4px }
.chips button { display: block; max-width: 100%; overflow: hidden; text-overflow: ellipsis }

.sheets { grid-area: sheets; padding: 4px 14px 14px }
.sheet > .note { margin-block: 12px 8px }
.sheet h3 { margin: 20px 0 0; font-size: 1em }
.sheet > h3 + .note { margin-top: 4px }
/* Columns take the width that their words need, so that no figure is cut off. */
.sheet table { table-layout: auto !important; min-width: 0 !important }
.sheet td { font-variant-numeric: tabular-nums }

.help { width: 38rem }
.help li + li { margin-top: 6px }

@media screen {
  .print-only { display: none }
  .sheets { background: none }
  .sheet .rows { max-height: 60vh }
}

@media (max-width: 980px) {
  .app { padding-inline: 8px }
  .app > main { grid-template: "previews" "desk" "inspector" "sheets" / minmax(0, 1fr) }
  .inspector { position: static }
}

/* On a phone the previews slide sideways, so that one of them and the timeline can be seen together. */
@media screen and (max-width: 720px) {
  .previews { grid-template-columns: repeat(3, 88%); gap: 8px; overflow-x: auto; scroll-snap-type: x mandatory }
  .preview { scroll-snap-align: center }
}

@media print {
  :root { --font-size: 11px }
  .tools, .previews, .desk, .inspector, .sheets [role="tablist"] { display: none }
  .app, .app > main { display: block }
  .app { padding-inline: 12px }
  .sheets { padding: 0; border: 0; background: none }
  .sheet td.names { min-width: 8em; overflow-wrap: anywhere }
  .sheet h2 { margin: 20px 0 4px; break-after: avoid }
  .sheet > :is(h3, .note) { break-after: avoid }
}
