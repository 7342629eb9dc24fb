@import "stet/look";

@palette { color: #f0b34e; gray: neutral }

:root {
  --font-size: 14px;
  --spacing: 3.5px;
  --serif: "Iowan Old Style", Palatino, Georgia, serif;
  --panel: #17171b;
  --line: #2d2d35;
  --stage-floor: #1f2027;
  --disk-floor: #684526;
  --ring-floor: #28444f;
  --scenery: #e6d9bf;
  --lined-up: #ffd98a;
  --flag: #ff6b61;
}

/* Each floor, and each actor, is drawn in one color wherever they appear. */
.disk { --ink: #e5a55d }
.ring { --ink: #6fb7cf }

.app {
  display: grid;
  grid-template-columns: minmax(0, 1fr) 360px;
  gap: 12px;
  max-width: 1800px;
  margin-inline: auto;
  padding: 10px 16px 32px;
}

.app > header {
  display: flex;
  flex-wrap: wrap;
  align-items: center;
  gap: 4px 16px;
  grid-column: 1 / -1;
}

.tools { display: flex; flex-wrap: wrap; gap: 4px }
.file-tools { margin-left: auto }

.app > main { display: grid; grid-template-columns: minmax(0, 1fr); gap: 12px; align-content: start }

h1 { margin: 0; font: 600 1.45rem / 1.15 var(--serif) }

.eyebrow {
  margin: 0;
  color: var(--primary-text);
  font-size: 0.68rem;
  font-weight: 600;
  letter-spacing: 0.12em;
  text-transform: uppercase;
}

.panel { background: var(--panel); border: 1px solid var(--line); border-radius: 10px }

.previews { display: grid; grid-template-columns: 1fr 1fr 1.48fr; grid-column: 1 / -1; gap: 12px }

.preview { position: relative; display: flex; flex-direction: column; min-width: 0; margin: 0; overflow: hidden }
.preview > svg { display: block; width: 100%; margin: auto; user-select: none }

.preview figcaption {
  display: flex;
  flex-wrap: wrap;
  align-items: baseline;
  gap: 2px 8px;
  margin: 0;
  padding: 8px 12px 0;
  color: var(--muted-foreground);
  font-size: 0.78rem;
}

.preview figcaption strong { color: var(--foreground); font-size: 0.85rem }

.corner { position: absolute; bottom: 6px; left: 6px }
.legend { display: grid; padding: 2px 6px; color: var(--muted-foreground); font-size: 0.72rem; pointer-events: none }
.legend i { display: inline-block; width: 18px; margin-right: 6px; vertical-align: middle }
.legend .line { border-top: 2px solid }
.legend .dots { border-top: 3px dotted }

.inspector {
  position: sticky;
  top: 12px;
  display: grid;
  grid-template-columns: repeat(2, minmax(0, 1fr));
  align-self: start;
  gap: 10px;
  padding: 12px 14px 14px;
}

.inspector > :is(header, .whole, .note:not(.beside)) { grid-column: 1 / -1 }
.inspector header { display: flex; align-items: center; gap: 4px; min-height: 28px }
.inspector h2 { margin: 0 auto 0 0; font: 600 1.15rem var(--serif); overflow-wrap: anywhere }
.inspector label { gap: 3px; font-size: 0.82rem }
.inspector .input { width: 100% }
.inspector .input input { flex: 1; min-width: 0; max-width: none }
.inspector .segmented { display: flex; width: 100% }
.inspector .segmented button { flex: auto }

.note { margin: 0; font-size: 0.82rem; line-height: 1.35 }
.note:not(.warning, .danger, .result) { color: var(--muted-foreground) }
.beside { align-self: end }
.chips { display: flex; flex-wrap: wrap; gap: 4px }

.sheets { padding: 4px 14px 14px }
.sheet > .note { margin-bottom: 10px }
.sheet td { font-variant-numeric: tabular-nums }

.help { width: 38rem }
.help li + li { margin-top: 6px }

@media screen {
  .print-only { display: none }
  .sheet .rows { max-height: 60vh }
}
