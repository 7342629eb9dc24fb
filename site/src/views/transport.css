.transport { display: flex; flex-wrap: wrap; align-items: center; gap: 8px; padding: 10px 12px }
.play { width: 6rem }
.clock { font-size: 1.3rem; font-weight: 600; font-variant-numeric: tabular-nums }
.cue-light { font-variant-numeric: tabular-nums }

/* The lights have a fixed place, so the timeline doesn't jump as they come and go. */
.lights { display: flex; flex: 1 1 280px; align-items: center; gap: 4px; min-width: 0; height: 28px; overflow-x: auto; scrollbar-width: none }
.lights > * { flex: none }
