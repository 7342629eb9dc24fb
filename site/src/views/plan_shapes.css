.stage { fill: var(--stage-floor) }
.seat { fill: #7a2c35 }
.audience { fill: #c99399; font-size: 28px; letter-spacing: 7px; text-anchor: middle }

.disk .boards { fill: var(--disk-floor) }
.ring .boards { fill: var(--ring-floor) }
.boards { stroke: var(--ink); stroke-width: 3 }
.seam { stroke: var(--ink); stroke-width: 2; opacity: 0.22 }
.notch { fill: var(--ink) }

.outline { fill: var(--scenery) }
.is-bench, .is-table { fill: #bd9468 }
.is-tree { fill: #5f9a6c }
.is-lamp, .is-doorway { fill: var(--lined-up) }
.threshold { stroke: var(--lined-up); stroke-width: 4; stroke-dasharray: 9 8 }
