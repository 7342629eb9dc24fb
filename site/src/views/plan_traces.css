path { fill: none; stroke-linecap: round; stroke-linejoin: round; pointer-events: none }

.footprints { stroke: currentColor; stroke-width: 10; opacity: 0.55 }
.leg { stroke: currentColor; stroke-width: 5 }
.leg.selected { stroke-width: 10 }
.footprints.faded, .faded .leg { opacity: 0.16 }
.beam { stroke: var(--lined-up); stroke-width: 80; stroke-linecap: butt; opacity: 0.18 }

.sign { fill: var(--flag); stroke: #111; stroke-width: 4 }
.mark { stroke: #111; stroke-width: 6 }
