path { stroke-linecap: round; stroke-linejoin: round }

.curtain { fill: #5c1f28; stroke: #3d141b; stroke-width: 5 }
.fold { fill: none; stroke: #3d141b; stroke-width: 7 }

.stage { fill: var(--stage-floor) }
.disk .boards { fill: var(--disk-floor) }
.ring .boards { fill: var(--ring-floor) }
.boards { stroke: var(--ink); stroke-width: 2.5 }
.seams { stroke: var(--ink); stroke-width: 2; opacity: 0.25 }

.part { fill: none }
.paint-plaster { fill: currentColor; stroke: currentColor; stroke-width: 6 }
.paint-wood { fill: #bd9468; stroke: #94704a; stroke-width: 5 }
.paint-trim { stroke: var(--lined-up); stroke-width: 12 }
.paint-bark { stroke: #7d5f43; stroke-width: 14 }
.paint-leaves { fill: #5f9a6c }
.paint-iron { stroke: #8d93a1; stroke-width: 7 }
.paint-glow { fill: url(#glow) }
.paint-bulb { fill: #fff0c8 }

.limbs { stroke: currentColor; stroke-width: 13 }
.body { stroke: currentColor; stroke-width: 32 }

.figure text {
  fill: currentColor;
  stroke: #111;
  stroke-width: 6;
  stroke-linejoin: round;
  paint-order: stroke;
  font-size: 26px;
  font-weight: 600;
  text-anchor: middle;
}
