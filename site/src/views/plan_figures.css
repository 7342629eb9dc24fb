.token circle { fill: currentColor; stroke: #111; stroke-width: 5 }

text {
  fill: currentColor;
  stroke: #111;
  stroke-width: 8;
  stroke-linejoin: round;
  paint-order: stroke;
  font-size: 40px;
  font-weight: 600;
  text-anchor: middle;
  pointer-events: none;
}

.arrow {
  fill: none;
  stroke: currentColor;
  stroke-width: 9;
  stroke-linecap: round;
  stroke-linejoin: round;
  pointer-events: none;
}

.token { cursor: pointer }
.movable { cursor: grab }
.token.selected circle { stroke: #fff }

.halo { fill: transparent; stroke-width: 4; stroke-dasharray: 12 8 }
.piece:hover .halo { stroke: #fff6 }
g.movable.selected .halo { stroke: #fff }
g.movable.straddling .halo { fill: #ff6b6133; stroke: var(--flag) }

.token .alarm { display: none }
.token.colliding .alarm { display: inline }
.token.colliding .alarm, g.piece.colliding .halo { fill: #ff6b6180; stroke: var(--flag); stroke-width: 10; stroke-dasharray: none }

.spike { color: #fff }
.spike path { stroke: #fff; stroke-width: 10; stroke-linecap: round }
