.token circle { fill: currentColor; stroke: #111; stroke-width: 5 }

.token text {
  fill: currentColor;
  stroke: #111;
  stroke-width: 8;
  stroke-linejoin: round;
  paint-order: stroke;
  font-size: 40px;
  font-weight: 600;
  text-anchor: middle;
  pointer-events: none;
}

.arrow {
  fill: none;
  stroke: currentColor;
  stroke-width: 9;
  stroke-linecap: round;
  stroke-linejoin: round;
  pointer-events: none;
}
