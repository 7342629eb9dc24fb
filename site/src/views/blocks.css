.block {
  position: absolute;
  inset-block: 5px;
  min-width: 8px;
  min-height: 0;
  padding: 0;
  overflow: hidden;
  border: 1px solid color-mix(in srgb, currentColor 60%, transparent);
  border-radius: 5px;
  background: color-mix(in srgb, currentColor 9%, var(--panel));
  color: inherit;
  cursor: grab;
  touch-action: none;
  user-select: none;
}

.block[aria-pressed="true"] { border-color: #fff; box-shadow: 0 0 0 1px #fff }

svg { position: absolute; inset: 0; width: 100%; height: 100%; fill: currentColor; opacity: 0.3; pointer-events: none }

.words {
  position: absolute;
  inset: 50% 1px auto;
  height: 1lh;
  overflow: hidden;
  color: #fff;
  font-size: 0.78rem;
  line-height: 1.3;
  text-align: center;
  translate: 0 -50%;
  pointer-events: none;
}

.handle { position: absolute; inset: 0 0 0 auto; width: min(9px, 35%); cursor: ew-resize }
.block:is(:hover, [aria-pressed="true"]) .handle { border-right: 3px solid #fff }
