.timeline { container-type: inline-size; padding-bottom: 6px }
.lanes { --heading: 290px; position: relative; margin-right: 14px }

.lane { display: grid; grid-template-columns: var(--heading) 1fr; min-height: 42px; border-top: 1px solid var(--line) }
.disk, .ring { color: var(--ink) }

.heading { display: flex; align-items: center; gap: 2px; min-width: 0; padding: 0 6px 0 12px }
.name { display: block; flex: 0 1 auto; min-width: 0; overflow: hidden; color: inherit; font-weight: 600; text-overflow: ellipsis; white-space: nowrap }
button.name:is(:hover, [aria-pressed="true"]) { text-decoration: underline; text-underline-offset: 4px }

.reading {
  margin: 0 auto 0 6px;
  color: var(--muted-foreground);
  font-size: 0.8rem;
  font-variant-numeric: tabular-nums;
  white-space: nowrap;
}

.add { flex: none; gap: 2px; padding-inline: 4px 6px; color: var(--foreground) }
.track { position: relative; overflow: clip; background: #ffffff05 }

.ruler { min-height: 28px }
.ruler .track { overflow: visible; background: #ffffff0d }
.ruler span { position: absolute; bottom: 0; padding: 0 0 3px 5px; border-left: 1px solid #555; color: var(--muted-foreground); font-size: 0.72rem }

/* The slider is wider than the track by its thumb, so that the thumb's middle is over the time. */
.ruler input { position: absolute; inset: 0 -6px; width: calc(100% + 12px); max-width: none; height: 100%; margin: 0; background: none; appearance: none; cursor: ew-resize }
.ruler input::-webkit-slider-thumb { width: 12px; height: 20px; border: 0; border-radius: 3px 3px 8px 8px; background: #fff; appearance: none }
.ruler input::-moz-range-thumb { width: 12px; height: 20px; border: 0; border-radius: 3px 3px 8px 8px; background: #fff }

.over-tracks { position: absolute; inset: 20px 0 0 var(--heading); pointer-events: none }
.playhead { position: absolute; width: 2px; height: 100%; margin-left: -1px; background: #fffc }

.step { position: absolute; bottom: 1px; width: 8px; height: 8px; border-radius: 50%; background: #fff; outline: 2px solid var(--panel); translate: -50%; pointer-events: none }
.step.flagged { width: 16px; height: 16px; background: var(--flag); color: #111; font-size: 12px; font-weight: 800; line-height: 16px; text-align: center }

/* The caps keep a brief collision wide enough to see. */
.collision-marks { position: absolute; top: 1px; width: 100%; height: 6px; pointer-events: none }
.collision-marks path { stroke: var(--flag); stroke-width: 6px; stroke-linecap: round; vector-effect: non-scaling-stroke }

.doorways { min-height: 34px; color: var(--lined-up) }
.window { position: absolute; top: 5px; min-width: 5px; height: 13px; min-height: 0; padding: 0; border-radius: 4px; background: var(--lined-up) }
.with-audience { top: 21px; height: 8px; opacity: 0.45 }

/* Where there's no room beside a track, its heading goes above it. */
@container (width < 680px) {
  .lanes { --heading: 0px; margin-inline: 12px }
  .lane { grid-template: auto 40px / minmax(0, 1fr) }
  .ruler, .doorways { grid-template-rows: auto 32px }
  .heading { padding-inline: 6px 0 }
}
