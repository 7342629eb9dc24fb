.transport { display: flex; flex-wrap: wrap; align-items: center; gap: 8px; padding: 10px 12px }
.play { width: 6rem }
.clock { font-size: 1.3rem; font-weight: 600; font-variant-numeric: tabular-nums }
.cue-light { font-variant-numeric: tabular-nums }
.flags { margin-left: auto }
button.flags { background: #ff6b6122; color: #ff9d96 }
