.counts { display: flex; flex-wrap: wrap; align-items: center; gap: 8px; margin-left: auto }
button.warnings { background: #f0b34e22; color: #f5c87c }
button:is(.flags, .collisions) { background: #ff6b6122; color: #ff9d96 }
