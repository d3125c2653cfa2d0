.layers { display: grid; grid-template-columns: minmax(0, 1fr); align-items: start; }
.layers > * { grid-area: 1 / 1; }
.outdated { visibility: hidden; }
.tiles { --tile-width: 17rem; }
.suggestion { display: grid; align-content: start; gap: 0.35rem; font-size: 0.85rem; }
.suggestion:first-child { border-color: var(--primary); }
header { display: flex; align-items: center; justify-content: space-between; gap: 0.5rem; }
.gain { color: var(--good); }
.loss { color: var(--bad); }
.doubt { color: var(--doubt); }
