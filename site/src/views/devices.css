.tiles { --tile-width: 24rem; }
.gear { display: grid; align-content: start; gap: 0.4rem; overflow-wrap: anywhere; }
header { display: flex; align-items: center; gap: 0.5rem; color: var(--primary-text); }
h3 { flex: 1; color: var(--foreground); }
h4 { margin: 0; font-size: 0.7rem; letter-spacing: 0.06em; text-transform: uppercase; }
hr { margin: 0.2rem 0; }
p { display: grid; grid-template-columns: 6.75rem 1fr; align-items: baseline; font-size: 0.8rem; }
