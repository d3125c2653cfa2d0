@import "stet/look";

@palette { color: #f5b041; gray: cool }

:root {
  --radius: 10px;
  --picture: light-dark(#0669a8, #5cc8ff);
  --sound: light-dark(#8a3fc4, #d9a3ff);
  --good: light-dark(#14743c, #63d894);
  --doubt: light-dark(#8a5a00, #f5c35b);
  --bad: light-dark(#b82a2a, #ff8a80);
  --panel: light-dark(#f6f7f9, #171a21);
}

h1, h2, h3, p { margin: 0; }
h2 { font-size: 1.1rem; }
h3 { font-size: 1rem; }

.panel {
  padding: 0.9rem 1rem;
  border: 1px solid var(--border);
  border-radius: var(--radius);
  background: var(--panel);
  break-inside: avoid;
}

.tiles {
  display: grid;
  grid-template-columns: repeat(auto-fill, minmax(min(var(--tile-width, 15rem), 100%), 1fr));
  gap: 0.75rem;
}

.tiles, .bare {
  margin: 0;
  padding: 0;
  list-style: none;
}

.tiles > li, .bare > li { margin: 0; }

@media print {
  .screen-only { display: none !important; }
}
