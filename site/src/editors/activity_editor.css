.wanted-at { display: grid; grid-template-columns: 8rem 1fr; align-items: end; gap: 1rem; }
.row { min-height: 2.25rem; --gap: 0.4rem 1rem; }
