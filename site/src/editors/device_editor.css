.ability, .port { display: grid; grid-template-columns: minmax(0, 1fr); gap: 0.5rem; outline: none; }
.port { padding: 0.6rem 0.75rem; }
header { display: flex; align-items: center; gap: 0.5rem; }
header input { flex: 0 1 12rem; min-width: 0; }
header span { flex: 1; font-size: 0.85rem; }
