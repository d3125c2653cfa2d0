.activity {
  display: grid;
  flex: 1;
  gap: 0.3rem;
  min-width: 0;
  padding-block: 0.3rem;
  overflow-wrap: anywhere;
}

header {
  display: flex;
  align-items: center;
  gap: 0.5rem;
}

header small { flex: 1; }
ul { display: grid; gap: 0.3rem; }
