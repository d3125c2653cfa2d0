.panel { --gap: 0.5rem; overflow-wrap: anywhere; }
.count { font-weight: 600; }
ol { margin: 0; }
.task { display: flex; align-items: baseline; justify-content: space-between; gap: 0.75rem; }
.task button { flex: none; min-height: 2.75rem; }
.waiting { font-size: 0.85rem; }
.outdated { visibility: hidden; }

/* A button that's hidden would lose the focus. */
.task button:focus { visibility: visible; }

.caveat { color: var(--doubt); font-size: 0.85rem; }

@media screen {
  li { padding-block: 0.4rem; border-top: 1px solid var(--border); }
}
