.pin[aria-pressed="true"] { background: var(--primary); color: var(--primary-foreground); }
.spares { font-size: 0.85rem; }
.tiles { --tile-width: 17rem; }
.settings { display: grid; align-content: start; gap: 0.4rem; overflow-wrap: anywhere; }

.settings p {
  display: flex;
  align-items: baseline;
  justify-content: space-between;
  gap: 0.75rem;
  font-size: 0.85rem;
}

.settings b { flex: none; max-width: 70%; text-align: end; }

/* This looks like the display on a receiver's front. */
.display {
  padding: 0.1rem 0.5rem;
  border-radius: 4px;
  background: light-dark(#fff, #08090c);
  color: var(--primary-text);
  font-family: ui-monospace, monospace;
}

@media print {
  .pin[aria-pressed="false"] { visibility: hidden; }
}
