.editor { width: min(34rem, 100vw - 1rem); max-width: none; padding-bottom: 0; }
.roomy { width: min(46rem, 100vw - 1rem); }
form { max-width: none; }

footer {
  position: sticky;
  bottom: 0;
  display: flex;
  flex-wrap: wrap;
  justify-content: end;
  padding-block: 0.75rem 1rem;
  border-top: 1px solid var(--border);
  background: var(--popover);
}

footer p { flex-basis: 100%; }
.remove { margin-inline-end: auto; }
