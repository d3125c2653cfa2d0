.page {
  max-width: 96rem;
  margin-inline: auto;
  padding: 0 clamp(0.75rem, 2vw, 1.5rem) 4rem;
}

header {
  display: flex;
  flex-wrap: wrap;
  align-items: center;
  gap: 0.5rem 1.5rem;
  margin-bottom: 1.25rem;
  padding-block: 0.7rem;
  border-bottom: 1px solid var(--border);
}

h1 {
  display: flex;
  align-items: center;
  gap: 0.5rem;
  font-size: 1.15rem;
}

h1 :global(svg) { color: var(--primary-text); font-size: 1.5rem; }

.screens { margin: 0; border: 0; box-shadow: none; }
.screen { margin: 0; padding: 0; }

.score {
  display: flex;
  align-items: center;
  gap: 0.6rem;
  margin-inline-start: auto;
  font-weight: 600;
}

.lamps { display: flex; flex-wrap: wrap; gap: 3px; max-width: 14rem; }
.lamps i { width: 6px; height: 8px; margin-top: 8px; border-radius: 2px; background: var(--bad); }
.lamps .lit { height: 16px; margin-top: 0; background: var(--good); }

.hookup {
  display: grid;
  grid-template-columns: 23rem minmax(0, 1fr);
  gap: 2rem 1.5rem;
}

.sections {
  display: grid;
  grid-template-columns: minmax(0, 1fr);
  align-content: start;
  gap: 1.75rem;
}

/* Most plans come back before the delay is over, so the page doesn't flicker. */
.stale { opacity: 0.45; transition: opacity 0.15s 0.15s; }

/* It keeps its room, so that the page doesn't jump, and the drawing keeps its tab and its zoom. */
.outdated { visibility: hidden; }

@media (max-width: 60rem) {
  .hookup { grid-template-columns: minmax(0, 1fr); }
  .score { margin-inline: 0 auto; }
}

.alert, .welcome { margin-block: -0.4rem 1rem; }

@media (max-width: 30rem) {
  .lamps { display: none; }
  .score { margin-inline: auto 0; }
}
