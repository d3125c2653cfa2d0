li {
  display: grid;
  grid-template-columns: auto 1fr auto;
  align-items: center;
  gap: 0.3rem 0.5rem;
  font-size: 0.9rem;
}

.medium { display: flex; }
.picture { color: var(--picture); }
.sound { color: var(--sound); }

.outcome, .today, .mark {
  display: flex;
  align-items: center;
  gap: 0.2rem;
  font-weight: 600;
  white-space: nowrap;
}

.today { grid-column: 2 / -1; justify-content: end; gap: 0.4rem; font-size: 0.8rem; }

.good { color: var(--good); }
.doubt { color: var(--doubt); }
.bad { color: var(--bad); }

.bottleneck {
  display: grid;
  grid-column: 1 / -1;
  gap: 0.25rem;
  padding: 0.5rem 0.7rem;
  border-radius: 6px;
  background: color-mix(in srgb, var(--bad) 10%, transparent);
  font-size: 0.85rem;
}

.bottleneck strong {
  color: var(--bad);
  font-size: 0.7rem;
  letter-spacing: 0.06em;
  text-transform: uppercase;
}

.question {
  display: flex;
  flex-wrap: wrap;
  align-items: center;
  gap: 0.4rem;
}
