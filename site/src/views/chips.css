.chips { display: flex; flex-wrap: wrap; align-items: center; gap: 0.25rem; }
.picture { --tint: var(--picture); }
.sound { --tint: var(--sound); }

.format {
  display: inline-flex;
  align-items: center;
  gap: 0.25rem;
  width: auto;
  padding: 0 0.35rem;
  border: 1px solid transparent;
  border-radius: 5px;
  font-size: 0.72rem;
  white-space: nowrap;
}

button.format { min-height: 1.8rem; padding-inline: 0.5rem; font-size: 0.8rem; }
.link { margin-inline-start: 0.3rem; font-size: 0.8rem; }
.yes { background: color-mix(in srgb, var(--tint) 16%, transparent); color: var(--tint); }
.no { border-color: var(--border); color: var(--muted-foreground); text-decoration: line-through; }
.unknown { border: 1px dashed color-mix(in srgb, var(--doubt) 60%, transparent); color: var(--doubt); }
.skill { --tint: var(--good); white-space: normal; text-align: start; }
span.skill { text-decoration: none; }
