.toolbox {
  grid-area: tools;
  display: flex;
  flex-direction: column;
  gap: 0.5rem;
  padding: 0.75rem;
  overflow-y: auto;
  border-inline-end: 1px solid var(--border);
  background: var(--card);
}

h2 {
  margin: 0.25rem 0.5rem 0;
  color: var(--muted-foreground);
  font-size: 0.75rem;
  letter-spacing: 0.06em;
  text-transform: uppercase;
}

.tool {
  display: flex;
  align-items: center;
  gap: 0.5rem;
  padding: 0.375rem 0.5rem;
  border-radius: var(--radius);
  font-weight: 500;
  line-height: 1.25;
}

.tool:hover { background: var(--paper) }

.tool[aria-pressed="true"] {
  background: light-dark(#e4f0df, #233a28);
  box-shadow: inset 0 0 0 1.5px var(--primary);
}

.modes { display: grid; grid-template-columns: repeat(3, 1fr); gap: 2px }
.modes .tool { flex-direction: column; gap: 0.25rem; padding: 0.5rem 0; font-size: 0.8125rem }

.species { display: grid; gap: 2px }
.species :global(.mark) { font-size: 1.4rem }

.species small {
  display: block;
  color: var(--muted-foreground);
  font-size: 0.72rem;
  font-weight: 400;
}

.count, .old-count { margin-inline-start: auto; color: var(--muted-foreground) }

.options {
  display: grid;
  gap: 0.375rem;
  padding: 0.5rem;
  border-radius: var(--radius);
  background: var(--paper);
}

.options label { display: flex; justify-content: space-between; gap: 0.5rem; align-items: center }
.options :global(input) { width: 4rem; margin: 0 }
.options select { width: auto; margin: 0 }
.toolbox > .tool :global(svg) { width: 1.75rem; height: 1.375rem }

@media (width < 62rem) {
  .toolbox { padding: 0.5rem; border-inline-end: none; border-bottom: 1px solid var(--border) }
  h2, .species small { display: none }
  .modes .tool { flex-direction: row; justify-content: center }
  .species { grid-template-columns: repeat(5, minmax(0, 1fr)) }
  .species .tool { flex-direction: column; gap: 0.125rem; padding-inline: 0; font-size: 0.75rem }
  .toolbox > .tool { justify-content: center; font-size: 0.8125rem }
  .count, .old-count { margin: 0 }
  .options { display: flex; flex-wrap: wrap; align-items: center }
}
