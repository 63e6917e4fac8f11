.inspector {
  display: grid;
  gap: 0.5rem;
  justify-items: start;
  padding: 0.625rem 1rem 1rem;
  border-top: 2px solid var(--primary);
  background: var(--paper);
}

header { display: flex; align-items: center; width: 100%; margin-bottom: -0.5rem }
h3 { flex: 1; font-size: 1.0625rem; overflow-wrap: anywhere }
.fields { grid-template-columns: 6.5rem 5.75rem minmax(0, 1fr) }
.harvest { display: flex; gap: 0.5rem; align-items: center }
.harvest :global(input) { width: 6rem; margin: 0 }

svg { width: 100%; max-width: 22rem }
text { fill: var(--muted-foreground); font-size: 11px }
rect { fill: #45913d40; shape-rendering: crispEdges }
.level { stroke: var(--border) }

@media (width < 62rem) {
  .inspector { order: -1 }
}
