.timeline {
  display: grid;
  grid-template-columns: auto minmax(0, 1fr);
  gap: 0.125rem 0.5rem;
  align-items: center;
  font-size: 0.72rem;
}

.play { border-radius: 50%; justify-self: center }

.captions, .year {
  display: grid;
  grid-template-rows: 1.1rem 2.5rem 1.2rem;
  gap: 2px;
  align-items: center;
}

.captions { color: var(--muted-foreground); text-align: end }
.chart { display: grid; grid-auto-flow: column; grid-auto-columns: minmax(0, 1fr) }

.year {
  grid-template-columns: minmax(0, 1fr);
  min-width: 0;
  padding: 0 8%;
  font-size: inherit;
  text-align: center;
}

.cuts { color: light-dark(var(--removal), #ff9d94); font-weight: 700; white-space: nowrap }

.bar {
  display: flex;
  flex-direction: column-reverse;
  height: 100%;
  overflow: hidden;
  border-radius: 3px;
  background: var(--muted);
}

.share { background: var(--tint) }
.year:not([aria-pressed="true"]) .in_range { background: light-dark(#cdb59d, #56402f) }
.numeral { border-radius: 1rem; white-space: nowrap }

[aria-pressed="true"] .numeral {
  background: var(--primary);
  color: var(--primary-foreground);
  font-weight: 700;
}

/* The thumb stops under the middle of each of the twenty bars. */
input { width: calc(95% + 16px); justify-self: center }

@media (width < 40rem) {
  .timeline { column-gap: 0.25rem; font-size: 0.6rem }
}
