header {
  display: flex;
  align-items: center;
  gap: 0.5rem;
  height: 3.5rem;
  padding: 0 1rem;
  border-bottom: 1px solid var(--border);
  background: var(--card);
}

h1 { display: flex; align-items: center; gap: 0.5rem; font-size: 1.3rem; line-height: 1.1 }
h1 img { width: 2rem; height: 2rem }
.segmented { margin-inline-start: 1.5rem }
.commands { display: flex; align-items: center; gap: 0.25rem; margin-inline-start: auto }

@media (width < 48rem) {
  header { flex-wrap: wrap; height: auto; padding: 0.5rem }
  h1 { flex: 1; font-size: 0.9rem }
  .commands { gap: 0 }
  .segmented { order: 1; width: 100%; margin: 0 }
  .segmented button { flex: 1 }
}

@media print {
  header { display: none }
}
