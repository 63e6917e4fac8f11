.field-sheet { color: var(--foreground) }
.field-sheet > :global(* + *) { margin-top: 1rem }

header {
  display: flex;
  flex-wrap: wrap;
  align-items: baseline;
  justify-content: space-between;
  gap: 0 1rem;
  padding-bottom: 0.5rem;
  border-bottom: 2px solid;
  overflow-wrap: anywhere;
}

h2 { font-family: var(--font-heading); font-size: 1.625rem }
h3 { margin-bottom: 0.375rem; font-size: 1.0625rem; break-after: avoid }
h4 { margin: 0.5rem 0 0.25rem; font-size: 0.9375rem; break-after: avoid }
#old-trees :global(.with-mark) { overflow-wrap: anywhere }
label { display: flex; gap: 0.5rem; align-items: center }
label :global(input) { width: 4rem; margin: 0 }

/* A border shows on paper, where a background may not. */
.draft { padding: 0.375rem 0.75rem; border: 2px dashed var(--removal); font-weight: 600 }

.field-sheet > footer { display: flex; gap: 1.5rem; margin-top: 4rem }
footer span { flex: 1; border-top: 1px solid; color: var(--muted-foreground); font-size: 0.8125rem }

@media screen {
  .sheets { padding: 0 0.5rem }

  .tag-bar {
    display: flex;
    align-items: center;
    justify-content: space-between;
    gap: 1rem;
    max-width: 52rem;
    margin: 1.5rem auto 0;
  }

  .tag-bar button { flex: none }

  .field-sheet {
    max-width: 52rem;
    margin: 1.5rem auto;
    padding: clamp(0.75rem, 4vw, 3rem);
    background: white;
    box-shadow: 0 1px 8px #0002;
  }
}

@media print {
  .field-sheet + .field-sheet { break-before: page }
  label, .tag-bar { display: none }
}
