.years { color: var(--muted-foreground) }
.years select { width: auto }
