.mention { display: grid; flex: 1; grid-template-columns: 1.5rem 1fr auto auto; gap: .25rem; align-items: center; overflow-wrap: anywhere }
span:has(> del) { color: var(--muted-foreground) }
del { text-decoration: line-through 2px var(--destructive) }
.sheet-fields { min-width: 0; margin: 0; padding: 0; border: 0 }
