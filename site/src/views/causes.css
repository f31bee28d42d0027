.causes { display: grid; gap: 0.3rem; padding-top: 0.7rem; border-top: 1px solid var(--border) }
h4 { margin: 0; color: var(--muted-foreground); font: 600 0.85rem var(--font-sans) }
