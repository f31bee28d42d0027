#alikes { outline-offset: 4px }

h4 { margin: 0; color: var(--muted-foreground); font: 600 0.85rem var(--font-sans) }
.heard { font: italic 1.35rem/1.35 var(--font-heading) }

.spellings { display: grid; gap: 0.25rem }
details { margin-inline-start: 5.5rem; padding: 0; border: 0 }
summary { width: fit-content; min-height: 0; padding: 0; font-weight: normal }

.causes { display: grid; gap: 0.3rem; padding-top: 0.7rem; border-top: 1px solid var(--border) }

@media (max-width: 32rem) {
  details { margin: 0 }
}
