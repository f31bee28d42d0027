#alikes { outline-offset: 4px }

.finding {
  overflow: hidden;
  border: 1px solid var(--border);
  border-radius: var(--radius);
  background: var(--card);
  overflow-wrap: anywhere;
}

.top { padding: 0.7rem 1.1rem; background: var(--alike) }
h3 { margin: 0; color: var(--alike-text); font: 600 0.9rem var(--font-sans) }
h4 { margin: 0; color: var(--muted-foreground); font: 600 0.85rem var(--font-sans) }
.heard { font: italic 1.35rem/1.35 var(--font-heading) }

.body { display: grid; gap: 0.7rem; padding: 0.9rem 1.1rem }
.spellings { display: grid; gap: 0.25rem }
.written { display: grid; grid-template-columns: 5rem minmax(0, 1fr); align-items: baseline; gap: 0.5rem }
details { margin-inline-start: 5.5rem; padding: 0; border: 0 }
summary { width: fit-content; min-height: 0; padding: 0; font-weight: normal }

.causes { display: grid; gap: 0.3rem; padding-top: 0.7rem; border-top: 1px solid var(--border) }
.entry { display: flex; flex-wrap: wrap; align-items: center; gap: 0.4rem }
.entry p { flex: 1 1 16rem }

@media (max-width: 32rem) {
  .written { grid-template-columns: minmax(0, 1fr); gap: 0 }
  details { margin: 0 }
  .entry p { flex-basis: 100% }
}
