#alikes { outline-offset: 4px }

.heard { font: italic 1.35rem/1.35 var(--font-heading) }

.spellings { display: grid; gap: 0.25rem }
details { margin-inline-start: 5.5rem; padding: 0; border: 0 }
summary { width: fit-content; min-height: 0; padding: 0; font-weight: normal }

@media (max-width: 32rem) {
  details { margin: 0 }
}
