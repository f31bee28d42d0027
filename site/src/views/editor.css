.editor { width: min(44rem, 100vw - 1.5rem); max-width: none }

.pair {
  display: grid;
  grid-template-columns: repeat(auto-fill, minmax(min(16rem, 100%), 1fr));
  align-items: start;
  gap: 0.75rem 1.25rem;
}

.field { display: grid; gap: 0.35rem }
input { font-family: var(--font-code); font-variant-ligatures: none }
select { width: 100% }
legend { font: 600 1.1rem var(--font-heading) }

/* The buttons stay in view when the dialog has to scroll. */
.editor { padding-bottom: 0; scroll-padding-bottom: 5rem }
footer { position: sticky; bottom: 0; margin-bottom: 0; padding-block: 1rem; background: var(--popover) }
