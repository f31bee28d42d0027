.preview {
  display: grid;
  align-content: start;
  min-height: 7.5rem;
  padding: 0.75rem 1rem;
  border-radius: var(--radius);
  background: var(--muted);
  overflow-wrap: anywhere;
}

.preview p:first-child:not(:only-of-type) { font-weight: 600 }
.caution { color: var(--alike-text); font-weight: 600 }

/* At the bottom, a warning could be out of sight behind the buttons. */
#slip-preview:has(.caution) { order: -1 }
