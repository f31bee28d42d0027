.reader { --gap: 0.5rem }
.inspector { min-height: 2.25rem }
#piece { flex: auto; font-weight: 600; overflow-wrap: anywhere }

#reading[role="listbox"] {
  max-height: max(20rem, 100dvh - 26rem);
  overflow-y: auto;
  border: 1px solid var(--border);
  border-radius: var(--radius);
  background: var(--card);
}

.line {
  position: relative;
  display: grid;
  grid-template-columns: 2rem minmax(0, 1fr) auto;
  align-items: center;
  gap: 0 0.6rem;
  min-height: 2rem;
  padding: 0.35rem 0.75rem 0.35rem 0.25rem;
  border-bottom: 1px solid var(--border);
}

.line[aria-selected="true"] { background: var(--muted); box-shadow: inset 4px 0 var(--primary) }
.line-number { color: var(--muted-foreground); font: 0.8rem var(--font-code); text-align: end }

.twin {
  padding: 0.1rem 0.6rem;
  border-radius: 1rem;
  background: var(--alike);
  color: var(--alike-text);
  font-size: 0.8rem;
  font-weight: 600;
}

@media (max-width: 40rem) {
  .twin { grid-column: 2; justify-self: start; margin-top: 0.25rem }
}

/* A high-contrast theme drops the background and the shadow that mark the current line. */
@media (forced-colors: active) {
  .line[aria-selected="true"] { outline: 2px solid Highlight; outline-offset: -2px }
}
