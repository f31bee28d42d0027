.gloss { display: flex; flex-wrap: wrap; gap: 0.25rem 0.15rem; min-width: 0 }

.piece {
  display: grid;
  grid-template-rows: auto 1fr;
  justify-items: center;
  min-height: 2.6rem;
  padding: 0.1rem 0.22rem;
  border-radius: 0.3rem;
  cursor: pointer;
  line-height: 1.25;
  overflow-wrap: anywhere;
}

code { padding: 0; border: 0; background: none; color: var(--muted-foreground); font-size: 0.8rem }
.words { font: 1.05rem/1.3 var(--font-heading) }
.is-changed { background: var(--changed) }
.is-changed code { color: var(--foreground) }
.is-silent { padding-inline: 0.1rem; background: none }
.is-silent code { padding-inline: 0.15rem; border-radius: 0.25rem; outline: 1px dashed var(--input) }
.is-current { outline: 2px solid var(--primary-text) }

.source { color: var(--foreground); font-size: 0.95rem; white-space: pre-wrap }

mark {
  padding: 0;
  background: var(--alike);
  box-shadow: 0 2px var(--alike-text);
  color: var(--alike-text);
  font-weight: bold;
}
