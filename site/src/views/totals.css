.totals { display: flex; flex-wrap: wrap; align-items: center; gap: 0.6rem 1rem }
.saved { flex: 1 0 auto; font: 600 2.25rem/1.1 var(--font-heading) }
.verdict { padding: 0.3rem 0.9rem; border-radius: 1rem; background: var(--changed); font-weight: 600 }
.verdict.is-alike { background: var(--alike); color: var(--alike-text) }
.counts { color: var(--muted-foreground) }

/* The bar is cut into ticks, like a level meter. */
.bar {
  width: 100%;
  height: 1.1rem;
  background: var(--border);
  mask: repeating-linear-gradient(to right, #000 0 4px, transparent 4px 7px);
}

.bar div { height: 100%; background: var(--primary) }

@media (prefers-reduced-motion: no-preference) {
  .bar div { transition: width 0.3s }
}
