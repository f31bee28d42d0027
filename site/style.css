@import "stet/look";

@palette { color: #0f6b62; gray: warm }

:root {
  --font-size: 16px;
  --font-heading: "Iowan Old Style", Charter, Georgia, serif;
  --font-code: ui-monospace, "Cascadia Mono", Menlo, "DejaVu Sans Mono", monospace;
  --changed: light-dark(#d9f0ea, #143a36);
  --alike: light-dark(#fdf1d6, #3b2e10);
  --alike-text: light-dark(#7a4a00, #f5c96b);
}

p { margin: 0 }
h2 { font: 600 1.4rem/1.3 var(--font-heading) }
h3 { font-size: 1.1rem }

/* A ligature would draw two symbols as one, on a page that's about telling them apart. */
code { font-family: var(--font-code); font-variant-ligatures: none }

.hint { color: var(--muted-foreground); font-size: 0.875rem }

/* A toast's × sends the focus back to where it came from, so Tab could never get past it. Every
   toast here goes by itself, and the × is only for the pointer. */
.toast:not(:hover) .toast-dismiss { visibility: hidden }

/* The cards of the Sound-alikes and Slips tabs. */
.finding {
  overflow: hidden;
  border: 1px solid var(--border);
  border-radius: var(--radius);
  background: var(--card);
  overflow-wrap: anywhere;
}

.finding .top { padding: 0.7rem 1.1rem; background: var(--alike) }
.finding .top h3 { margin: 0; color: var(--alike-text); font: 600 0.9rem var(--font-sans) }
.finding .body { display: grid; gap: 0.7rem; padding: 0.9rem 1.1rem }
.written { display: grid; grid-template-columns: 5rem minmax(0, 1fr); align-items: baseline; gap: 0.5rem }
.entry { display: flex; flex-wrap: wrap; align-items: center; gap: 0.4rem }
.entry > p { flex: 1 1 16rem }

@media (max-width: 32rem) {
  .written { grid-template-columns: minmax(0, 1fr); gap: 0 }
  .entry > p { flex-basis: 100% }
}
