.help { width: min(54rem, 100vw - 1.5rem); max-width: none }
.columns { --gap: 2.5rem }
.stack { --gap: 0.4rem; align-content: start }
h3 { margin-top: 0.6rem }
