#slips { outline-offset: 4px }
#slips-total { font-weight: 600 }

.slip { display: grid; gap: 0.25rem }
.words { font: italic 1.1rem/1.35 var(--font-heading) }
input { width: 5.5rem; min-height: 0; padding-block: 0.2rem }
