.repairs { width: min(42rem, 100vw - 1.5rem); max-width: none }

.repair {
  display: flex;
  align-items: center;
  justify-content: space-between;
  gap: 1rem;
  width: 100%;
  padding: 0.75rem 1rem;
  border: 1px solid var(--input);
  border-radius: var(--radius);
  text-align: start;
}

.repair:hover, .repair:focus-visible { background: var(--changed) }
.cost { flex: none; color: var(--primary-text); font-weight: 600 }
.hint { display: block }

@media (max-width: 32rem) {
  .repair { flex-direction: column; align-items: start; gap: 0.25rem }
}
