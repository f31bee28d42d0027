textarea {
  width: 100%;
  height: max(20rem, 100dvh - 24rem);
  max-height: none;
  padding: 1rem;
  background: var(--card);
  font: 0.875rem/1.6 var(--font-code);
  font-variant-ligatures: none;
}
