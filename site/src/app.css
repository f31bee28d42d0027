.page { max-width: 96rem; margin-inline: auto; padding: 1.25rem clamp(1rem, 3vw, 2.5rem) 4rem }

.masthead { --gap: 0.75rem; padding-bottom: 1.25rem; border-bottom: 1px solid var(--border) }
.masthead h1 { font-size: 1.7rem; line-height: 1.2 }

.logo {
  display: grid;
  place-items: center;
  width: 3rem;
  height: 3rem;
  border-radius: 50% 50% 50% 0.3rem;
  background: var(--primary);
  color: var(--primary-foreground);
  font: bold 1.05rem var(--font-code);
}

main {
  display: grid;
  grid-template-columns: minmax(0, 5fr) minmax(0, 7fr);
  gap: 2rem 3rem;
  align-items: start;
  padding-top: 1.5rem;
}

.side { display: grid; grid-template-columns: minmax(0, 1fr); gap: 1.75rem }

@media (max-width: 60rem) {
  main { grid-template-columns: minmax(0, 1fr) }
}

@media (max-width: 32rem) {
  .logo { display: none }
}
