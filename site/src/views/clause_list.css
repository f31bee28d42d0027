section { --gap: 0.5rem }

.clause { display: flex; flex: 1; align-items: center; gap: 0.4rem; min-width: 0 }
.about { flex: 1; min-width: 0; padding-inline: 0.3rem; line-height: 1.3; overflow-wrap: anywhere }
.sentence { font-size: 0.95rem }

.target {
  flex: none;
  width: 3rem;
  padding: 0.35rem 0.15rem;
  overflow: hidden;
  border: 0;
  background: var(--changed);
  font-weight: bold;
  text-align: center;
  text-overflow: ellipsis;
  white-space: nowrap;
  word-spacing: -0.4em;
}

.is-off { color: var(--muted-foreground) }
.is-off .target { background: var(--muted) }

@media (max-width: 32rem) {
  .target { display: none }
}
