section { --gap: 0.5rem; --code-min-height: 8rem; --code-max-height: 19rem }
