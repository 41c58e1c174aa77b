.heard { display: inline-flex; align-items: center; gap: 0.5rem }
.heard .number { min-width: 1.25rem; font-weight: 700 }
.rank { min-width: 1.25rem }
.track { width: 6.5rem; border-radius: 1rem; background: var(--muted) }
.bar { display: block; height: 0.6rem; border-radius: 1rem; background: var(--heard) }
a { color: inherit; font-weight: 600; text-decoration: none }
a:hover { text-decoration: underline }
