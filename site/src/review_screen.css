.reported { --gap: 0.75rem; padding: 1rem; border-radius: calc(var(--radius) * 1.5); background: var(--sky) }
.reported h2 { display: flex; align-items: center; gap: 0.5rem; margin: 0; font-size: 1.05rem }
