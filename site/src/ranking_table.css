.heard { display: inline-flex; align-items: center; gap: 0.5rem }
.heard .number { min-width: 1.25rem; font-weight: 700 }
.rank { min-width: 1.25rem }
.track { width: clamp(2rem, 22vw - 8.5rem, 9rem); border-radius: 1rem; background: var(--muted) }
.bar { display: block; height: 0.6rem; border-radius: 1rem; background: var(--heard) }
a { color: inherit; font-weight: 600; text-decoration: none }
a:hover { text-decoration: underline }

/* On a tablet, this leaves room for the last column. */
@media (40rem <= width < 60rem) {
  .row { flex-wrap: wrap; max-width: 9rem }
}

@media (48rem <= width < 60rem) {
  .ranking :global(th), .ranking :global(td) { padding-inline: 0.3rem }
  .ranking :global(tr > :nth-child(5)) { padding-inline-start: 1.25rem }
}
