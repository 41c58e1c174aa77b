/* Nothing that's typed can look like this, so a quote can't be faked. */
.quote { margin: 0; padding: 0.35rem 0.75rem; border-inline-start: 3px solid var(--heard); border-radius: 4px }
.quote { background: var(--paper); color: var(--muted-foreground); font-size: 0.9rem; overflow-wrap: anywhere }
