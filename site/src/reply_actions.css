button { color: var(--muted-foreground) }
