.authors { display: flex; gap: 0.4rem; overflow-x: auto; padding: 3px }

.authors a {
  display: flex;
  flex: none;
  align-items: center;
  gap: 0.4rem;
  min-height: 2.5rem;
  padding-inline: 0.25rem 0.8rem;
  border: 1px solid var(--border);
  border-radius: 2rem;
  background: var(--card);
  color: inherit;
  text-decoration: none;
}

.authors .everyone { padding-inline: 0.9rem }
.authors a[aria-current] { border-color: var(--foreground); background: var(--foreground); color: var(--background) }

@media (min-width: 48rem) {
  .authors { flex-wrap: wrap }
}
