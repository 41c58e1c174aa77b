.turn {
  display: grid;
  gap: 1rem;
  padding: clamp(1rem, 3vw, 1.75rem);
  border-radius: calc(var(--radius) * 1.5);
  background: var(--sky);
}

.turn h2 { font-size: 1.6rem }
.turn hgroup p { color: var(--foreground) }

.invitation {
  place-items: start;
  padding-bottom: 7.5rem;
  background: url(/outback.svg) bottom right / max(100%, 40rem) no-repeat var(--sky);
}

.invitation hgroup { max-width: 36rem }
.invitation .button { min-height: 2.75rem; padding-inline: 1.25rem; font-size: 1.05rem }
.offers .button { width: 100%; height: auto; min-height: 2.5rem; white-space: normal }

.gday {
  position: relative;
  display: flex;
  align-items: center;
  gap: 0.75rem;
  width: fit-content;
  max-width: 100%;
  padding: 0.6rem 1.1rem 0.6rem 0.75rem;
  overflow-wrap: anywhere;
}

.gday small { display: block; line-height: 1.3 }
.gday > :global(svg) { flex: none; color: var(--heard); font-size: 1.3rem; rotate: 20deg }
