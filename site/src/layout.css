.me { display: flex; align-items: center; gap: 0.5rem; color: inherit; font-weight: 600; text-decoration: none }
.my-name { max-width: 8rem; overflow: hidden; text-overflow: ellipsis; white-space: nowrap }
.nav-link { position: relative }

.count {
  min-width: 1.3rem;
  padding-inline: 0.3rem;
  border-radius: 1rem;
  background: var(--primary);
  color: var(--primary-foreground);
  font: 700 0.8rem / 1.3rem var(--font-sans);
  text-align: center;
}

/* A tablet's bar has no room for names or icons beside a teacher's five links. */
@media (48rem <= width < 72rem) {
  .teaching :is(.app-name, .my-name) { display: none }
  .teaching .nav-link :global(svg) { display: none }
}

/* On a phone the links are at the bottom, each with its icon above its words. */
@media (width < 48rem) {
  .count { position: absolute; top: 0.1rem; inset-inline-start: calc(50% + 0.4rem) }
}

.front-gate {
  display: grid;
  grid-template-columns: minmax(0, 25rem);
  place-content: start center;
  gap: 1.5rem;
  min-height: 100dvh;
  padding: 7vh 1rem 13rem;
  background: url(/outback.svg) bottom / max(100%, 64rem) no-repeat, linear-gradient(var(--paper), var(--sky));
}

.front-gate hgroup { text-align: center }
.front-gate h1 { font-size: 2rem; color: var(--primary-text) }
