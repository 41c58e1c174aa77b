.me { display: flex; align-items: center; gap: 0.5rem; color: inherit; font-weight: 600; text-decoration: none }

.front-gate {
  display: grid;
  grid-template-columns: minmax(0, 25rem);
  place-content: start center;
  gap: 1.5rem;
  min-height: 100dvh;
  padding: 7vh 1rem 13rem;
  background: url(/outback.svg) bottom / max(100%, 64rem) no-repeat, linear-gradient(var(--paper), var(--sky));
}

.front-gate hgroup { text-align: center }
.front-gate h1 { font-size: 2rem; color: var(--primary-text) }
