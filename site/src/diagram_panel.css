header { display: flex; flex-wrap: wrap; align-items: center; justify-content: space-between; gap: 0.5rem; margin: 0 }
.beside { display: grid; grid-template-columns: minmax(0, 1fr); align-items: start; gap: 1rem }
aside { --gap: 0.75rem; padding: 1rem; border-radius: var(--radius); background: var(--paper) }
dl { display: block }
dt { font-weight: 700 }
dd { margin: 0 0 0.75rem }
.incoming { color: var(--heard) }
.outgoing { color: var(--primary-text) }

@media (min-width: 56rem) {
  .beside { grid-template-columns: minmax(0, 1fr) 17rem }
}
