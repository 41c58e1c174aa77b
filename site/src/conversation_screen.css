.summary { position: relative; display: grid; grid-template-columns: minmax(0, 1fr) auto; gap: 0.5rem 1rem; padding: 0.9rem 1.1rem }
.summary .words { grid-row: 2; margin-block: 0 }
.summary .opens-card { grid-area: 1 / 2 / 3 }
