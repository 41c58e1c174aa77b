.reply { display: grid; gap: 0.6rem; padding: 0.9rem 1.1rem; border-start-start-radius: 4px }
.reply > header { display: flex; flex-wrap: wrap; align-items: start; justify-content: space-between; gap: 0.5rem }
.reply > * { margin-block: 0 }

.reply > .about, footer { padding-top: 0.6rem; border-top: 1px dashed var(--border) }
.about { color: var(--muted-foreground); font-size: 0.9rem; overflow-wrap: anywhere }
footer .about { margin-inline-end: auto }
footer .button { height: auto; min-height: 2.5rem; white-space: normal; overflow-wrap: anywhere }
