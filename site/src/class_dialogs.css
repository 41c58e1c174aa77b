.slip { display: block; padding: 1rem; border: 2px dashed var(--border); border-radius: var(--radius); background: var(--paper) }
.slip dd { margin: 0; font: 600 1.35rem ui-monospace, monospace; color: var(--foreground); overflow-wrap: anywhere }
.slip dd + dt { margin-top: 0.75rem }
