.pad { --gap: 0.6rem }
.paper { cursor: crosshair; touch-action: none; user-select: none }
.crayons { display: flex; flex-wrap: wrap; gap: 0.3rem }
.crayons button { width: 1.9rem; min-width: 0; height: 1.9rem; min-height: 0; padding: 0; border: 1px solid var(--input); border-radius: 50% }
.crayons button[aria-pressed=true] { box-shadow: 0 0 0 2px var(--card), 0 0 0 4px var(--foreground) }
