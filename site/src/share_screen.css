.topics { display: grid; grid-template-columns: repeat(auto-fit, minmax(8.5rem, 1fr)); gap: 0.5rem }
.topics button { min-height: 3rem; background: color-mix(in srgb, var(--topic) 10%, var(--card)); color: var(--topic); font-weight: 600 }
.topics button[aria-pressed=true] { border-color: var(--topic); background: var(--topic); color: var(--card) }
.draw { justify-self: stretch; min-height: 3.5rem; border: 2px dashed var(--border); background: none }
textarea { min-height: 8rem; font-size: 1.15rem }

@media (min-width: 40rem) {
  .topics { grid-template-columns: repeat(3, 1fr) }
}
