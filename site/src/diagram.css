.diagram { display: block; width: 100%; height: auto; overflow: visible }

.arrow { color: var(--muted-foreground); opacity: 0.5; transition: opacity 150ms }
.arrow.is-incoming { color: var(--heard); opacity: 1 }
.arrow.is-outgoing { color: var(--primary-text); opacity: 1 }
.arrow.is-faded { opacity: 0.08 }
.curve { fill: none; stroke: currentColor }
.head { fill: currentColor }

.seat { cursor: pointer; outline: none }
.seat circle { fill: color-mix(in srgb, var(--heard) 16%, var(--card)); stroke: var(--heard); stroke-width: 2 }
.seat.unheard circle { fill: var(--sky); stroke: var(--primary-text); stroke-width: 3; stroke-dasharray: 5 4 }
.seat[aria-pressed=true] circle { fill: var(--foreground); stroke: var(--foreground) }
.seat:focus-visible circle, .seat:hover circle { stroke-width: 5 }

text { fill: var(--foreground); font-size: 18px; dominant-baseline: central }
.tally { font-weight: 700; text-anchor: middle }
.seat[aria-pressed=true] .tally { fill: var(--background) }
.seat[aria-pressed=true] .name, .unheard .name { font-weight: 700 }

/* This leaves room for the zoom buttons. */
@media (width < 40rem) {
  .diagram { padding-bottom: 2.5rem }
}
