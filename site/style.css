@import "stet/look";

/* Red dirt and warm paper, with large text and round corners for young readers. */
@palette { color: #b8481c; gray: warm }

:root {
  --font-size: 17px;
  --radius: 12px;
  --spacing: 4.5px;
  --font-heading: ui-rounded, "Arial Rounded MT Bold", var(--font-sans);
  --paper: light-dark(#fdf6ec, #120e0c);
  --heard: light-dark(#1c7670, #6cc9c1);
  --sky: light-dark(#fde7c4, #33231a);
}

body { background: var(--paper) }
main.flow { max-width: 68rem }
main.flow:has(> .reading) { max-width: 48rem }
main.flow form.card { max-width: none }
.card { background: var(--card) }
h1, h2 { font-weight: 700 }

/* What children write keeps its line breaks, and a very long word can't widen the page. */
.words { white-space: pre-line; overflow-wrap: anywhere }

.signed-out { visibility: hidden }
.sign-in-again { width: 26rem; border: 0; background: none; box-shadow: none }
.sign-in-again[open] { display: grid; gap: 1rem }
.sign-in-again > .row { order: -1 }
.sign-in-again::backdrop { background: var(--paper) }

.topic-home { --topic: light-dark(#b8481c, #f0936a) }
.topic-animals { --topic: light-dark(#96650a, #e8b850) }
.topic-weather { --topic: light-dark(#23709f, #7cbde8) }
.topic-station_work { --topic: light-dark(#5c7030, #aac273) }
.topic-adventure { --topic: light-dark(#1c7670, #6cc9c1) }
.topic-made { --topic: light-dark(#93457f, #dc9acb) }

.postcards { display: grid; grid-template-columns: repeat(auto-fill, minmax(min(18rem, 100%), 1fr)); gap: 1rem }

.back { display: inline-flex; align-items: center; gap: 0.35rem; justify-self: start; text-decoration: none }
.back + h1 { margin-top: 0 }

/* A link that makes the whole of its card something to press. */
.opens-card { display: inline-flex; align-items: center; gap: 0.35rem; font-weight: 600; text-decoration: none }
.opens-card::after { content: ""; position: absolute; inset: 0 }
.card:has(.opens-card:hover) { box-shadow: 0 4px 16px #0002 }
