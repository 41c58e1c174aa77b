.postcard {
  position: relative;
  display: flex;
  flex-direction: column;
  gap: 0.85rem;
  padding: 0 1.1rem 1rem;
  overflow: hidden;
}

.postcard > * { margin-block: 0 }

.postcard > header {
  display: flex;
  flex-wrap: nowrap;
  align-items: center;
  justify-content: space-between;
  gap: 0.5rem;
  margin-inline: -1.1rem;
  padding: 0.7rem 1.1rem;
  background: color-mix(in srgb, var(--topic) 13%, var(--card));
}

.postcard > footer { display: flex; flex-wrap: wrap; align-items: center; gap: 0.5rem; margin-top: auto }
.postcard > footer > small { margin-inline-end: auto }
.postcard:not(.brief) .words { font-size: 1.2rem }
.brief .words { display: -webkit-box; -webkit-box-orient: vertical; -webkit-line-clamp: 2; overflow: hidden }

/* With no picture, the words are larger, on ruled lines that fill the card. */
.brief > header + .message {
  flex: 1;
  margin-top: -0.3rem;
  background: repeating-linear-gradient(transparent 0 calc(2rem - 1px), var(--border) 0 2rem);
  font-size: 1.2rem;
  line-height: 2rem;
}

.brief > header + .message .words { -webkit-line-clamp: 6 }

.stamp {
  display: grid;
  flex: none;
  place-items: center;
  width: 2.6rem;
  height: 3rem;
  border: 3px dotted var(--card);
  background: var(--topic);
  color: var(--card);
  font-size: 1.3rem;
  rotate: 5deg;
}

.byline { display: flex; align-items: center; gap: 0.6rem; min-width: 0; overflow-wrap: anywhere }
.byline small { display: block; line-height: 1.3 }
.byline .badge { margin-inline-start: 0.4rem }
.byline :global(.avatar) { box-shadow: 0 0 0 2px var(--card) }
.postcard > :global(.picture) { margin: 0 }
