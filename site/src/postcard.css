.postcard {
  position: relative;
  display: flex;
  flex-direction: column;
  gap: 0.85rem;
  padding: 0 1.1rem 1rem;
  overflow: hidden;
}

.postcard > * { margin-block: 0 }

.postcard > header {
  display: flex;
  flex-wrap: nowrap;
  align-items: center;
  justify-content: space-between;
  gap: 0.5rem;
  margin-inline: -1.1rem;
  padding: 0.7rem 1.1rem;
  background: color-mix(in srgb, var(--topic) 13%, var(--card));
}

.postcard > footer { display: flex; flex-wrap: wrap; align-items: center; gap: 0.5rem; margin-top: auto }
.postcard > footer > small { margin-inline-end: auto }
.postcard:not(.brief) .words { font-size: 1.2rem }
.brief .words { display: -webkit-box; -webkit-box-orient: vertical; -webkit-line-clamp: 4; overflow: hidden }

.stamp {
  display: grid;
  flex: none;
  place-items: center;
  width: 2.6rem;
  height: 3rem;
  border: 3px dotted var(--card);
  background: var(--topic);
  color: var(--card);
  font-size: 1.3rem;
  rotate: 5deg;
}

.byline { display: flex; align-items: center; gap: 0.6rem; min-width: 0; overflow-wrap: anywhere }
.byline small { display: block; line-height: 1.3 }
.byline .badge { margin-inline-start: 0.4rem }
