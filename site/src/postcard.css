.postcard {
  position: relative;
  display: flex;
  flex-direction: column;
  gap: 0.75rem;
  padding: 1.1rem;
  border-top: 6px solid var(--topic);
}

.postcard > header { display: flex; align-items: start; justify-content: space-between; gap: 0.5rem }
.postcard > footer { display: flex; flex-wrap: wrap; align-items: center; gap: 0.5rem; margin-top: auto }
.postcard > footer:empty { display: none }
.postcard:not(.brief) .words { font-size: 1.2rem }
.brief .words { display: -webkit-box; -webkit-box-orient: vertical; -webkit-line-clamp: 4; overflow: hidden }

.stamp {
  display: grid;
  flex: none;
  place-items: center;
  width: 2.6rem;
  height: 3rem;
  border: 3px dotted var(--card);
  background: var(--topic);
  color: var(--card);
  font-size: 1.3rem;
  rotate: 5deg;
}

.byline { display: flex; align-items: center; gap: 0.6rem; min-width: 0; overflow-wrap: anywhere }
.byline small { display: block; line-height: 1.3 }
.byline .badge { margin-inline-start: 0.4rem }
