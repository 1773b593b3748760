.rail { display: flex; align-items: center; height: 2.75rem }
.rail-end { display: flex; align-items: center; gap: 0.3rem; padding: 0 0.4rem; color: var(--gold); font-weight: 600 }

.track { container-type: inline-size; flex: 1; display: flex }

ol, .slack {
  display: flex;
  height: 2rem;
  min-width: 0;
  margin: 0;
  padding: 0;
  list-style: none;
  background: linear-gradient(var(--gold), var(--gold)) center / 100% 2px no-repeat;
}

.slack { flex: 1; overflow: hidden }
.canceling { display: flex }
.canceling .name, .going .name { text-decoration: line-through }
.going .tag { opacity: 0.55; overflow: hidden }

/* If they run out of room, the tags nearest the door slide under each other. */
li { display: flex; min-width: 0; margin: 0 }
li:nth-last-child(-n + 2) { flex: none }

.tag {
  flex: none;
  display: inline-flex;
  align-items: center;
  gap: 0.3rem;
  height: 2rem;
  padding: 0 0.55rem;
  border-radius: 1rem;
  background: var(--cloth);
  color: #fff;
  font-weight: 700;
}

/* A tag has its full width if the later ones can have theirs, with the earlier ones all short.
   Multiplying what's spare makes it jump from one width to the other. */
.track .tag {
  --short: clamp(1.9rem, 10cqw, 2.5rem);
  --spare: calc(100cqw - var(--earlier-tags) * var(--short) - var(--full-from-here));
  container: tag / inline-size;
  justify-content: center;
  gap: 0;
  width: calc((clamp(var(--short), var(--spare) * 100000, var(--full)) - 2px) * var(--size, 1));
  margin: 0 1px;
  padding: 0;
  border-radius: min(1rem, 3cqw);
}

@container tag (width > 3rem) {
  .name { margin-left: 0.25rem }
}

/* Three names always fit. Saying so lets most tests read the list without a real browser. */
@container tag (width <= 3rem) {
  .over-three .rest { display: none }
}

@media (max-width: 700px), (max-height: 500px) {
  .rail-end { padding: 0 0.15rem }
  .rail-end span { display: none }
}
