.rail { display: flex; align-items: center; height: 2.75rem }
.rail-end { display: flex; align-items: center; gap: 0.3rem; padding: 0 0.4rem; color: var(--gold); font-weight: 600 }

ol, .slack {
  display: flex;
  gap: 0.3rem;
  height: 2rem;
  min-width: 0;
  margin: 0;
  padding: 0 0 0 0.3rem;
  list-style: none;
  background: linear-gradient(var(--gold), var(--gold)) center / 100% 2px no-repeat;
}

.slack { flex: 1; overflow: hidden }
.canceling { display: flex }
.canceling .name { text-decoration: line-through }

/* If they run out of room, the tags nearest the door slide under each other. */
li { display: flex; min-width: 0; margin: 0 }
li:nth-last-child(-n + 2) { flex: none }

.tag {
  flex: none;
  display: inline-flex;
  align-items: center;
  gap: 0.3rem;
  height: 2rem;
  padding: 0 0.55rem;
  border-radius: 1rem;
  background: var(--cloth);
  color: #fff;
  font-weight: 700;
}

/* A crowded rail keeps only the names nearest the cart, which are the next to be undone. */
li:nth-last-child(n + 8) .name { display: none }

@media (max-width: 1200px) {
  li:nth-last-child(n + 4) .name { display: none }
}

@media (max-width: 700px) {
  li:nth-last-child(n + 2) .name, .rail-end span { display: none }
}
