.replay { display: grid; gap: 0.5rem }

/* On a small screen this goes above the receipt. Its play button takes the focus, which would
   scroll the masthead away if it were any lower. */
.replay.compact { order: -1; gap: 0; margin-top: -0.5rem }

header, .transport { display: flex; align-items: center; gap: 0.6rem }
h2 { flex: 1; margin: 0; font: italic 1.1rem var(--font-heading); color: var(--gold) }
input { flex: 1; min-width: 0 }

ol {
  display: grid;
  /* There are two columns, or one beside the room on a small phone. */
  grid-template-columns: repeat(auto-fill, minmax(max(8.5rem, 40%), 1fr));
  max-height: 13rem;
  margin: 0;
  padding: 0;
  list-style: none;
  overflow: hidden auto;
}

li { margin: 0; opacity: 0.6 }
li.done { opacity: 1 }

/* This also puts each of a fold's pairs on a row of its own. */
li.folded-away { grid-column: 1 / -1 }
li.folded-away button { flex-wrap: wrap }

li button { display: flex; align-items: center; justify-content: start; gap: 0.35rem; width: 100%; padding: 0.25rem; border-radius: 1.25rem }
li button:hover { background: #ffffff18 }
small { padding-right: 0.3rem; color: inherit; font-variant-numeric: tabular-nums }
