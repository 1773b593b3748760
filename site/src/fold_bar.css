.fold-bar { display: flex; flex-wrap: wrap; align-items: center; justify-content: center; gap: 0.4rem 0.75rem }
.folds-left { color: var(--gold); font-weight: 600; white-space: nowrap }

/* After a win the count shares a row with the caption's buttons, or a phone would have to scroll. */
.fold-bar:not(:has(button)) { order: 1 }

/* The button stays the same size whichever table it names. */
button { width: 9rem; min-height: 2.75rem; white-space: nowrap }
