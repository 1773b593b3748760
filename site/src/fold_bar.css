.fold-bar { display: flex; align-items: center; gap: 0.75rem }
.folds-left { color: var(--gold); font-weight: 600; white-space: nowrap }

/* The button stays the same size whichever table it names. */
button { width: 9rem; min-height: 2.75rem; white-space: nowrap }
