.fold-bar { display: flex; flex-wrap: wrap; align-items: center; justify-content: center; gap: 0.4rem 0.75rem }
.folds-left { color: var(--gold); font-weight: 600; white-space: nowrap }

/* The button stays the same size whichever table it names. */
button { width: 9rem; min-height: 2.75rem; white-space: nowrap }

/* In a narrow caption the count stands where Next lunch will, and the buttons share the rest. */
@container caption (width < 38rem) {
  .fold-bar:has(button) {
    position: relative;
    flex-basis: 100%;
    justify-content: start;
    column-gap: 0.4rem;
    padding-right: var(--next-place);
  }

  .folds-left:has(+ button) { position: absolute; right: 0; width: var(--next-width); text-align: center }
  button { flex: auto; width: 5.25rem; max-width: 12rem; padding: 0 0.25rem; line-height: 1.1; white-space: normal }
  .fold-bar:has(button + button) :global(svg) { display: none }
}
