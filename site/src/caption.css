/* The caption goes by its own width, which it can only ask of a box round it. */
.caption-frame { container: caption / inline-size; grid-area: caption; align-self: start }

/* A wide caption is one row: the banquet's bar, the words, Watch the replay and Next lunch.

   Next lunch throws the replay away. So at any width it has the right end, where no other button
   ever goes, and neither a late tap nor a scroll can bring the two together. It has a wider gap
   too, since a browser gives a tap that only just misses to the nearest button. */
.caption, .banquet-bar {
  --gap-across: 0.75rem;
  --next-gap: 1.125rem;
  display: flex;
  flex-wrap: wrap;
  align-items: center;
  justify-content: center;
  gap: 0.4rem var(--gap-across);
}

.caption { min-height: 3.5rem; padding-top: 0.4rem }
.next { margin-left: calc(var(--next-gap) - var(--gap-across)) }

/* The words take up what's spare, which keeps the buttons still while they change. */
.words { flex: 1 1 11rem; margin: 0; max-width: none; text-align: start; font: 1.2rem / 1.25 var(--font-heading) }
.words:only-child { flex: initial; text-align: center }
.compact .words { font-size: 1.05rem }

/* After a banquet the words fill the row where Serve now was, so a late tap presses nothing. */
.compact.banquet.offers-replay .words { min-height: 2.75rem; align-content: center }

.folds-left { color: var(--gold); font-weight: 600; white-space: nowrap }

/* Fold stays the same size whichever table it names. */
.banquet-bar button { width: 9rem; min-height: 2.75rem }

/* In a narrow caption the words have a row to themselves. */
@container caption (width < 38rem) {
  .caption { --next-width: min(8rem, 35cqw); --next-place: calc(var(--next-width) + var(--next-gap)) }
  button { line-height: 1.1; white-space: normal }

  /* Until a win, the bar is above the words. The count of folds holds Next lunch's place, and the
     bar's buttons share the rest of its row. */
  .words { flex-basis: 100% }

  .has-buttons {
    position: relative;
    flex-basis: 100%;
    justify-content: start;
    column-gap: 0.4rem;
    padding-right: var(--next-place);
  }

  .has-buttons .folds-left { position: absolute; right: 0; width: var(--next-width); text-align: center }
  .has-buttons button { flex: auto; width: 5.25rem; max-width: 12rem; padding: 0 0.25rem }
  .has-both-buttons :global(svg) { display: none }

  /* After a win, these rows go below the words. */
  .offers-replay { --button-rows: "watch next" }
  .offers-replay.banquet { --button-rows: "watch next" "folds folds" }
  .in-replay { --button-rows: "folds next" }

  .offers-replay, .in-replay {
    display: grid;
    grid-template-areas: "words words" var(--button-rows);
    grid-template-columns: calc(100% - var(--next-place)) var(--next-width);
    justify-content: space-between;
  }

  .words { grid-area: words }
  .banquet-bar { grid-area: folds }
  .in-replay .banquet-bar { justify-self: start }
  .watch { grid-area: watch; justify-self: start; max-width: 100%; padding: 0 0.5rem }
  .next { grid-area: next; margin-left: 0; padding: 0 0.5rem }

  /* Where only one row may fit below the room, they go above the words instead. Watch the replay
     takes the focus, which would otherwise scroll the page under the player's finger.

     That's a phone under 360 pixels wide, or a small window that's too short for its width. An
     upright phone's room grows with its width, and at 360 pixels it takes a height of about 692 to
     fit two lines of words and a row of buttons below it. 13 / 25 is that shape. */
  @media (max-width: 359px), (max-width: 900px) and (min-height: 501px) and (min-aspect-ratio: 13 / 25) {
    .offers-replay, .in-replay { grid-template-areas: var(--button-rows) "words words" }
  }
}
