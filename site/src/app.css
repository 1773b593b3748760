main {
  /* The room is as wide as it can be while all of it stays in the window. */
  --room-width: max(24rem, (100svh - 8rem) * 13440 / 9300);
  display: grid;
  grid-template: "header room" auto "aside room" auto "aside caption" 1fr / 18.5rem minmax(0, var(--room-width));
  justify-content: center;
  gap: 0 1.5rem;
  min-height: 100dvh;
  max-width: none;
  padding: 0.75rem 1.25rem;
  background: radial-gradient(at 60% 0, #432321, var(--night) 70%);
  color: var(--paper);
}

header { grid-area: header; display: flex; align-items: end; gap: 0.25rem }
h1 { flex: 1; margin: 0; font-size: 2.3rem; line-height: 1; color: var(--gold) }
h1 small { display: block; font: italic 1.1rem / 1.5 var(--font-heading); color: var(--paper) }
aside { grid-area: aside; display: flex; flex-direction: column; gap: 1rem; margin-top: 0.75rem }
.room { grid-area: room }

/* Next lunch throws the replay away. So it has the right end of the caption, where no other button
   ever goes, and neither a late tap nor a scroll can bring the two together. It has a margin too,
   since a browser gives a tap that only just misses to the nearest button. */
.caption {
  --next-width: min(8rem, 35cqw);
  --next-place: calc(var(--next-width) + 1.125rem);
  container: caption / inline-size;
  grid-area: caption;
  align-self: start;
  display: flex;
  flex-wrap: wrap;
  align-items: center;
  justify-content: center;
  gap: 0.4rem 0.75rem;
  min-height: 3.5rem;
  padding-top: 0.4rem;
}

.caption p { margin: 0; max-width: none; text-align: center; font: 1.2rem / 1.25 var(--font-heading) }

/* This keeps the buttons still while the words change. */
.caption p:not(:only-child) { flex: 1 1 11rem; text-align: start }
.next { margin-left: 0.375rem }

/* Here the words have a row to themselves. */
@container caption (width < 38rem) {
  .caption p:not(:only-child) { flex-basis: 100% }
  .caption button { padding: 0 0.5rem; line-height: 1.1; white-space: normal }
  .caption .primary { max-width: calc(100% - var(--next-place)) }
  .next { order: 2; width: var(--next-width); margin-left: auto }

  /* The count of folds goes below the buttons, or takes Watch the replay's place. */
  .caption > :global(.fold-bar):has(~ .next) { order: 1 }
  .caption > :global(.fold-bar):has(~ .primary) { order: 3; flex-basis: 100% }
}

/* This is the window in which menu_board.css closes up the menu's rows. On a touch screen the text
   would be larger, and push the last of them out of view. */
@media (min-width: 901px) and (min-height: 501px) and (max-height: 900px) {
  aside { gap: 0.5rem; font-size: 0.875rem }
}

/* This is the screen on which screen.stet moves the figures up to the masthead. */
@media (max-width: 900px), (max-height: 500px) {
  main {
    /* This leaves the masthead, the list and a row of buttons in view with the room. */
    --room-height: calc(100svh - 9.5rem);
    --room-width: max(24rem, var(--room-height) * 13440 / 9300);
    grid-template: "header" auto "room" auto "caption" auto "aside" 1fr / minmax(0, var(--room-width));
    padding: 0.4rem 0.6rem 2rem;
  }

  header { align-items: center; gap: 0.15rem }
  h1 { font-size: min(1.2rem, 4.9vw) }
  h1 small { font-size: 0.8rem; line-height: 1.2 }
  .caption p { font-size: 1.05rem }
  aside { margin-top: 0.5rem }

  /* After a banquet the words fill the row where Serve now was, so a late tap presses nothing. */
  .caption > :global(.fold-bar) + p:has(+ .primary) { min-height: 2.75rem; align-content: center }

  /* Its play button takes the focus, which would scroll the masthead away if it were any lower. */
  aside > :global(.replay) { order: -1; gap: 0; margin-top: -0.5rem }
}

/* On a phone that's on its side, the room takes the whole height, and the rest scrolls beside it. */
@media (min-width: 660px) and (max-height: 500px) {
  main {
    --room-width: calc((100svh - 3.5rem) * 13440 / 9300);
    grid-template:
      "header room" auto "caption room" auto "aside room" 1fr
      / minmax(14.5rem, 22rem) minmax(24rem, var(--room-width));
    column-gap: 0.75rem;
    padding-block: 0.4rem 0.3rem;
  }

  .room { position: sticky; top: 0.4rem; align-self: start }
}

/* On a narrower one the list wouldn't fit above the room, so it goes right across. */
@media (min-width: 560px) and (max-width: 659px) and (max-height: 500px) {
  main {
    --room-width: calc((100svh - 6.25rem) * 13440 / 9300);
    grid-template:
      "header header" auto "rail rail" auto "caption room" auto "aside room" 1fr
      / minmax(14.5rem, 1fr) minmax(0, var(--room-width));
    column-gap: 0.75rem;
    padding-block: 0.4rem 0.3rem;
  }

  .room { display: contents }
  .room > :global(.rail) { grid-area: rail }
  .room > :global(.stage) { grid-area: room; position: sticky; top: 0.4rem; align-self: start }
}

/* Where only one row may fit below the room, a win's buttons have it. Watch the replay takes the
   focus, which would otherwise scroll the page under the player's finger. */
@media (max-width: 359px), (max-width: 900px) and (min-height: 501px) and (min-aspect-ratio: 13 / 25) {
  @container caption (width < 38rem) {
    .caption p { order: 3 }
  }
}

/* Here the masthead is too narrow for the figures to go beside the title. */
@media (max-width: 359px), (min-width: 660px) and (max-height: 500px) {
  header { flex-wrap: wrap }
  header > :global(.figures) { order: 1; width: 100% }
}

/* On a phone that's upright, that second row comes out of the room's height. */
@media (max-width: 359px) {
  main { --room-height: calc(100svh - 12.25rem) }
}

/* This is the screen on which screen.stet turns the room on its side. */
@media (max-width: 700px) and (orientation: portrait) {
  /* The list of windings needs the screen's whole width, even if the room is narrower. */
  main { --room-width: 100% }
  .room > :global(.stage) { max-width: calc(var(--room-height) * 9300 / 13440); margin-inline: auto }
}
