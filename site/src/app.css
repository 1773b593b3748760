main {
  /* The room is as wide as it can be while all of it stays in the window. */
  --room-width: max(24rem, (100svh - 8rem) * 13440 / 9300);
  display: grid;
  grid-template: "header room" auto "aside room" auto "aside caption" 1fr / 18.5rem minmax(0, var(--room-width));
  justify-content: center;
  gap: 0 1.5rem;
  min-height: 100dvh;
  max-width: none;
  padding: 0.75rem 1.25rem;
  background: radial-gradient(at 60% 0, #432321, var(--night) 70%);
  color: var(--paper);
}

header { grid-area: header; display: flex; align-items: end; gap: 0.25rem }
h1 { flex: 1; margin: 0; font-size: 2.3rem; line-height: 1; color: var(--gold) }
h1 small { display: block; font: italic 1.1rem / 1.5 var(--font-heading); color: var(--paper) }
aside { grid-area: aside; display: flex; flex-direction: column; gap: 1rem; margin-top: 0.75rem }
.room { grid-area: room }

/* This is the window in which menu_board.css closes up the menu's rows. On a touch screen the text
   would be larger, and push the last of them out of view. */
@media (min-width: 901px) and (min-height: 501px) and (max-height: 900px) {
  aside { gap: 0.5rem; font-size: 0.875rem }
}

/* This is the screen on which screen.stet moves the figures up to the masthead. */
@media (max-width: 900px), (max-height: 500px) {
  main {
    /* This leaves the masthead, the list and a row of buttons in view with the room. */
    --room-height: calc(100svh - 9.5rem);
    --room-width: max(24rem, var(--room-height) * 13440 / 9300);
    grid-template: "header" auto "room" auto "caption" auto "aside" 1fr / minmax(0, var(--room-width));
    padding: 0.4rem 0.6rem 2rem;
  }

  header { align-items: center; gap: 0.15rem }
  h1 { font-size: min(1.2rem, 4.9vw) }
  h1 small { font-size: 0.8rem; line-height: 1.2 }
  aside { margin-top: 0.5rem }

  /* Its play button takes the focus, which would scroll the masthead away if it were any lower. */
  aside > :global(.replay) { order: -1; gap: 0; margin-top: -0.5rem }
}

/* On a phone that's on its side, the room takes the whole height, and the rest scrolls beside it. */
@media (min-width: 660px) and (max-height: 500px) {
  main {
    --room-width: calc((100svh - 3.5rem) * 13440 / 9300);
    grid-template:
      "header room" auto "caption room" auto "aside room" 1fr
      / minmax(14.5rem, 22rem) minmax(24rem, var(--room-width));
    column-gap: 0.75rem;
    padding-block: 0.4rem 0.3rem;
  }

  .room { position: sticky; top: 0.4rem; align-self: start }
}

/* On a narrower one the list wouldn't fit above the room, so it goes right across. */
@media (min-width: 560px) and (max-width: 659px) and (max-height: 500px) {
  main {
    --room-width: calc((100svh - 6.25rem) * 13440 / 9300);
    grid-template:
      "header header" auto "rail rail" auto "caption room" auto "aside room" 1fr
      / minmax(14.5rem, 1fr) minmax(0, var(--room-width));
    column-gap: 0.75rem;
    padding-block: 0.4rem 0.3rem;
  }

  .room { display: contents }
  .room > :global(.rail) { grid-area: rail }
  .room > :global(.stage) { grid-area: room; position: sticky; top: 0.4rem; align-self: start }
}

/* Here the masthead is too narrow for the figures to go beside the title. */
@media (max-width: 359px), (min-width: 660px) and (max-height: 500px) {
  header { flex-wrap: wrap }
  header > :global(.figures) { order: 1; width: 100% }
}

/* On a phone that's upright, that second row comes out of the room's height. */
@media (max-width: 359px) {
  main { --room-height: calc(100svh - 12.25rem) }
}

/* This is the screen on which screen.stet turns the room on its side. */
@media (max-width: 700px) and (orientation: portrait) {
  /* The list of windings needs the screen's whole width, even if the room is narrower. */
  main { --room-width: 100% }
  .room > :global(.stage) { max-width: calc(var(--room-height) * 9300 / 13440); margin-inline: auto }
}
