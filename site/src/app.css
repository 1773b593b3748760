main {
  /* The room is as wide as it can be while all of it stays in the window. */
  --room-width: max(24rem, (100svh - 8rem) * 13440 / 9300);
  display: grid;
  grid-template: "header room" auto "aside room" 1fr / 18.5rem minmax(0, var(--room-width));
  justify-content: center;
  gap: 0.75rem 1.5rem;
  min-height: 100dvh;
  max-width: none;
  padding: 0.75rem 1.25rem;
  background: radial-gradient(at 60% 0, #432321, var(--night) 70%);
  color: var(--paper);
}

header { grid-area: header; display: flex; align-items: end; gap: 0.25rem }
h1 { flex: 1; margin: 0; font-size: 2.3rem; line-height: 1; color: var(--gold) }
h1 small { display: block; font: italic 1.1rem / 1.5 var(--font-heading); color: var(--paper) }
aside { grid-area: aside; display: flex; flex-direction: column; gap: 1rem }
.room { grid-area: room }

.caption {
  display: flex;
  flex-wrap: wrap;
  align-items: center;
  justify-content: center;
  gap: 0.4rem 0.75rem;
  min-height: 3.5rem;
  padding-top: 0.4rem;
}

.caption p { margin: 0; max-width: none; text-align: center; font: 1.2rem / 1.25 var(--font-heading) }

/* This keeps the buttons still while the words change. */
.caption p:not(:only-child) { flex: 1 1 18rem; text-align: start }

@media (max-width: 900px) {
  main {
    grid-template: "header" auto "room" auto "aside" 1fr / minmax(0, var(--room-width));
    gap: 0.25rem;
    padding: 0.4rem 0.6rem 2rem;
  }

  header { align-items: center }
  h1 { font-size: 1.4rem }
  h1 small { display: inline; font-size: 1rem }
  .caption p { font-size: 1.05rem }
  aside > :global(.replay) { order: -1 }
}

/* This is the screen on which screen.stet turns the room on its side. */
@media (max-width: 700px) and (orientation: portrait) {
  /* The list of windings needs the screen's whole width, even if the room is narrower. */
  main { --room-width: 100% }
  .room > :global(.stage) { max-width: max(19rem, (100svh - 9.5rem) * 9300 / 13440); margin-inline: auto }
}
