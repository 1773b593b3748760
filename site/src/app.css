/* Where the page's parts go. There are five layouts. One column comes first, and a window keeps it
   unless it matches one of the other four. No window matches two of those, and none of them builds
   on another.

   Each layout keeps some of the window's height for what has to be in view with the picture, and
   the picture has the rest. Its shape comes from stage.stet. The caption, the list and the menu fit
   themselves to their places, in their own style sheets. */
main {
  --picture-height: calc(100svh - var(--height-kept));
  --picture-width: calc(var(--picture-height) * var(--picture-shape));
  display: grid;
  justify-content: center;
  min-height: 100dvh;
  max-width: none;
  background: radial-gradient(at 60% 0, #432321, var(--night) 70%);
  color: var(--paper);
}

header { grid-area: header; display: flex; align-items: center; gap: 0.15rem }
h1 { flex: 1; margin: 0; font-size: min(1.2rem, 4.9vw); line-height: 1; color: var(--gold) }
h1 small { display: block; font: italic 0.8rem / 1.2 var(--font-heading); color: var(--paper) }
aside { grid-area: aside; display: flex; flex-direction: column; gap: 1rem; margin-top: 0.5rem }
.room { grid-area: room }

/* 1. One column, as at 800x700. It keeps height for the masthead, the list and a row of buttons. */
main {
  --height-kept: calc(9.5rem + var(--figures-row, 0rem));
  grid-template:
    "header" auto "room" auto "caption" auto "aside" 1fr
    / minmax(0, max(24rem, var(--picture-width)));
  padding: 0.4rem 0.6rem 2rem;
}

/* A column this narrow, upright or not, has the figures on a row of their own below the title. */
@media (max-width: 359px) {
  main { --figures-row: 2.75rem }
  header { flex-wrap: wrap }
  header > :global(.figures) { order: 1; width: 100% }
}

/* 2. An upright phone, as at 390x800. This is that column, but screen.stet has turned the room on
   its side. The list needs the screen's whole width, even if the picture is narrower. */
@media (max-width: 700px) and (orientation: portrait) {
  main { grid-template-columns: minmax(0, 100%) }
  .room > :global(.stage) { max-width: calc(var(--picture-height) / var(--picture-shape)); margin-inline: auto }
}

/* 3. A phone on its side, as at 844x390. It keeps height for the list alone, and the rest scrolls
   beside the room, where there's no space for the figures beside the title. */
@media (min-width: 660px) and (max-height: 500px) {
  main {
    --height-kept: 3.5rem;
    grid-template:
      "header room" auto "caption room" auto "aside room" 1fr
      / minmax(14.5rem, 22rem) minmax(24rem, var(--picture-width));
    column-gap: 0.75rem;
    padding-bottom: 0.3rem;
  }

  header { flex-wrap: wrap }
  header > :global(.figures) { order: 1; width: 100% }
  .room { position: sticky; top: 0.4rem; align-self: start }
}

/* 4. A small phone on its side, as at 568x320. The list wouldn't fit above the room, so it goes
   right across, and height is kept for it and the masthead. */
@media (min-width: 560px) and (max-width: 659px) and (max-height: 500px) {
  main {
    --height-kept: 6.25rem;
    grid-template:
      "header header" auto "rail rail" auto "caption room" auto "aside room" 1fr
      / minmax(14.5rem, 1fr) minmax(0, var(--picture-width));
    column-gap: 0.75rem;
    padding-bottom: 0.3rem;
  }

  .room { display: contents }
  .room > :global(.rail) { grid-area: rail }
  .room > :global(.stage) { grid-area: room; position: sticky; top: 0.4rem; align-self: start }
}

/* 5. A desktop, as at 1366x768, which is any window that screen.stet doesn't call small. It keeps
   height for the list and the caption. */
@media (width > 900px) and (height > 500px) {
  main {
    --height-kept: 8rem;
    grid-template:
      "header room" auto "aside room" auto "aside caption" 1fr
      / 18.5rem minmax(0, max(24rem, var(--picture-width)));
    column-gap: 1.5rem;
    padding: 0.75rem 1.25rem;
  }

  header { align-items: end; gap: 0.25rem }
  h1 { font-size: 2.3rem }
  h1 small { font-size: 1.1rem; line-height: 1.5 }
  aside { margin-top: 0.75rem }

  /* Here menu_board.css closes up the menu's rows. On a touch screen the text would be larger, and
     push the last of them out of view. */
  @media (min-width: 901px) and (min-height: 501px) and (max-height: 900px) {
    aside { gap: 0.5rem; font-size: 0.875rem }
  }
}
