nav { display: grid; gap: 2px }
h2, h3 { margin: 0 0.6rem 0.2rem; font: italic 1.1rem var(--font-heading); color: var(--gold) }
h3 { margin-top: 0.5rem }

button { display: flex; align-items: center; gap: 0.5rem; padding: 0.4rem 0.6rem; border-radius: 8px; text-align: start }
button:hover { background: #ffffff12 }
button[aria-current="true"] { background: #8c1f1a }

.title { flex: 1 }
small { color: inherit; opacity: 0.75; font-variant-numeric: tabular-nums }
.stars, .star { display: inline-flex }
.star { color: #9c8471 }
.star.earned { color: #d9931a }
.star.earned :global(svg) { fill: var(--gold) }

/* Beside the room in a low window, the rows close up so that the whole menu is in view. */
@media (min-width: 901px) and (min-height: 501px) and (max-height: 900px) {
  nav { gap: 0 }
  h3 { margin-top: 0.3rem }
  button { padding-block: 0.15rem }
}
