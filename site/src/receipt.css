.receipt {
  display: grid;
  gap: 0.6rem;
  padding: 0.9rem 1rem 1.4rem;
  border-radius: 6px 6px 0 0;
  background: var(--paper);
  color: #3a2218;
  /* This tears off the bottom edge. */
  mask: conic-gradient(from -45deg at bottom, #000 90deg, #0000 0) 50% / 14px calc(100% + 2px) repeat-x;
}

h2 { margin: 0; font: 700 1.45rem / 1.1 var(--font-heading); color: #8c1f1a }
.note { margin: 0; line-height: 1.35 }

dl {
  display: grid;
  grid-template-columns: 1fr 1.3fr 1fr;
  gap: 0;
  margin: 0;
  padding: 0.5rem 0;
  border-block: 1px dashed #b79c74;
  text-align: center;
}

dl div { display: block }
dt { font-size: 0.7rem; letter-spacing: 0.08em; text-transform: uppercase; color: #75573f }
dd { margin: 0; font-size: 1.5rem; font-weight: 700; line-height: 1.2; font-variant-numeric: tabular-nums }

/* Away from the receipt, the figures have a slip of paper to themselves. */
.slip { grid-template-columns: auto minmax(4rem, auto) auto; padding: 0.15rem 0.4rem; border: 0; border-radius: 6px; background: var(--paper) }
.slip dt { font-size: 0.625rem; line-height: 1.3; letter-spacing: 0 }
.slip dd { font-size: 1.125rem; color: #3a2218 }

.buttons { display: flex; flex-wrap: wrap; gap: 0.4rem }
button { flex: 1; white-space: nowrap; background: #eddcb9 }
button:not(:disabled):hover { background: #e4cd9f }

ul { margin: 0; padding: 0; list-style: none }
li { display: flex; align-items: center; gap: 0.5rem; margin: 0 }
li.met { font-weight: 700 }
