h2 { font: 700 1.6rem var(--font-heading); color: var(--gold); outline: none }
.examples { display: flex; flex-direction: column; gap: 0.5rem }
.examples div { display: flex; flex-wrap: wrap; align-items: center; gap: 0.25rem 0.75rem }
.examples dt { display: flex; gap: 0.25rem }
.examples dd { margin: 0 }
p { color: var(--paper) }
