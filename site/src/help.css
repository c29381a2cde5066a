.guide { width: min(38rem, 100vw - 1.5rem) }
h2 { color: var(--gold); outline: none }
dl { display: grid; grid-template-columns: auto 1fr; gap: 0.7rem 1rem; align-items: baseline }
dt { font: italic 1.15rem var(--font-heading); color: var(--parchment) }
dd { margin: 0; color: var(--faded) }
footer { display: flex; justify-content: space-between }
