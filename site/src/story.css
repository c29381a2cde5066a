.story { padding: 0 1rem 1rem }
h2 { margin: 1rem 0 0; font-size: 1.25rem; font-weight: 400; color: var(--gold) }
p { margin: 0.7rem 0 0; font-size: 0.8rem; color: var(--faded) }
em { display: block; font: italic 1.05rem/1.25 var(--font-heading); color: var(--parchment) }
