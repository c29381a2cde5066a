.gifts { width: min(36rem, 100vw - 1.5rem); --portrait-size: 2.75rem }
h2 { color: var(--house) }
p { color: var(--faded) }
p strong { font-weight: 400; color: var(--parchment) }

ul { list-style: none; padding: 0; max-height: 52dvh; overflow-y: auto; outline: none }
li { display: flex; align-items: center; gap: 0.5rem; margin: 0; padding-block: 0.35rem; border-top: 1px solid var(--border) }
.who { flex: 1; min-width: 5rem }
.who strong { font: 1.1rem var(--font-heading) }
small { display: block; font-size: 0.72rem; font-weight: 400; color: var(--faded) }

.offers { display: flex; flex-wrap: wrap; justify-content: end; gap: 0.25rem }
.offer { flex-direction: column; gap: 0; width: 6.75rem; height: auto; padding: 0.25rem 0; font-size: 0.85rem }
.offer.held { opacity: 1; border-color: var(--house); background: color-mix(in srgb, var(--house) 18%, transparent) }

.peril { color: var(--wrath) }
footer { display: flex; justify-content: space-between; align-items: center }

@media (max-width: 36rem) {
  .gifts { padding: 1rem; --portrait-size: 2rem }
  li { flex-wrap: wrap; row-gap: 0.2rem }
  .who { display: flex; justify-content: space-between; align-items: baseline }
  .offers { display: grid; grid-template-columns: repeat(3, 1fr); width: 100% }
  .offer { width: auto }
}
