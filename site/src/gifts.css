.gifts { width: min(48rem, 100vw - 1.5rem); --portrait-size: 2.75rem }
h2 { color: var(--house) }
p { color: var(--faded) }
p strong { font-weight: 400; color: var(--parchment) }

ul { list-style: none; padding: 0; max-height: 52dvh; overflow-y: auto; outline: none }

/* The matchmaker may add a child while the gifts are open, which mustn't make the dialog jump. */
.growing { height: 52dvh }

li { display: flex; align-items: center; gap: 0.5rem; margin: 0; padding-block: 0.35rem; border-top: 1px solid var(--border) }
.who { flex: none; width: 8.5rem }
.who strong { font: 1.1rem var(--font-heading) }
small { display: block; font-size: 0.72rem; font-weight: 400; color: var(--faded) }

.offers { flex: 1 }
.offer, .take-back { flex-direction: column; gap: 0; height: 2.65rem; padding: 0; font-size: 0.85rem }
.offer { float: left; width: 6.75rem; margin-right: 0.5rem }
.offer:disabled:not(.held) small, .take-back:disabled small { color: white }
.offer.held { opacity: 1; border-color: var(--house); background: color-mix(in srgb, var(--house) 18%, transparent) }

/* It lies where the offer's warning would, so that nothing moves as it comes and goes. */
.take-back { position: absolute; top: 0.2rem; left: 7.25rem; width: min(9.5rem, 100% - 7.25rem) }

/* A warning takes up no height. It lies over an unseen copy of the longest, which does. */
.prospect { position: relative; display: flow-root; padding-block: 0.2rem; font-size: 0.75rem; line-height: 1.2 }
.prospect + .prospect { border-top: 1px dotted var(--border) }
.prospect::after { content: attr(data-room); display: block; visibility: hidden }
.gift-warning { height: 0; margin: 0; font: inherit; color: var(--wrath) }

.siege-news { color: var(--wrath) }

/* The words about a siege have their place kept too, even if they take two lines. */
footer { display: flex; flex-wrap: nowrap; justify-content: space-between; align-items: center; min-height: 2lh }

@media (max-width: 44rem) {
  .gifts { padding: 1rem; --portrait-size: 2rem }
  li { flex-wrap: wrap; row-gap: 0.2rem }
  .who { flex: 1; display: flex; justify-content: space-between; align-items: baseline }
  .offers { flex: none; width: 100% }

  footer { display: grid; grid-template: 1lh 2lh / 1fr auto; gap: 1px 0.5rem; font-size: 0.78rem }
  .siege-news { align-self: start }
  footer button { grid-area: 1 / 2 / 3 }
}
