.tremor { position: absolute; inset: 0; pointer-events: none; box-shadow: inset 0 0 7rem 1rem #c2182baa; animation: appear 1.2s infinite alternate }

/* It keeps to the foot of the screen, and grows upward to fit its words. */
.siege {
  position: sticky;
  bottom: 0;
  z-index: 2;
  flex: none;
  display: flex;
  flex-wrap: wrap;
  align-items: center;
  gap: 0 0.9rem;
  min-height: 5rem;
  padding: 0.5rem 1.25rem;
  font-size: 1.6rem;
  color: var(--wrath);
  background: #2a0f1c;
  border-block: 1px solid #8c2b34;
}

.siege p { margin: 0; font-size: 0.82rem; line-height: 1.3; color: var(--parchment) }
.siege strong { display: block; font: 1.3rem var(--font-heading); color: var(--wrath) }
.tidings { flex: 1 }
.shortfall { color: var(--gold) }
#gates-caution { order: -1; width: 100%; padding-bottom: 0.4rem; color: var(--gold) }

/* The buttons keep to the bottom corner, with room for any price, so that no words move them. */
.answers { align-self: end; display: flex; align-items: center; gap: 0.3rem 0.5rem; min-height: calc(4rem - 2px) }
.siege button { font-size: 0.85rem; color: white; background: #8c2b34 }
.siege button:first-child { min-width: 9.5rem; padding-inline: 0.25rem }

.fall { width: min(32rem, 100vw - 1.5rem); text-align: center; background: radial-gradient(at top, #4a1522, var(--card) 55%); --portrait-size: 7rem }
.fall :global(.portrait) { margin-inline: auto }
.fall p { margin-block: 0.5rem 0; color: var(--faded) }
.fall .ending { font-size: 0.75rem; letter-spacing: 0.18em; text-transform: uppercase }
.fall h2 { margin: 0.25rem 0 0; font-size: 2rem; color: var(--house); outline: none }
.fall h3 { margin: 1.25rem 0 0; font-size: 1.15rem; font-weight: 400 }
.fall button { margin-top: 1.5rem; min-height: 2.6rem; padding-inline: 2rem; font: 1.15rem var(--font-heading) }

ul { display: flex; flex-wrap: wrap; justify-content: center; gap: 0.2rem 0.9rem; margin: 0.5rem 0 0; padding: 0; list-style: none }
li { margin: 0 }
#kept { font-size: 1.05rem }
#lost { font-size: 0.8rem; color: var(--faded); filter: grayscale(1) }

/* On a phone the stage scrolls away, and the warning mustn't go with it. */
@media (max-width: 56rem) {
  .siege { position: fixed; inset: auto 0 0; column-gap: 0.5rem; padding-inline: 0.75rem }
  .siege > :global(svg) { display: none }
  .answers { flex-direction: column; align-items: stretch }
  .siege strong { font-size: 1.05rem }
  .siege p { font-size: 0.72rem }
}
