.tremor { position: absolute; inset: 0; pointer-events: none; box-shadow: inset 0 0 7rem 1rem #c2182baa; animation: appear 1.2s infinite alternate }

/* It keeps to the foot of the screen, and grows upward to fit its words. The room that the page
   makes for it is in site/style.css. */
.siege {
  position: sticky;
  bottom: 0;
  z-index: 2;
  flex: none;
  display: flex;
  flex-wrap: wrap;
  align-items: center;
  gap: 0 0.9rem;
  min-height: var(--strip-height);
  padding: 0.5rem 1.25rem;
  font-size: 1.6rem;
  color: var(--wrath);
  background: #2a0f1c;
  border-block: 1px solid #8c2b34;
}

.siege p { margin: 0; font-size: 0.82rem; line-height: 1.3; color: var(--parchment) }
.siege strong { display: block; font: 1.3rem var(--font-heading); color: var(--wrath) }
.tidings { flex: 1 }
.shortfall { color: var(--gold) }
#gates-caution { order: -1; width: 100%; padding-bottom: 0.4rem; color: var(--gold) }

/* On a phone the stage scrolls away, and the banner mustn't go with it. */
@media (max-width: 56rem) {
  .siege { position: fixed; inset: auto 0 0; column-gap: 0.5rem; padding-inline: 0.75rem }
  .siege > :global(svg) { display: none }
  .siege strong { font-size: 1.05rem }
  .siege p { font-size: 0.72rem }
}
