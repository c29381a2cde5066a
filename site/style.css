@import "stet/look";

@palette { color: #f1cf7d; gray: cool }

:root {
  --font-heading: "Iowan Old Style", "Palatino Linotype", Palatino, Georgia, "Liberation Serif", serif;
  --font-size: 14px;
  --gold: #f1cf7d;
  --parchment: #f3ead6;
  --faded: #aba4c4;
  --ink: #14101f;
  --wrath: #ff7a6b;
}

.house-sky { --house: #f6c964 }
.house-sea { --house: #69cfe3 }
.house-earth { --house: #a3d47c }
.house-night { --house: #c2a5ff }

.game {
  --background: #0f0d1c;
  --card: #19162b;
  --popover: #19162b;
  --secondary: #2b2644;
  --border: #2f2a49;
  display: grid;
  grid-template-columns: minmax(0, 1fr) max(25rem, 28vw);
  height: 100dvh;
  min-height: 34rem;
  background: var(--background);
}

.panel { display: flex; flex-direction: column; min-height: 0; overflow-y: auto; border-inline-start: 1px solid var(--border) }

h2, h3 { font-family: var(--font-heading); letter-spacing: 0 }
dialog h2 { font-size: 1.5rem; font-weight: 400 }

.toasts { --toasts-inset: 5.5rem auto auto 1rem }

.tinted { display: inline-flex; color: var(--house) }
.named-sigil { display: inline-flex; align-items: center; gap: 0.3em; white-space: nowrap }

@keyframes turn { to { rotate: 360deg } }
@keyframes appear { from { opacity: 0 } }

/* The siege's banner lies over the narrator, and the page grows by as much, to scroll clear of it. */
@media (width > 56rem) {
  .game:has(.siege) { height: calc(100dvh + 5rem); min-height: 39rem }
}

/* Here the page scrolls only in a siege, which mustn't bring a scroll bar or cut off the panel. */
@media (width > 56rem) and (height >= 34rem) {
  html { scrollbar-width: none }
  .game:has(.siege) .panel { margin-bottom: 5rem }
}

@media (height < 34rem) {
  .game:has(#gates-caution) .toasts { --toasts-inset: 0.25rem auto auto 1rem }
}

@media (max-width: 56rem) {
  .game { display: block; height: auto; min-height: 100dvh }

  /* The page can be scrolled clear of the siege's banner, even with its longest caution. */
  .game:has(.siege) { padding-bottom: 6rem }
  .game:has(.stewarded) { padding-bottom: 9rem }
  .game:has(#gates-caution) { padding-bottom: 15rem }
  .game:has(.stewarded #gates-caution) { padding-bottom: 18rem }

  .panel { border: 0 }
}

@media (prefers-reduced-motion: reduce) {
  * { animation: none !important; transition: none !important }
}
