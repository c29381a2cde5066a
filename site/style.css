@import "stet/look";

@palette { color: #f1cf7d; gray: cool }

:root {
  --font-heading: "Iowan Old Style", "Palatino Linotype", Palatino, Georgia, "Liberation Serif", serif;
  --font-size: 14px;
  --gold: #f1cf7d;
  --parchment: #f3ead6;
  --faded: #aba4c4;
  --ink: #14101f;
  --wrath: #ff7a6b;
}

.house-sky { --house: #f6c964 }
.house-sea { --house: #69cfe3 }
.house-earth { --house: #a3d47c }
.house-night { --house: #c2a5ff }

.game {
  /* The narrator and the shortest banner share this height, so that one just covers the other. */
  --strip-height: 5rem;

  /* A media query can't read a variable, so each 34rem below has to match this. */
  --least-height: 34rem;

  --background: #0f0d1c;
  --card: #19162b;
  --popover: #19162b;
  --secondary: #2b2644;
  --border: #2f2a49;
  display: grid;
  grid-template-columns: minmax(0, 1fr) max(25rem, 28vw);
  height: 100dvh;
  min-height: var(--least-height);
  background: var(--background);
}

.panel { display: flex; flex-direction: column; min-height: 0; overflow-y: auto; border-inline-start: 1px solid var(--border) }

h2, h3 { font-family: var(--font-heading); letter-spacing: 0 }
dialog h2 { font-size: 1.5rem; font-weight: 400 }

/* Toasts show under the title, since their usual corner has the panel or the banner. */
.toasts { --toasts-inset: 5.5rem auto auto 1rem }

.tinted { display: inline-flex; color: var(--house) }
.named-sigil { display: inline-flex; align-items: center; gap: 0.3em; white-space: nowrap }

@keyframes turn { to { rotate: 360deg } }
@keyframes appear { from { opacity: 0 } }

/* The panel goes under the stage. The 56rem of stage.css and src/banner has to match this. */
@media (max-width: 56rem) {
  .game { display: block; height: auto; min-height: 100dvh }
  .panel { border: 0 }
}

/* Room for the banner on a wide screen. It lies over the narrator, and the page grows by as much,
   to scroll clear of it. A taller banner takes the rest from the scene. */
@media (width > 56rem) {
  .game:has(.siege) {
    height: calc(100dvh + var(--strip-height));
    min-height: calc(var(--least-height) + var(--strip-height));
  }
}

/* Here the page scrolls only in a siege, which mustn't bring a scroll bar or cut off the panel. */
@media (width > 56rem) and (height >= 34rem) {
  html { scrollbar-width: none }
  .game:has(.siege) .panel { margin-bottom: var(--strip-height) }
}

/* Room for the banner on a narrow screen, where it's fixed over the foot of the page. None of these
   has to match anything. Each is enough for the longest banner of its kind, whose words wrap, and
   src/banner/layout.tests checks that the page scrolls clear. */
@media (max-width: 56rem) {
  .game:has(.siege) {
    --room-for-banner: 6rem;
    --room-for-steward: 0rem;
    --room-for-caution: 0rem;
    padding-bottom: calc(var(--room-for-banner) + var(--room-for-steward) + var(--room-for-caution));
  }

  .game:has(.siege.stewarded) { --room-for-steward: 3rem }
  .game:has(.siege #gates-caution) { --room-for-caution: 9rem }
}

/* On a low screen, a banner with a long caution reaches up to the toasts. They move over the title,
   so that the greeting after an absence doesn't cover it. */
@media (height < 34rem) {
  .game:has(#gates-caution) .toasts { --toasts-inset: 0.25rem auto auto 1rem }
}

@media (prefers-reduced-motion: reduce) {
  * { animation: none !important; transition: none !important }
}
