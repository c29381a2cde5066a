.tree { flex: 1; min-height: 0; position: relative; container-type: size }
svg { display: block; width: 100%; height: 100cqh; padding-bottom: var(--button-strip); margin-inline: auto; overflow: visible }

.descent { fill: none; stroke: var(--house); stroke-width: 1.2; opacity: 0.65; transition: d 0.7s, opacity 0.3s; animation: appear 1.5s }
.descent.faded { opacity: 0.14 }

/* A dark edge sets it off from the landscape, and it doesn't thin as the family grows. */
.descent.traced { stroke-width: 2.6; vector-effect: non-scaling-stroke; opacity: 1; filter: drop-shadow(0 0 1.5px var(--ink)) drop-shadow(0 0 1.5px var(--ink)) }
.to-child { animation-duration: 0.3s }

.deity { transition: translate 0.7s; cursor: pointer; outline: none }
.aura { fill: transparent; stroke: transparent; stroke-width: 1.5; transition: fill 0.2s, stroke 0.2s }
.deity:hover .aura { fill: #ffffff22 }
.deity.promising .aura { fill: #f1cf7d33; stroke: var(--gold); stroke-width: 4; stroke-dasharray: 1 6; animation: turn 20s linear infinite }
.deity[aria-pressed="true"] .aura { fill: #14101f99; stroke: var(--gold); stroke-width: 2 }
.deity:focus-visible .aura { stroke: white; stroke-width: 3 }
.blaze { fill: #e0262f; stroke: #ffd9a0; stroke-width: 1.5; stroke-linejoin: round; filter: drop-shadow(0 0 5px #ff3b30); animation: appear 0.6s; pointer-events: none }
.figure { animation: birth 0.9s cubic-bezier(0.2, 1.5, 0.4, 1) }

/* A name is at least 10 pixels high on the screen. --size is what that takes in the tree's own
   units, and --fits is 1 if there's room for it, or else 0. tan(atan2(a, b)) divides two lengths.
   Each name works it out, since on the <svg> it would restyle the whole tree every second. */
@property --shown-width { syntax: "<length>"; inherits: false; initial-value: 0px }
@property --shown-height { syntax: "<length>"; inherits: false; initial-value: 0px }

text {
  --shown-width: min(100cqw, var(--width) + 200px);
  --shown-height: calc(100cqh - var(--button-strip));
  --shrinkage: max(tan(atan2(var(--width), var(--shown-width))), tan(atan2(var(--height), var(--shown-height))));
  --size: max(var(--usual-size), 10.2 * var(--shrinkage) / var(--zoom));
  --fits: round(down, min(1, var(--room) / var(--size)), 1);
}

.name { font-size: calc(1px * var(--size) * var(--fits)) }

.callout text {
  font-size: calc(1px * var(--size) * (1 - var(--fits)));
  transform-box: fill-box;
  translate: clamp(50% - var(--width) / 2 - var(--x), 0px, var(--width) / 2 - var(--x) - 50%) var(--drop, 0px);
  pointer-events: none;
}

/* If the two are within eight letters' heights of each other, this one keeps a line below. */
.lower { --drop: calc(max(0px, 1.3em - var(--down)) * round(down, min(1, 8 * var(--size) / max(var(--across), 1)), 1)) }

text {
  font-family: var(--font-heading);
  text-anchor: middle;
  fill: var(--parchment);
  stroke: var(--ink);
  stroke-width: 0.23em;
  stroke-linejoin: round;
  paint-order: stroke;
}

.ruler { fill: var(--gold) }

.sigil { color: var(--house); font-size: 11px }
.sigil circle { fill: var(--ink); stroke: var(--house); stroke-width: 0.6 }
.sigil.held { color: var(--ink) }
.sigil.held circle { fill: var(--house); stroke: white; stroke-width: 1.2 }

@keyframes birth { from { scale: 0 } }
