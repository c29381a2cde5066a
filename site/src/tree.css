.tree { flex: 1; min-height: 0; position: relative }
svg { display: block; width: 100%; height: 100%; margin-inline: auto; overflow: visible }

.descent { fill: none; stroke: var(--house); stroke-width: 1.2; opacity: 0.5; transition: d 0.7s, opacity 0.3s; animation: appear 1.5s }
.deity { transition: translate 0.7s }
.figure { animation: birth 0.9s cubic-bezier(0.2, 1.5, 0.4, 1) }

text {
  font: 13px var(--font-heading);
  text-anchor: middle;
  fill: var(--parchment);
  stroke: var(--ink);
  stroke-width: 3;
  stroke-linejoin: round;
  paint-order: stroke;
}

.sigil { color: var(--house); font-size: 11px }
.sigil circle { fill: var(--ink); stroke: var(--house); stroke-width: 0.6 }
.sigil.held { color: var(--ink) }
.sigil.held circle { fill: var(--house); stroke: white; stroke-width: 1.2 }

@keyframes birth { from { scale: 0 } }
