header {
  display: flex;
  justify-content: space-between;
  align-items: center;
  gap: 0.25rem 1rem;
  padding: 0.75rem 1.25rem 1rem;
  background: linear-gradient(#07060fcc, transparent);
  text-shadow: 0 1px 6px #000;
}

h1 { font-size: 1.6rem; font-weight: 400; letter-spacing: 0.03em; line-height: 1.1; color: var(--gold) }
p { margin: 0; font-size: 0.85rem; color: var(--parchment) }

.hoard { display: flex; align-items: center; gap: 0.75rem; text-align: right; white-space: nowrap }
.hoard strong { display: block; font: 1.9rem/1.05 var(--font-heading); font-variant-numeric: tabular-nums lining-nums }

.void {
  flex: none;
  width: 3.4rem;
  height: 3.4rem;
  padding: 0;
  border-radius: 50%;
  background: radial-gradient(#000 25%, #2c1c55);
  box-shadow: 0 0 0 1px #f1cf7d66, 0 0 18px #8f6bff88;
  transition: scale 0.12s;
  touch-action: manipulation;
}

.void:hover { scale: 1.06 }
.void:active { scale: 0.9 }
.void svg { width: 100%; height: 100%; fill: var(--gold); animation: turn 14s linear infinite reverse }
.void path { fill: none; stroke: var(--gold); stroke-width: 1.3; stroke-linecap: round }

@media (max-width: 30rem) {
  header { padding-inline: 0.75rem }
  h1 { font-size: 1.15rem }
  p { font-size: 0.7rem }
  .hoard { gap: 0.5rem }
  .hoard strong { font-size: 1.4rem }
  .void { width: 2.75rem; height: 2.75rem }
}
