.decrees { flex: none; margin: 0; padding: 0 1rem; border: 0; border-block: 1px solid var(--border); border-radius: 0; background: var(--card) }
.decrees[open] { padding-bottom: 0.5rem }

/* It has room for two lines, so that the switches stay put as its words change. */
summary { display: flex; align-items: center; gap: 0.6rem; height: 2.5rem; margin: 0; padding: 0 }
strong { flex: none; display: flex; align-items: center; gap: 0.3rem; font: 1.1rem var(--font-heading); color: var(--gold) }
#in-force { flex: 1; font-size: 0.78rem; font-weight: 400; line-height: 1.2; color: var(--parchment) }
#in-force span { color: var(--house) }

.houses { display: grid; grid-template-columns: 1fr 1fr; gap: 0.3rem; margin: 0.1rem 0 0.4rem }
.houses button { border: 1px solid color-mix(in srgb, var(--house) 50%, transparent); border-radius: 1rem; background: none; color: var(--house) }
.houses button:hover { border-color: var(--house) }
.houses [aria-pressed="true"] { background: color-mix(in srgb, var(--house) 28%, transparent); box-shadow: 0 0 0 1px var(--house); color: white }

label { display: flex; align-items: center; gap: 0.6rem; margin: 0; padding-block: 0.25rem; font-size: 0.78rem; font-weight: 400; line-height: 1.25; color: var(--faded) }
input { flex: none }
b { color: var(--parchment) }
