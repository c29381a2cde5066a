.altar { display: grid; gap: 0.5rem; padding: 0.75rem 1rem; background: var(--card); outline: none; --portrait-size: 3rem }

.couple { display: grid; grid-template-columns: 1fr auto 1fr; align-items: center; gap: 0.5rem }
.and { font: italic 1.6rem var(--font-heading); color: var(--gold) }
.suitor { display: flex; align-items: center; justify-content: start; gap: 0.4rem; height: 3.5rem; padding: 0; text-align: start; white-space: normal }
.suitor strong { display: block; font: 1.1rem/1.1 var(--font-heading) }
.suitor small { display: block; font-size: 0.75rem; line-height: 1.2; color: var(--faded) }
.vacancy { flex: none; width: 2.5rem; height: 2.5rem; margin: 0.25rem; border: 1px dashed var(--faded); border-radius: 50% }

/* Its height is fixed, so that nothing below it moves as a marriage is arranged. */
.prospects { height: 6.9rem; overflow-y: auto; scrollbar-width: thin }
p { margin: 0 0 0.3rem; font-size: 0.8rem; line-height: 1.3; color: var(--faded) }

.choices { display: flex; flex-wrap: wrap; gap: 0.25rem; padding: 2px }

.choices button {
  min-height: 1.6rem;
  height: auto;
  padding: 0 0.55rem;
  gap: 0.25rem;
  font-size: 0.78rem;
  border: 1px solid color-mix(in srgb, var(--house) 50%, transparent);
  border-radius: 1rem;
  background: none;
  color: var(--house);
}

.choices button:hover { border-color: var(--house) }
.choices [aria-pressed="true"] { background: color-mix(in srgb, var(--house) 28%, transparent); box-shadow: 0 0 0 1px var(--house); color: white }

.marry { min-height: 2.5rem; font: 1.15rem var(--font-heading); border: 0; color: var(--ink); background: var(--gold); box-shadow: 0 0 18px #f1cf7d55 }
.marry small { font: 0.8rem var(--font-sans); color: inherit }

/* While it can't be pressed, it fills up as the price is saved. */
.marry:disabled {
  opacity: 1;
  color: var(--faded);
  background: linear-gradient(#332d4d, #332d4d) no-repeat var(--background);
  box-shadow: none;
  transition: background-size 1s linear;
}

@media (pointer: coarse) {
  .choices button { min-height: 2.1rem }
}
