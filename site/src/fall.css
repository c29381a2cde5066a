.fall { width: min(32rem, 100vw - 1.5rem); text-align: center; background: radial-gradient(at top, #4a1522, var(--card) 55%); --portrait-size: 7rem }
.fall :global(.portrait) { margin-inline: auto }
.fall p { margin-block: 0.5rem 0; color: var(--faded) }
.fall .ending { font-size: 0.75rem; letter-spacing: 0.18em; text-transform: uppercase }
.fall h2 { margin: 0.25rem 0 0; font-size: 2rem; color: var(--house); outline: none }
.fall h3 { margin: 1.25rem 0 0; font-size: 1.15rem; font-weight: 400 }
.fall button { margin-top: 1.5rem; min-height: 2.6rem; padding-inline: 2rem; font: 1.15rem var(--font-heading) }

ul { display: flex; flex-wrap: wrap; justify-content: center; gap: 0.2rem 0.9rem; margin: 0.5rem 0 0; padding: 0; list-style: none }
li { margin: 0 }
#kept { font-size: 1.05rem }
#lost { font-size: 0.8rem; color: var(--faded); filter: grayscale(1) }
