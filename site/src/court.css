.court { list-style: none; margin: 0; padding: 0 }
li { margin: 0; padding: 0.5rem 1rem; border-bottom: 1px solid var(--border); transition: background 0.5s }
#throne { --house: var(--parchment) }
.unborn h2 { opacity: 0.6 }
.challenger { background: #4a152266 }

h2 { display: flex; justify-content: space-between; margin: 0; font-size: 1.1rem; font-weight: 400; color: var(--house) }
.strength { font-variant-numeric: tabular-nums lining-nums }

.bar { position: relative; height: 0.35rem; margin-block: 0.25rem 0.4rem; border-radius: 1rem; background: #ffffff14 }
.fill { height: 100%; border-radius: inherit; background: var(--house); transition: width 0.5s }
.mark { position: absolute; top: -0.15rem; width: 2px; height: 0.65rem; background: var(--wrath); transition: left 0.5s }

.dealings { display: flex; align-items: center; gap: 0.3rem }
.dealings > button { flex: none; font-size: 0.75rem }
p { margin: 0; font-size: 0.78rem; line-height: 1.25; color: var(--faded) }
#counsel { min-height: 2lh }
#counsel.long { min-height: 3lh }
.news { flex: 1 }
.holdings { display: flex; flex-wrap: wrap; gap: 0.15rem 0.6rem; margin-top: 0.25rem; color: var(--parchment) }
