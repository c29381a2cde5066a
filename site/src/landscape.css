/* The ground is bare until there's Rain, and everything is dim until there's a Sun. */
.landscape {
  --ground: #bf8660;
  --light: 52%;
  --zenith: #0d0d2b;
  --horizon: #3a4a8c;
  position: absolute;
  inset: 0;
  z-index: -1;
  width: 100%;
  height: 100%;
  stroke-linecap: round;
  stroke-linejoin: round;
  will-change: transform;
}

.watered { --ground: #5c9c62 }
.sunlit { --light: 92%; --zenith: #141844; --horizon: #5b93c4 }

.layer { animation: appear 3s }

svg :global(.zenith) { stop-color: var(--zenith); transition: stop-color 3s }
svg :global(.horizon) { stop-color: var(--horizon); transition: stop-color 3s }

svg :global(.lit) { fill: color-mix(in oklab, var(--tone) var(--light), #0e0c26); transition: fill 3s }
svg :global(.lowland) { --tone: color-mix(in oklab, var(--ground) 85%, #e8e0a8) }
svg :global(.hill) { --tone: color-mix(in oklab, var(--ground) 78%, #102838) }
svg :global(.foreground) { --tone: color-mix(in oklab, var(--ground) 52%, #0c1c2c) }
svg :global(.sand) { --tone: #c9b184 }
svg :global(.rock) { --tone: #6f6c9e }
svg :global(.far-rock) { --tone: #5a659c }
svg :global(.white) { --tone: #f4f1ff }
svg :global(.water) { --tone: #24638a }
svg :global(.pine) { --tone: #1b4d44 }
svg :global(.far-pine) { --tone: #357061 }
svg :global(.hide) { --tone: #c98d55 }
svg :global(.stubble) { --tone: #8f7434 }
svg :global(.wheat) { --tone: #f5cf6b }

svg :global(.churn) { animation: turn 160s linear infinite reverse }
svg :global(.twinkle) { animation: appear 2.5s ease-in-out infinite alternate }
svg :global(.drift) { animation: drift 16s ease-in-out infinite alternate }
svg :global(.bob) { animation: bob 3.5s ease-in-out infinite alternate }
svg :global(.flow) { animation: flow 14s linear infinite }
svg :global(.pour) { animation: flow 4s linear infinite }
svg :global(.lightning) { animation: strike 6s infinite }
svg :global(.rise) { animation: rise 9s linear infinite }
svg :global(.sink) { animation: rise 9s linear infinite reverse }

/* A wide window crops the top of the sky, so what's highest comes down into view. */
@media (min-aspect-ratio: 7 / 4) {
  [data-domain="moon"], [data-domain="aurora"] { translate: 0 100px }
  [data-domain="myth"] { translate: 60px 110px }
}

/* The void needn't turn once the sky hides it. */
.layer[data-domain="night"]:has(+ [data-domain="sky"]) :global(.churn) { animation-play-state: paused }

@keyframes drift { from { translate: -22px 0 } to { translate: 22px 0 } }
@keyframes bob { to { translate: 5px 3px } }
@keyframes flow { to { stroke-dashoffset: -400 } }
@keyframes strike { 30%, 98% { opacity: 0.1 } }
@keyframes rise { from { opacity: 0 } 25%, 65% { opacity: 1 } to { translate: 12px -70px; opacity: 0 } }
