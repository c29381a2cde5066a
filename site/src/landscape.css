/* The ground is bare until there's Rain, and everything is dim until there's a Sun. */
.landscape {
  --ground: #8a6f5c;
  --light: 48%;
  --zenith: #0d0d2b;
  --horizon: #3a4a8c;
  position: absolute;
  inset: 0;
  z-index: -1;
  width: 100%;
  height: 100%;
  stroke-linecap: round;
  stroke-linejoin: round;
  will-change: transform;
}

.watered { --ground: #5c9c62 }
.sunlit { --light: 92%; --zenith: #141844; --horizon: #5b93c4 }

.layer { animation: appear 3s }

svg :global(.zenith) { stop-color: var(--zenith); transition: stop-color 3s }
svg :global(.horizon) { stop-color: var(--horizon); transition: stop-color 3s }

svg :global(.churn) { animation: turn 160s linear infinite reverse }
svg :global(.twinkle) { animation: appear 2.5s ease-in-out infinite alternate }
svg :global(.drift) { animation: drift 16s ease-in-out infinite alternate }
svg :global(.rise) { animation: rise 9s linear infinite }

/* The void needn't turn once the sky hides it. */
.layer[data-domain="night"]:has(+ [data-domain="sky"]) :global(.churn) { animation-play-state: paused }

@keyframes drift { from { translate: -22px 0 } to { translate: 22px 0 } }
@keyframes rise { from { opacity: 0 } 25%, 65% { opacity: 1 } to { translate: 12px -70px; opacity: 0 } }
