.stage, .scene { position: relative; display: flex; flex-direction: column; min-height: 0 }

/* The tree leaves a strip clear at the bottom, for its zoom buttons and "Behold the world". */
.scene { --button-strip: 3.25rem; flex: 1; isolation: isolate; overflow: hidden; background: #07060f }

/* Daylight is too bright to read the tree against. */
.scene::after { content: ""; position: absolute; inset: 0; z-index: -1; background: #0b0826; opacity: 0; transition: opacity 0.8s }
.veiled::after { opacity: 0.17 }

.behold { position: absolute; inset: auto auto 0.5rem 0.5rem; background: #14101fcc }

.notice { flex: none; display: flex; align-items: center; gap: 0.75rem; margin: 0; border-radius: 0 }
.notice p { flex: 1; margin: 0 }

@media (max-width: 56rem) {
  .scene { flex: none; height: calc(clamp(19rem, 52dvh, 110vw) + var(--button-strip)) }
}
