path { stroke: var(--ink); stroke-width: 1.3; stroke-linecap: round; stroke-linejoin: round; transition: fill 1s, stroke 1s }

.headdress { fill: color-mix(in oklab, var(--house) 68%, var(--ink)) }
.mask { fill: var(--house) }
.marking { fill: none; stroke-opacity: 0.4 }
.features { fill: none; stroke-width: 1.6 }
.eye { fill: var(--ink) }

/* A rebel's mask goes dark, so that a faction can be seen spreading through the tree. */
.rebellious .mask { fill: #2a0f1c; stroke: var(--house) }
.rebellious .marking, .rebellious .features { stroke: var(--house) }
.rebellious .eye { fill: var(--wrath) }

.portrait { flex: none; display: block; width: var(--portrait-size, 3.5rem); height: var(--portrait-size, 3.5rem) }
