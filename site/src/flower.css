.lily-icon { flex: none; width: 1.75em; height: 1.75em }
.pad { fill: #2f6b4f }
path.pad { stroke: #17402f; stroke-width: 1.5; stroke-linejoin: round }
.prow { fill: var(--paper) }

.petal path { fill: transparent; stroke: var(--paper); stroke-opacity: .4; stroke-width: 1; transition: fill .5s }
.petal.folded path { stroke: var(--crease); stroke-opacity: 1; stroke-linejoin: round }
.petal.folded .lit { fill: var(--paper) }
.petal.folded .shaded { fill: var(--paper-shade) }

.heart { fill: var(--paper); stroke: var(--crease); stroke-width: 1.5 }
text { fill: var(--ink); font: 700 15px var(--font-sans); text-anchor: middle }

.strip { display: flex; gap: 1rem; justify-content: center; padding: 1.4rem; background: radial-gradient(var(--deep-water), var(--water)); font-size: 2.2rem }
