.board { display: block; width: 100%; height: auto; user-select: none }
.bank { fill: var(--bank) }
.water { fill: var(--water); stroke: var(--shore); stroke-width: 5 }
.deep { fill: var(--deep-water); filter: blur(45px) }
.rule { fill: none; stroke: #fff; stroke-opacity: .17; stroke-width: 2 }
.coordinate { fill: var(--bank-text); font: 600 22px var(--font-sans); text-anchor: middle }
.reeds { fill: none; stroke: #5b8a4a; stroke-width: 4; stroke-linecap: round }
.cattail { stroke: #8a5f3c; stroke-width: 9 }

.spot { color: #d9f3f1 }
.spot.yours { color: #ffd0a1 }
.spot rect { fill: currentColor; fill-opacity: .16; stroke: currentColor; stroke-width: 2.5 }
.spot circle { fill: none; stroke: currentColor; stroke-width: 4 }
.spot .middle { fill: currentColor; stroke: none }
.spot-label { fill: #fff; stroke: #123f48; stroke-width: 5; paint-order: stroke; stroke-linejoin: round; font: 700 21px var(--font-sans); text-anchor: middle }
.laurel { fill: none; stroke: #ffd966; stroke-width: 7; filter: drop-shadow(0 0 8px #ffd966) }

.source { fill: var(--paper) }
.trail { fill: none; stroke: var(--paper); stroke-width: 7; stroke-linecap: round; stroke-linejoin: round; stroke-dasharray: 0 14 }

/* Trails are a little off center, so that two can cross a square side by side. */
:is(.source, .trail).lily-pink { translate: -9px -9px }
:is(.source, .trail).lily-gold { translate: 9px 9px }

.outline path { fill: var(--paper); fill-opacity: .28; stroke: var(--paper); stroke-width: 3.5; stroke-linejoin: round }
.outline circle { fill: var(--paper); stroke: var(--crease); stroke-width: 1.5 }
.outline text { fill: var(--ink); font: 700 22px var(--font-sans); text-anchor: middle }

.afloat { filter: drop-shadow(0 4px 3px #0005) }
.ripple { fill: #fff2; stroke: var(--paper); stroke-width: 3 }

/* Lilies that share a square each take a corner of it. */
.lily-pink .crowded { transform: translate(-22px, -16px) scale(.68) }
.lily-gold .crowded { transform: translate(22px, -16px) scale(.68) }
.lily-white .crowded { transform: translate(0, 20px) scale(.68) }

@media (prefers-reduced-motion: no-preference) {
  .afloat, .body, .turning { transition: transform .8s ease-in-out }
  .ripple { animation: ripple 2.4s ease-in-out infinite alternate }
}

@keyframes ripple { to { transform: scale(1.1); opacity: .55 } }
