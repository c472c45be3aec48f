.champion {
  position: relative;
  isolation: isolate;
  display: grid;
  gap: .3rem;
  justify-items: center;
  padding: 1.1rem;
  overflow: hidden;
  border-radius: 1rem;
  background: color-mix(in srgb, #f0bd48 24%, var(--background));
  box-shadow: inset 0 0 0 1.5px #d9a128;
  color: var(--foreground);
  text-align: center;
}

.champion > :global(svg) { width: 2.6rem; height: 2.6rem; color: #b9831a; fill: #fde392 }
.champion h2 { font-size: 1.8rem; line-height: 1.15 }
.champion h2.long { font-size: 1.2rem }
.champion h2, .champion p { max-width: 100%; margin: 0; overflow-wrap: anywhere }

/* Paper petals fall behind the words, and then stop. */
.shower { position: absolute; inset: 0; z-index: -1 }
.shower span { position: absolute; top: -1.5rem; width: .7rem; height: 1.1rem; border-radius: 100% 0; background: var(--paper-shade) }

@media (prefers-reduced-motion: no-preference) {
  .shower span { animation: fall 2.6s linear 2 }
}

@keyframes fall { to { top: 110%; transform: translateX(1.5rem) rotate(300deg) } }
