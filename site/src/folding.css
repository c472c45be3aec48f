.fold { height: auto; min-height: 2.9rem; font-size: 1rem; white-space: normal }
.forecast { min-height: 2.6em; margin: 0; font-size: .85rem; text-align: center }
.beneath { display: grid; gap: 1rem; grid-template-columns: minmax(0, 1fr) }
.beneath:empty { display: none }

/* On a wide screen the list of new petals is under the pond, which shrinks to keep it in view. So
   no button moves as the list grows. */
@media (min-width: 56rem) {
  .folding { grid-template-rows: auto auto 1fr }
  .folding > .controls { grid-row: 2 / span 2 }
  .folding > .beneath { grid-area: 3 / 1 }
  .folding:has(:global(.catch-up)) > :global(.board) { max-height: max(22rem, 100dvh - 15.5rem - var(--lines) * 1.4rem) }
}

/* On a phone, the whole of a turn fits on the first screen. Everything else is drawn smaller, and
   the pond takes the height that's left. If there's too little of that, the screen scrolls. */
@media (max-width: 30rem) {
  .folding { flex: 1; grid-template-rows: auto minmax(12rem, 1fr) auto; gap: .4rem }
  .folding > :global(.board) { height: 100%; contain: size }
  .folding :global(.coordinate) { font-size: 30px }
  .controls { gap: .25rem }

  /* This follows the first screen, and takes none of its height. */
  .beneath { position: absolute; inset: 100% 0 auto; gap: .5rem; padding: .5rem }

  .fold { min-height: 2.6rem; padding-inline: .5rem; font-size: .9rem }

  /* Its height is fixed, so that nothing moves under a finger as its words change. */
  .forecast { height: 2.6em; font-size: .75rem; line-height: 1.3 }

  .controls :global(.direction) { font-size: .7rem; line-height: 1 }
  .controls :global(.lily-card) { padding: .2rem .45rem 0; border-radius: .75rem; font-size: 1.15rem }
  .controls :global(.petals li), .controls :global(.choose) { gap: 0 }
  .controls :global(.petals .petal) { height: 2.1rem; font-size: .85rem }
  .controls :global(.lily-card small) { min-height: 0; font-size: .66rem; line-height: .9rem; white-space: nowrap }
  .controls :global(.picker) { margin-top: .15rem }
  .controls :global(.picker button) { gap: 0; padding: .35rem 0 .2rem; font-size: 1.1rem }
}
