.called-off { display: flex; flex-wrap: wrap; gap: 1rem 2rem; align-items: center; justify-content: center }
.called-off > :global(*) { flex: 1 1 24rem; min-width: 0; max-width: 32rem }

/* A pond's long name is cut short, so that it doesn't push the scorecard out of view. */
@media (min-width: 75rem) {
  .is-in-match > :global(header) { flex-wrap: nowrap }
  .is-in-match :global(h1) { overflow-x: clip; text-overflow: ellipsis; white-space: nowrap }
  .is-in-match :global(nav) { flex: none }
}

/* On a phone, a round that's being played fills the first screen. See folding.css. */
@media (max-width: 30rem) {
  main.is-folding { position: relative; display: flex; flex-direction: column; gap: .4rem; flex: 1; padding-block: .4rem }
  .is-folding > :global(header) { flex-wrap: nowrap; gap: .5rem; margin: 0 }
  .is-folding :global(h1) { min-width: 0; overflow: hidden; font-size: 1.15rem; text-overflow: ellipsis; white-space: nowrap }
  .is-folding :global(h1:has(+ p)) { line-height: 1.15 }
  .is-folding .place { margin: 0; font-size: .7rem; line-height: 1; white-space: nowrap }
  .is-folding .place span { display: none }
  .is-folding :global(nav) { flex: none; gap: 0; padding: .15rem }
  .is-folding :global(nav a) { padding: .25rem .55rem; font-size: .8rem }
  .is-folding > :global(.folding) { margin: 0 }
}
