.place { color: var(--muted-foreground) }
.place strong { color: var(--foreground) }
main > .place { margin-block: .25rem -.5rem }
.below { max-width: 32rem; margin-inline: auto }

/* On a phone, a round that's being played fills the first screen. See folding.css. */
@media (max-width: 30rem) {
  main.is-folding { position: relative; display: flex; flex-direction: column; gap: .4rem; flex: 1; padding-block: .4rem }
  .is-folding > :global(header) { flex-wrap: nowrap; gap: .5rem; margin: 0 }
  .is-folding :global(h1) { min-width: 0; overflow: hidden; font-size: 1.15rem; text-overflow: ellipsis; white-space: nowrap }
  .is-folding > .place { margin: -.3rem 0 -.2rem; font-size: .75rem; line-height: 1.2 }
  .is-folding :global(nav) { flex: none; gap: 0; padding: .15rem }
  .is-folding :global(nav a) { padding: .25rem .55rem; font-size: .8rem }

  /* The scorecard follows the first screen, and takes none of its height. */
  .is-folding > .below { position: absolute; inset: 100% 0 auto; margin: 0; padding: .5rem }
}
