.scorecard { min-width: 0; font-variant-numeric: tabular-nums }
.scorecard-panel { --gap: .5rem; gap: .5rem; padding: .8rem 1rem; text-align: start }
.scorecard-panel h2 { margin: 0 }

/* The rounds and the total keep their room, so six fit on a phone. A long name takes what's left. */
.scorecard :global(table) { width: 100%; min-width: 0; table-layout: fixed }
.scorecard :global(:is(th, td)) { width: 1.9rem; padding-inline: .15rem; font-size: .875rem }
.scorecard :global(:is(th, td):first-child) { width: auto; padding-inline-start: .5rem }
.scorecard :global(:is(th, td):last-child) { width: 3rem; padding-inline-end: .5rem }
.scorecard :global(th) { font-size: .75rem }
.scorecard :global(tr:has(.player > svg)) { --row-background: color-mix(in srgb, #f0bd48 24%, var(--background)) }

.player { display: flex; gap: .3rem; align-items: center }
.player > :global(svg) { flex: none; color: #b9831a }
.name { overflow: hidden; text-overflow: ellipsis; white-space: nowrap }

@media (max-width: 30rem) {
  .scorecard-panel { padding-inline: .75rem }
}
