.scorecard { min-width: 0; font-variant-numeric: tabular-nums }
.scorecard-panel { --gap: .5rem; gap: .5rem; padding: .8rem 1rem; text-align: start }
.scorecard-panel h2 { margin: 0 }

/* Its rows are short, so that six fit on the screen under the champion. */
.scorecard-panel :global(:is(th, td)) { height: 1.8rem; padding-block: 0 }

/* The columns share any spare width. If there's none, as for six on a phone, a long name is cut. */
.scorecard :global(table) { width: 100%; min-width: 0; table-layout: auto }
.scorecard :global(:is(th, td)) { width: auto; min-width: 1.9rem; padding-inline: .15rem; font-size: .875rem }
.scorecard :global(:is(th, td):first-child) { padding-inline-start: .5rem }
.scorecard :global(:is(th, td):last-child) { min-width: 3rem; padding-inline-end: .5rem }
.scorecard :global(th) { font-size: .75rem }
.scorecard :global(tr:has(.player > svg)) { --row-background: color-mix(in srgb, #f0bd48 24%, var(--background)) }

.player { display: grid; grid-auto-flow: column; grid-auto-columns: minmax(0, max-content); gap: .3rem; align-items: center }
.player > :global(svg) { color: #b9831a }
.name { overflow: hidden; text-overflow: ellipsis; white-space: nowrap }

@media (max-width: 30rem) {
  .scorecard-panel { padding-inline: .75rem }
}
