.columns { --column-width: 32rem; align-items: start }

/* A long name wraps, so that it doesn't push the last column out of view. The figures' columns
   are as narrow as their headings, so that an ordinary name needn't. */
.standings :global(thead th:not(:first-child)) { width: 0; padding-inline-start: 0 }
.name { min-width: 4rem; overflow-wrap: anywhere; white-space: normal }
.row { flex-wrap: nowrap }
.row-link { color: var(--primary-text); font-weight: 500 }
.place { display: block }

article { min-width: 0; margin: 0 }
article h3 { margin: 0; overflow-wrap: anywhere }
article a { font-size: .85rem }

@media (max-width: 30rem) {
  .matches { padding-inline: .75rem }
}
