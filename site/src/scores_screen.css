.columns { align-items: start }
.row { flex-wrap: nowrap }
.row-link { color: var(--primary-text); font-weight: 500 }
.place { display: block }

.cards { display: grid; grid-template-columns: repeat(auto-fill, minmax(min(100%, 24rem), 1fr)); gap: 1rem; align-items: start }
.cards > .card { --gap: .6rem; gap: .6rem; min-width: 0; padding: .9rem 1rem }
.cards h3 { margin: 0; overflow-wrap: anywhere }
.cards a { font-size: .85rem }

@media (max-width: 30rem) {
  .cards > .card { padding-inline: .5rem }
}
