.direction { display: flex; justify-content: space-between; margin: 0; padding-inline: 4.6rem .8rem; font-size: .75rem }

.picker { display: grid; grid-template-columns: repeat(7, minmax(0, 1fr)); gap: .35rem; margin-top: .4rem }
.picker button { display: grid; gap: .15rem; justify-items: center; height: auto; padding: .6rem 0 .45rem; font-size: 1.25rem }
.picker small { color: inherit; font-size: .72rem }
.picker [aria-pressed=true] { background: var(--foreground); color: var(--background) }

.fold { height: auto; min-height: 2.9rem; font-size: 1rem; white-space: normal }
.forecast { min-height: 2.6em; margin: 0; font-size: .85rem; text-align: center }

@media (max-width: 30rem) {
  .direction { padding-inline: .5rem }
}
