.direction { display: flex; justify-content: space-between; margin: 0; padding-inline: 4.6rem .8rem; font-size: .75rem }

.choose { display: grid; gap: .1rem; align-content: start; justify-items: center; padding: 0; font-size: inherit; opacity: 1 }
.choose small { color: var(--muted-foreground); font-size: .72rem; line-height: 1.1rem }

/* The whole card chooses its lily. */
.choose:enabled::after { content: ""; position: absolute; inset: 0; border-radius: 1rem }
.choose:enabled:hover::after { box-shadow: 0 0 0 1.5px var(--primary) }

.picker { display: grid; grid-template-columns: repeat(7, minmax(0, 1fr)); gap: .35rem; margin-top: .4rem }
.picker button { display: grid; gap: .15rem; justify-items: center; height: auto; padding: .6rem 0 .45rem; font-size: 1.25rem }
.picker small { color: inherit; font-size: .72rem }
.picker [aria-pressed=true] { background: var(--foreground); color: var(--background) }

.fold { height: auto; min-height: 2.9rem; font-size: 1rem; white-space: normal }

@media (max-width: 30rem) {
  .direction { padding-inline: .5rem }
}
