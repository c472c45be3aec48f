.direction { display: flex; justify-content: space-between; margin: 0; padding-inline: 4.6rem .8rem; font-size: .75rem }

.lily-card {
  position: relative;
  display: grid;
  grid-template-columns: 3.2rem minmax(0, 1fr);
  gap: .6rem;
  padding: .6rem .7rem .2rem;
  border: 1px solid var(--border);
  border-radius: 1rem;
  background: var(--card);
}

.lily-card:has(.choose:enabled:hover) { border-color: var(--primary) }
.lily-card.chosen { border-color: var(--primary); box-shadow: 0 0 0 2px var(--primary) }

.choose { display: grid; gap: .1rem; align-content: start; justify-items: center; padding: 0; font-size: 1.75rem; opacity: 1 }
.choose small { color: var(--muted-foreground); font-size: .72rem; line-height: 1.1rem }

/* The whole card chooses its lily. */
.choose:enabled::after { content: ""; position: absolute; inset: 0; border-radius: 1rem }

.picker { display: grid; grid-template-columns: repeat(7, minmax(0, 1fr)); gap: .35rem; margin-top: .4rem }
.picker button { display: grid; gap: .15rem; justify-items: center; height: auto; padding: .6rem 0 .45rem; font-size: 1.25rem }
.picker small { color: inherit; font-size: .72rem }
.picker [aria-pressed=true] { background: var(--foreground); color: var(--background) }

.fold { height: auto; min-height: 2.9rem; font-size: 1rem; white-space: normal }

@media (max-width: 30rem) {
  .direction { padding-inline: .5rem }
  .lily-card { grid-template-columns: 2.5rem minmax(0, 1fr); gap: .4rem; padding: .45rem .45rem .1rem }
  .choose { font-size: 1.4rem }
}
