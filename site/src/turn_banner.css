.order { display: flex; flex-wrap: wrap; gap: .3rem; margin: 0; padding: 0; list-style: none }
.order li { display: flex; gap: .35rem; align-items: center; margin: 0; padding: .15rem .6rem .15rem .15rem; border-radius: 2rem; font-size: .85rem }
.order li:first-child { background: var(--card); box-shadow: 0 0 0 2px var(--primary); font-weight: 600 }
.name { max-width: 6rem; overflow: hidden; text-overflow: ellipsis; white-space: nowrap }

/* On a phone the order of turns keeps to one line, which the clock shares if there's room. */
@media (max-width: 30rem) {
  .banner { display: flex; flex-wrap: wrap; gap: .25rem .5rem; align-items: center; justify-content: space-between; padding: .45rem .7rem }
  [role=status] { width: 100% }
  h2 { overflow: hidden; font-size: 1.1rem; text-overflow: ellipsis; white-space: nowrap }
  p { font-size: .75rem }
  .order { flex-wrap: nowrap; gap: .15rem; max-width: 100% }
  .order li { flex: 1 1 0; min-width: 0; max-width: max-content; gap: .2rem; padding: .1rem .3rem .1rem .1rem; font-size: .75rem }
  .order :global(.avatar) { flex: none; width: 1.25rem; height: 1.25rem; font-size: .55rem }
}
