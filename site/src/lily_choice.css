.choose { display: grid; gap: .1rem; align-content: start; justify-items: center; padding: 0; font-size: inherit; opacity: 1 }
.choose small { color: var(--muted-foreground); font-size: .72rem; line-height: 1.1rem }

/* The whole card chooses its lily, apart from the petals that can be guessed at. */
.choose:enabled::after { content: ""; position: absolute; inset: 0; border-radius: 1rem }
.choose:enabled:hover::after { box-shadow: 0 0 0 1.5px var(--primary) }
.guess { position: relative; display: block; width: 100%; height: auto; padding: 0; border-radius: 1.4rem .3rem }
