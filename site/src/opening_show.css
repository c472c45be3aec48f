/* This leaves room for the longest commentary, so that nothing moves while the lilies open. */
.banner { min-height: 5.6rem; align-items: center }
.verdict { display: flex; flex-wrap: wrap; justify-content: space-between }
.verdict > :global(.break-note) { flex-basis: 100%; font-size: .85rem }
.verdict > div { min-width: 0 }
.verdict h2 { font-size: 1.6rem }
.verdict h2.long { font-size: 1.1rem }

.playback { display: flex; gap: .75rem; align-items: center }
.playback button { flex: none; min-width: 6rem }
.playback input { flex: 1; min-width: 0 }

.landing { display: grid; gap: .1rem; align-content: start; justify-items: center }
.landing small { color: var(--muted-foreground); font-size: .72rem; line-height: 1.1rem }

.placings { display: grid; grid-template-columns: repeat(auto-fill, minmax(10rem, 1fr)); gap: .4rem; margin: 0; padding: 0; list-style: none }
.placings li { display: flex; gap: .5rem; align-items: center; margin: 0; padding: .35rem .5rem; border-radius: .8rem }
.placings div { display: grid; min-width: 0 }
.placings strong { overflow: hidden; text-overflow: ellipsis; white-space: nowrap }
.placings small { color: var(--muted-foreground) }
.placings .winner { background: color-mix(in srgb, #f0bd48 24%, var(--background)); box-shadow: inset 0 0 0 1.5px #d9a128 }
