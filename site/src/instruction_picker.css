.picker { display: grid; grid-template-columns: repeat(7, minmax(0, 1fr)); gap: .35rem; margin-top: .4rem }
.picker button { display: grid; gap: .15rem; justify-items: center; height: auto; padding: .6rem 0 .45rem; font-size: 1.25rem }
.picker small { color: inherit; font-size: .72rem }
.picker [aria-pressed=true] { background: var(--foreground); color: var(--background) }
