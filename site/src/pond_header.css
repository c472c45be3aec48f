header { align-items: center; row-gap: .5rem }
hgroup { min-width: 0 }
h1 { overflow-wrap: anywhere }
nav { display: flex; gap: .25rem; padding: .25rem; border-radius: 2rem; background: var(--muted) }
a { padding: .35rem .9rem; border-radius: 2rem; color: var(--muted-foreground); font-weight: 500; text-decoration: none }
a:hover { color: var(--foreground) }
a[aria-current] { background: var(--card); color: var(--foreground); box-shadow: 0 1px 2px #0002 }
