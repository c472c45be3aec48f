.catch-up { padding: .6rem 1.1rem; border-radius: 1rem; background: var(--muted) }
h2 { margin: 0; font-size: 1.1rem; line-height: 1.6rem }
ol { margin: 0; padding-inline-start: 1.6rem; font-size: .875rem; line-height: 1.4rem }
li { margin: 0; overflow-wrap: anywhere }
li::marker { color: var(--muted-foreground) }
