.invitation { display: grid; gap: .75rem; width: 100%; max-width: 28rem; margin-inline: auto; padding: 0 0 1.5rem; overflow: hidden; text-align: center }
h1, p, a, button { margin: 0 1.5rem; overflow-wrap: anywhere }
p.muted { margin-top: .5rem }
