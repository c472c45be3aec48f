.welcome { display: grid; gap: 1.5rem 4rem; align-content: center; max-width: 66rem; min-height: 100dvh; margin-inline: auto; padding: 1.5rem }
h1 { margin-bottom: .5rem; font-size: clamp(2rem, 5vw, 2.5rem) }
hgroup p { font-size: 1.05rem }
a { white-space: nowrap }

@media (min-width: 56rem) {
  .welcome { grid-template-columns: minmax(0, 1fr) 26rem }
  .welcome > * { grid-column: 2 }
  .welcome > .picture { grid-area: 1 / 1 / span 2; align-self: center }
}
