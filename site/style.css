@import "stet/look";

@palette { color: #b0356b; gray: warm }

:root {
  --radius: .75rem;
  --font-heading: "Iowan Old Style", "Palatino Linotype", Palatino, Georgia, serif;

  --water: light-dark(#3a939b, #1f6570);
  --deep-water: light-dark(#21707f, #124654);
  --shore: light-dark(#b5cc98, #39563a);
  --bank: light-dark(#e2ebcf, #24331f);
  --bank-text: light-dark(#4d6140, #a9bf98);
}

/* Each lily's paper. It's the same in the dark, so --ink is always readable on it. */
.lily-pink { --paper: #fbc4d8; --paper-shade: #ef93b6; --crease: #c9588a; --ink: #5e1533 }
.lily-gold { --paper: #fde392; --paper-shade: #f0bd48; --crease: #b9831a; --ink: #513703 }
.lily-white { --paper: #fff; --paper-shade: #d6dcee; --crease: #8791b3; --ink: #2a3150 }

h1 { font-size: clamp(1.6rem, 4vw, 2.1rem) }
h2 { font-family: var(--font-heading); font-size: 1.3rem }
.brand { font-family: var(--font-heading) }

/* A screen with a pond has a banner, the pond and then its controls. On a wide screen the pond is
   beside the other two, and never outgrows the window. */
.pondside { display: grid; gap: .75rem 2rem; align-items: start; grid-template-columns: minmax(0, 1fr) }
.controls { display: grid; gap: .6rem; grid-template-columns: minmax(0, 1fr) }

@media (min-width: 56rem) {
  .pondside { grid-template: auto 1fr / minmax(20rem, min(52%, 100dvh - 11rem)) minmax(0, 1fr) }
  .pondside > * { grid-column: 2 }
  .pondside > :nth-child(2) { grid-area: 1 / 1 / span 2 }
}

/* The look keeps room for a bar along the bottom of a phone, which this app doesn't have. */
@media (max-width: 30rem) {
  .shell:has(> .is-folding) { display: flex; flex-direction: column; min-height: 100dvh; padding-bottom: 0 }
}

.banner { display: grid; gap: .6rem; padding: .8rem 1.1rem; border-radius: 1rem; background: var(--muted) }
.banner h2, .banner p { margin: 0; overflow-wrap: anywhere }
.banner.yours { background: color-mix(in srgb, var(--primary) 13%, var(--background)) }
.banner.yours h2 { color: var(--primary-text) }

.sign-in { width: 100% }
.sign-in button { width: 100% }
.sign-in a { justify-self: center }
.signed-out { visibility: hidden }
.sign-in-again { width: 26rem; border: 0; background: none; box-shadow: none }
.sign-in-again[open] { display: grid; gap: 1rem }
.sign-in-again > .row { order: -1 }
.sign-in-again::backdrop { background: var(--background) }
fieldset[name=code] { display: contents }
