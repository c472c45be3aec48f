.direction { display: flex; justify-content: space-between; max-width: none; margin: 0; padding-inline: 4.6rem .8rem; font-size: .75rem }

.lily-card {
  position: relative;
  display: grid;
  grid-template-columns: 1.8em minmax(0, 1fr);
  gap: .6rem;
  padding: .6rem .7rem .2rem;
  border: 1px solid var(--border);
  border-radius: 1rem;
  background: var(--card);
  font-size: 1.75rem;
}

.lily-card.chosen { border-color: var(--primary); box-shadow: 0 0 0 2px var(--primary) }

@media (max-width: 30rem) {
  .direction { padding-inline: .5rem }
  .lily-card { gap: .4rem; padding: .45rem .45rem .1rem; font-size: 1.4rem }
}

.petals { display: grid; grid-template-columns: repeat(6, minmax(0, 1fr)); gap: .35rem; margin: 0; padding: 0; font-size: .875rem; list-style: none }
li { display: grid; gap: .1rem; margin: 0; text-align: center }
.caption { min-height: 1.1rem; overflow: hidden; color: var(--muted-foreground); font-size: .72rem; line-height: 1.1rem; text-overflow: ellipsis; white-space: nowrap }

/* This sits on its petal's corner. It takes no room, and presses go through it. */
.new {
  position: absolute;
  z-index: 1;
  justify-self: end;
  margin: -.4rem -.15rem 0 0;
  padding-inline: .3rem;
  border-radius: 1rem;
  background: var(--primary);
  color: var(--primary-foreground);
  font-size: .62rem;
  font-weight: 700;
  line-height: .85rem;
  pointer-events: none;
}

.petal {
  display: grid;
  place-content: center;
  justify-items: center;
  height: 3.1rem;
  border: 1.5px solid var(--crease);
  border-radius: 1.4rem .3rem;
  color: var(--ink);
  font-size: 1.05rem;
}

.word { font-size: .72rem; font-weight: 600; line-height: 1.2 }

/* The crease runs from tip to tip. */
.readable { background: linear-gradient(to top left, var(--paper-shade) 50%, var(--paper) 50%) }
.covered { background: color-mix(in srgb, var(--paper) 28%, var(--card)); color: var(--foreground) }
.proposed { border-style: dashed; border-width: 2px; border-color: var(--foreground); background: var(--paper) }
.skipped { border-color: var(--border); background: var(--muted); color: var(--muted-foreground) }
.skipped .word { text-decoration: line-through }
.missing { border: 1.5px dashed var(--border) }

.hidden, .guessed {
  background: repeating-linear-gradient(135deg, color-mix(in srgb, var(--crease) 22%, transparent) 0 2px, transparent 2px 8px);
  color: var(--muted-foreground);
}

.guessed { color: var(--foreground); font-style: italic }
.hidden .word { font-size: 1.1rem }

@media (max-width: 30rem) {
  .petals { gap: .25rem }
  .new { margin-top: -.5rem; font-size: .56rem; line-height: .7rem }
  .word { font-size: .64rem; letter-spacing: -.02em }
}
