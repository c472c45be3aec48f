[role=timer] { font-variant-numeric: tabular-nums }

@media (max-width: 30rem) {
  .clock { --gap: .2rem .5rem; max-width: 100% }
  .clock > * { display: block; max-width: 100%; overflow: hidden; text-overflow: ellipsis }
  .clock > button { max-width: 45% }
}
