/* A smaller window has too little width for this, so there it wraps. */
@media (min-width: 75rem) {
  .one-line { display: grid; grid-auto-flow: column; grid-auto-columns: minmax(auto, max-content); column-gap: .25em; white-space: nowrap }
  .winner { min-width: 0; overflow-x: clip; text-overflow: ellipsis }
}
