.surface { position: relative }

/* This covers the open water, which begins 150 of the drawing's 800 units from each edge. */
.squares { position: absolute; inset: 18.75%; display: grid; grid-template: repeat(5, 1fr) / repeat(5, 1fr) }
.squares button { min-width: 0; min-height: 0; height: auto; padding: 0; border-radius: 12%; cursor: pointer }
.squares button:hover { background: #fff3 }

.tools { justify-content: center }
p { text-align: center }
