.fold { height: auto; min-height: 2.9rem; font-size: 1rem; white-space: normal }
.forecast { min-height: 2.6em; margin: 0; font-size: .85rem; text-align: center }
