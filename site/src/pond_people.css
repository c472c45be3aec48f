.people li { display: flex; gap: .75rem; align-items: center }
.name { flex: 1; min-width: 0; overflow-wrap: anywhere }
