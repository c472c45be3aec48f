.people li { display: flex; gap: .75rem; align-items: center }
.name { flex: 1; min-width: 0; overflow-wrap: anywhere }
.card { --gap: .6rem; gap: .6rem; padding: 1rem 1.1rem }
input { flex: 1 1 10rem; width: auto; min-width: 0 }
