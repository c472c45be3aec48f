.pond-cards {
  display: grid;
  grid-template-columns: repeat(auto-fill, minmax(min(100%, 20rem), 1fr));
  gap: 1rem;
  padding: 0;
  list-style: none;
}

.pond-card { position: relative; margin: 0; overflow: hidden; border: 1px solid var(--border); border-radius: 1.1rem; background: var(--card) }
.pond-card:hover, .pond-card.yours { border-color: var(--primary) }
.pond-card.yours { box-shadow: 0 0 0 1.5px var(--primary) }

.about { display: grid; gap: .4rem; justify-items: start; padding: 1rem 1.1rem; overflow-wrap: anywhere }
.about h2, .about p { margin: 0 }

/* The whole card is its link. */
.about a { color: inherit; text-decoration: none }
.about a::after { content: ""; position: absolute; inset: 0 }
