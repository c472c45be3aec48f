// A pond's name, and the links between its screens.
import router
import ../../share/isolation { isolated }
import ../../src/ponds { PondView }

// The children go under the name.
pub view PondHeader(pond: PondView, children: view()) {
  // This takes the place of the screen's own title, for someone who is in another tab.
  if pond.is_your_turn { <title>"Your turn at {isolated(pond.name)}"</title> }
  <header>
    <hgroup><h1>{isolated(pond.name)}</h1>children()</hgroup>
    if pond.latest_round > 0 {
      <nav aria-label="This pond">
        <PondLink to="/ponds/{pond.id}">"Gathering"</PondLink>
        <PondLink to="/ponds/{pond.id}/rounds/{pond.latest_round}">
          "Round {pond.latest_round}"
        </PondLink>
        <PondLink to="/ponds/{pond.id}/scores">"Scores"</PondLink>
      </nav>
    }
  </header>
}

view PondLink(to: Href, children: view()) {
  <a href={to} aria-current={if router.url == "{to}" { "page" }}>
    children()
  </a>
}
