// The first screen lists a person's ponds, and lets them make another.
import router
import ../../share/isolation { isolated }
import ../../src/ponds { ListedPond }
import ./flower { LilyStrip }
import ./layout { Shell }
import ./wording

view HomeScreen() at "/" in Shell {
  live ponds = await Server.ponds.mine()
  live waiting = @ponds.count(pond => pond.round?.is_your_turn() == true)

  <title>
    if @waiting > 0 { "Your turn at {@waiting.with_noun("pond", "ponds")}" } else { "Your ponds" }
  </title>
  <main class="flow">
    <header>
      <h1>"Your ponds"</h1>
      <NewPondForm/>
    </header>
    if @ponds.is_empty() {
      <p class="empty">
        "You aren't at any pond yet. Make one to play with friends or with the frog, or open a link that a friend has sent you."
      </p>
    }
    <ul class="pond-cards">
      for pond in @ponds { <PondCard pond={pond}/> }
    </ul>
  </main>
}

view NewPondForm() {
  <form
    class="row"
    on.submit={
      id = await Server.ponds.create(form)
      form.reset()
      router.push("/ponds/{id}")
    }
  >
    <div>
      <input name="name" aria-label="Name a new pond" placeholder="Name a new pond" required/>
    </div>
    <button class="primary">"Make a pond"</button>
  </form>
}

view PondCard(pond: ListedPond) {
  live is_your_turn = pond.round?.is_your_turn() == true

  <li class="pond-card" class.yours={@is_your_turn}>
    <LilyStrip folded={pond.round?.lilies.map(lily => lily.petals.size)}/>
    <div class="about">
      <h2><a href={destination(pond)}>{isolated(pond.name)}</a></h2>
      <p class="muted">{wording.list(pond.member_names.map(name => isolated(name)))}</p>
      <span class="badge" class.primary={@is_your_turn}>{status(pond)}</span>
    </div>
  </li>
}

fn destination(pond: ListedPond) -> Href {
  if pond.round is some(round) and round.stage is not :called_off {
    return "/ponds/{pond.id}/rounds/{round.turn.round_number}"
  }

  "/ponds/{pond.id}"
}

// This doesn't name a winner, which would spoil the opening for someone who missed it.
fn status(pond: ListedPond) -> Text {
  round = pond.round else return "Gathering"
  match round.stage {
    :folding if round.is_your_turn() => "Your turn"
    :folding => "{isolated(round.players[0].name)} is folding"
    :opened if pond.match_in_play is some(it) => wording.progress(it.begun, it.length)
    :opened => "Round {round.turn.round_number} has opened"
    :called_off => "Round {round.turn.round_number} was called off"
  }
}
