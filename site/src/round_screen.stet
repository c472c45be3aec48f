// One round of a pond.
import ../../src/ponds
import ../../src/rounds
import ./folding { Folding }
import ./layout { Shell }
import ./pond_header { PondHeader }

view RoundScreen(id: Text, number: Int) at "/ponds/{id}/rounds/{number}" in Shell {
  live pond = await Server.ponds.one(id)
  live round = await Server.rounds.one(id, number)

  <title>
    "{if @round.is_your_turn() { "Your turn" } else { "Round {number}" }} at {@pond.name}"
  </title>
  <main class="flow">
    <PondHeader pond={@pond}/>
    <Folding round={@round}/>
  </main>
}
