// Whose turn it is, and who follows.
import avatar { Avatar }
import ../../share/isolation { isolated }
import ../../share/lilies { Lily, petals_each }
import ../../share/round_view { RoundView }
import ./turn_clock { TurnClock }

pub view TurnBanner(round: RoundView, is_host: Bool, is_in_match: Bool) {
  current = round.players.first() else return

  <div class="banner" class.yours={current.is_you}>
    <div role="status">
      <h2>
        if current.is_you { "Your turn" } else { "{isolated(current.name)} is folding" }
      </h2>
      <p>
        "Petal {round.petal_count() + 1} of {Lily.all.size * petals_each}. {aim(round, is_in_match)}"
      </p>
    </div>
    <ol class="order" aria-label="Order of turns">
      for player in round.players {
        <li><Avatar name={player.name}/><span class="name">{player.who().label()}</span></li>
      }
    </ol>
    <TurnClock round={round} current={current} is_host={is_host}/>
  </div>
}

fn aim(round: RoundView, is_in_match: Bool) -> Text {
  when = if is_in_match { "after the match" } else { "in the next round" }
  spot = round.you()?.spot else return "You're watching, and will play {when}."
  "Steer any lily toward your secret spot, {spot.name()}."
}
