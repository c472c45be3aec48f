// Where the lilies will begin the next round. The host can move them.
import icons { Icon }
import ../../share/grid { Square }
import ../../share/lilies { Arrangement, Lily }
import ../../src/hosting
import ../../src/ponds { PondView }
import ./board { Afloat, Board, Lilies }
import ./flower { LilyIcon }

pub view Floating(pond: PondView) {
  var held = Lily.pink
  live arrangement = pond.arrangement

  fn turn() { await Server.hosting.turn_lily(pond.id, @held) }

  fn press(square: Square) {
    match @arrangement.lily_on(square) {
      some(lily) if lily != @held => @held = lily
      some(_) => await turn()
      none => await Server.hosting.float_lily(pond.id, @held, square)
    }
  }

  <div class="stack">
    <div class="surface">
      <Board>
        <Lilies
          afloat={Lily.all.map(lily => Afloat { lily, pose: @arrangement.pose(lily) })}
          highlighted={if pond.is_host { @held } else { none }}
        />
      </Board>
      if pond.is_host {
        <div class="squares">
          for square in grid.squares().filter(lilies.is_open_water) key square.name() {
            <button
              class="plain"
              aria-label={square_label(@arrangement, @held, square)}
              on.click={await press(square)}
            ></button>
          }
        </div>
      }
    </div>
    if pond.is_host {
      <div class="row tools">
        <div class="segmented" role="group" aria-label="Lily to move">
          for lily in Lily.all {
            <button
              aria-label="{lily.title} lily"
              aria-pressed={lily == @held}
              on.click={@held = lily}
            >
              <LilyIcon lily={lily}/>
              <span class="wide-only">{lily.title}</span>
            </button>
          }
        </div>
        <button on.click={await turn()}>
          <Icon name={icons.rotate_cw}/>
          "Turn it"
        </button>
      </div>
      <p class="muted">
        "Choose a lily, and then a square to float it on. Its leaf points forward."
      </p>
    }
  </div>
}

fn square_label(arrangement: Arrangement, held: Lily, square: Square) -> Text {
  match arrangement.lily_on(square) {
    some(lily) if lily != held => "Choose the {lily.name} lily"
    some(_) => "Turn the {held.name} lily"
    none => "Float the {held.name} lily on {square.name()}"
  }
}
