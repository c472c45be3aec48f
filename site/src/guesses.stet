// What a player thinks is on the petals that they can't read. Guesses stay on their device.
import json { Json }
import page { Storage }
import ../../share/instruction { Instruction }
import ../../share/lilies { Lily }
import ../../share/round_view { Turn }

// `layer` counts from the innermost petal.
pub data Guess { lily: Lily, layer: Int, instruction: Instruction }

// Each pond has one of these, so a new round's guesses replace the last one's.
data Notepad { round_number: Int, guesses: List<Guess> }

Notepad is Json

pub fn find(guesses: [Guess], lily: Lily, layer: Int) -> Instruction? {
  guesses.first_where(guess => guess.lily == lily and guess.layer == layer)?.instruction
}

// With no instruction, this rubs the guess out.
pub fn replaced(
  guesses: [Guess],
  lily: Lily,
  layer: Int,
  instruction: Instruction?,
) -> List<Guess> {
  others = guesses.filter(guess => guess.lily != lily or guess.layer != layer)
  if instruction is some(words) {
    others + [Guess { lily, layer, instruction: words }]
  } else {
    others
  }
}

pub fn load(turn: Turn) -> List<Guess> {
  text = Storage.get(:local, "guesses:{turn.pond_id}") else return []
  notepad = json.try_decode<Notepad>(text) else return []
  if notepad.round_number == turn.round_number { notepad.guesses } else { [] }
}

// If the device has no room, the guesses still last until the player leaves the screen.
pub fn save(turn: Turn, guesses: List<Guess>) {
  notepad = Notepad { round_number: turn.round_number, guesses }
  _ = Storage.set(:local, "guesses:{turn.pond_id}", json.encode(notepad))
}
