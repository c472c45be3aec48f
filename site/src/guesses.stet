// What a player thinks is on the petals that they can't read. Guesses stay on their device.
import json { Json }
import ../../share/instruction { Instruction }
import ../../share/lilies { Lily }

// `layer` counts from the innermost petal.
pub data Guess { lily: Lily, layer: Int, instruction: Instruction }

// Each pond has one of these, so a new round's guesses replace the last one's.
pub data Notepad { round_number: Int = 0, guesses: List<Guess> = [] }

pub Notepad is Json

pub fn find(guesses: [Guess], lily: Lily, layer: Int) -> Instruction? {
  guesses.first_where(guess => guess.lily == lily and guess.layer == layer)?.instruction
}

pub fn Notepad.for_round(self, round_number: Int) -> List<Guess> {
  if @round_number == round_number { @guesses } else { [] }
}

// With no instruction, this rubs the guess out.
pub fn Notepad.write(
  edit self,
  round_number: Int,
  lily: Lily,
  layer: Int,
  instruction: Instruction?,
) {
  @guesses = @for_round(round_number).filter(guess => guess.lily != lily or guess.layer != layer)
  @round_number = round_number
  if instruction is some(words) { @guesses.push(Guess { lily, layer, instruction: words }) }
}
