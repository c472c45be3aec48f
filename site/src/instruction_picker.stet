// A button for each instruction.
import ../../share/instruction { Instruction }
import ./petal_row { InstructionIcon }

pub view InstructionPicker(
  chosen: Instruction?,
  is_disabled: Bool = false,
  on.choose: Instruction,
) {
  <div class="picker" role="group" aria-label="Instruction">
    for instruction in Instruction.all {
      <button
        aria-label={instruction.title}
        data-tip={instruction.title}
        aria-pressed={chosen == instruction}
        disabled={is_disabled}
        on.click={on.choose(instruction)}
      >
        <InstructionIcon instruction={instruction}/>
        <small>{instruction.word}</small>
      </button>
    }
  </div>
}
