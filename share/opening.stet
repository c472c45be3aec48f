// How a lily opens. A lily's petals are always listed in the order that they were folded, so the
// outermost is last.
import ./grid { Pose }
import ./instruction { Instruction }

// One petal's part in an opening. `pose` is where the lily is afterward.
pub data Step { instruction: Instruction, is_skipped: Bool, pose: Pose }

// Opens a lily from the outside in, and returns a step for each petal.
pub fn open(start: Pose, petals: [Instruction]) -> List<Step> {
  claim never panics
  claim result.size == petals.size

  // Instructions run strictly from newest to oldest.
  claim every i in 0..petals.size { result[i].instruction == petals[petals.size - 1 - i] }

  // A petal is skipped just when it follows a skip that wasn't itself skipped.
  claim every i in 0..petals.size { result[i].is_skipped == follows_a_working_skip(result, i) }

  // A skipped petal leaves the lily as it was, and any other is followed.
  claim every i in 0..petals.size { moves_as_told(start, result, i) }

  claim pose_after(start, result) == destination(start, petals)

  var steps = List<Step>(), pose = start, is_skipped = false
  for opened in 0..petals.size {
    invariant steps.size == opened and pose == pose_after(start, steps)
    invariant destination(start, petals) == destination(
      pose,
      petals[..max(petals.size - opened - (if is_skipped { 1 } else { 0 }), 0)],
    )

    instruction = petals[petals.size - 1 - opened]
    if not is_skipped { pose = instruction.apply(pose) }
    steps.push(Step { instruction, is_skipped, pose })
    is_skipped = instruction is :skip and not is_skipped
  }

  steps
}

// Where a lily ends up, put another way: a skip is torn off along with the petal just inside it.
pub spec fn destination(pose: Pose, petals: [Instruction]) -> Pose {
  outermost = petals.last() else return pose
  if outermost is :skip { return destination(pose, petals[..max(petals.size - 2, 0)]) }
  destination(outermost.apply(pose), petals[..petals.size - 1])
}

spec fn follows_a_working_skip(steps: [Step], i: Int) -> Bool {
  i > 0 and steps[i - 1].instruction is :skip and not steps[i - 1].is_skipped
}

spec fn moves_as_told(start: Pose, steps: [Step], i: Int) -> Bool {
  before = if i == 0 { start } else { steps[i - 1].pose }
  steps[i].pose == if steps[i].is_skipped { before } else { steps[i].instruction.apply(before) }
}

// Where a lily is after these steps.
pub fn pose_after(start: Pose, steps: [Step]) -> Pose { steps.last()?.pose else start }

// Whatever is written on a skipped petal, even another skip, the lily is in the same place at each
// step `at` of its opening.
pub proof fn skipped_petals_have_no_effect(
  start: Pose,
  petals: [Instruction],
  rewritten: [Instruction],
  at: Int,
) {
  require rewritten.size == petals.size and 0 <= at < petals.size
  require every i, step in open(start, petals) {
    step.is_skipped or rewritten[petals.size - 1 - i] == step.instruction
  }

  claim open(start, rewritten)[at].pose == open(start, petals)[at].pose
  claim open(start, rewritten)[at].is_skipped == open(start, petals)[at].is_skipped

  if at > 0 {
    skipped_petals_have_no_effect(start, petals, rewritten, at - 1)
  }
}
