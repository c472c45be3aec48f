// What can be written on a petal.
import ./grid { Pose }

pub table Instruction | title: Str            | word: Str {
  drift               | "Drift forward"       | "Drift"
  glide               | "Glide forward two"   | "Glide"
  back                | "Drift back"          | "Back"
  left                | "Turn left"           | "Left"
  right               | "Turn right"          | "Right"
  around              | "Turn around"         | "Around"
  skip                | "Skip the next petal" | "Skip"
}

// Where a lily is once it has followed this instruction. What a skip does to the next petal is in
// opening.stet.
pub fn Instruction.apply(self, pose: Pose) -> Pose {
  match self {
    :drift => pose.drifted(1)
    :glide => pose.drifted(2)
    :back => pose.drifted(-1)
    :left => pose.turned_right().turned_right().turned_right()
    :right => pose.turned_right()
    :around => pose.turned_right().turned_right()
    :skip => pose
  }
}
