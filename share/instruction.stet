// What can be written on a petal.
import ./grid { Pose }

pub table Instruction | title: Str {
  drift               | "Drift forward"
  glide               | "Glide forward two"
  back                | "Drift back"
  left                | "Turn left"
  right               | "Turn right"
  around              | "Turn around"
  skip                | "Skip the next petal"
}

// Where a lily is once it has followed this instruction. What a skip does to the next petal is in
// opening.stet.
pub fn Instruction.apply(self, pose: Pose) -> Pose {
  match self {
    :drift => pose.drifted(1)
    :glide => pose.drifted(2)
    :back => pose.drifted(-1)
    :left => pose.turned_right().turned_right().turned_right()
    :right => pose.turned_right()
    :around => pose.turned_right().turned_right()
    :skip => pose
  }
}
