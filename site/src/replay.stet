// An opening, part of the way through. The lilies open one after another, a petal at a time.
import ../../share/lilies { Lily, petals_each }
import ../../share/opening { Step }
import ../../share/outcome { Course }

pub const length = 3 * petals_each

// The courses once `opened` petals in all have been opened.
pub fn so_far(courses: [Course], opened: Int) -> List<Course> {
  // The winner is announced at the end, so by then no step may be left out.
  claim if opened == length and courses.all(course => course.steps.size <= 6) { result == courses }

  courses.map(course => {
    count = (opened - Int(course.lily) * petals_each).clamp(0, course.steps.size)
    Course { ..course, steps: course.steps[..count] }
  })
}

// The course that was the last to take a step.
pub fn moving(courses: [Course]) -> Course? {
  courses.last_where(course => not course.steps.is_empty())
}

// Says what a course's latest step did.
pub fn describe(course: Course) -> Text {
  step = course.steps.last() else return ""
  if step.is_skipped { return "“{step.instruction.title}” is skipped." }
  before = opening.pose_after(course.start, course.steps[..course.steps.size - 1])
  effect = match step.instruction {
    :skip if course.steps.size == petals_each => "There's none left to skip."
    :skip => "The next petal will do nothing."
    :left | :right | :around => "It faces {step.pose.heading.name}."
    _ if step.pose == before => "The bank is in the way."
    else => "It reaches {step.pose.square.name()}."
  }

  "{step.instruction.title}. {effect}"
}
