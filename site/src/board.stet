// The pond, drawn from above. A square is 100 units wide, and the bank lies outside the grid.
import ../../share/grid { Heading, Pose, Square }
import ../../share/isolation
import ../../share/lilies { Lily }
import ../../share/outcome { Course }
import ../../share/who { Who }
import ./flower { Heart, Leaf, Petals }
import ./wording

// A lily as it's to be drawn. `folded` is how many petals it has.
pub data Afloat { key lily: Lily, pose: Pose, folded: Int = lilies.petals_each }

pub fn center(square: Square) -> (Int, Int) { (square.column * 100 + 50, square.row * 100 + 50) }

// The children are drawn on the water, in the order given.
pub view Board(children: view()) {
  <svg class="board" viewBox="-50 -50 800 800" role="group" aria-label="The pond">
    <g aria-hidden="true">
      <rect class="bank" x="-50" y="-50" width="800" height="800" rx="48"/>
      <rect class="water" x="-6" y="-6" width="712" height="712" rx="26"/>
      <rect class="deep" x="70" y="70" width="560" height="560" rx="200"/>
      for line in 0..grid.size {
        if line > 0 {
          <path class="rule" d="M{line * 100} 0 V700 M0 {line * 100} H700"/>
        }
        <text class="coordinate" x={line * 100 + 50} y="-19">{grid.column_name(line)}</text>
        <text class="coordinate" x="-28" y={line * 100 + 58}>"{line + 1}"</text>
      }
      <Reeds x={722} y={742}/>
      <Reeds x={728} y={215}/>
      <Reeds x={104} y={746}/>
    </g>
    children()
  </svg>
}

view Reeds(x: Int, y: Int) {
  <g class="reeds" transform="translate({x} {y})">
    <path d="M0 0 Q-2 -30 -14 -52 M2 0 Q4 -36 0 -66 M4 0 Q8 -20 16 -38 M-2 0 Q-10 -14 -24 -22"/>
    <path class="cattail" d="M1 -54 L-1 -72 M-11 -46 L-18 -59"/>
  </g>
}

// A player's landing spot.
pub view Spot(square: Square, is_yours: Bool) {
  (x, y) = center(square)

  <g class="spot" class.yours={is_yours} transform="translate({x} {y})">
    <rect x="-45" y="-45" width="90" height="90" rx="18"/>
    <circle cy="-9" r="21"/>
    <circle class="middle" cy="-9" r="7"/>
  </g>
}

// This is apart from the spot so that it can be drawn over a lily that lands there.
pub view SpotLabel(square: Square, player: Who, is_winner: Bool = false) {
  (x, y) = center(square)

  // The name is cut before `label` isolates it, or the cut could leave its isolation open. Marks
  // that are never shown don't count toward its eight letters.
  short = Who { ..player, name: wording.shortened(isolation.plain(player.name), 8) }

  <g
    transform="translate({x} {y})"
    role="img"
    aria-label="{player.label()}: landing spot on {square.name()}"
  >
    if is_winner {
      <rect class="laurel" x="-47" y="-47" width="94" height="94" rx="20"/>
    }
    <text class="spot-label" y="38">{short.label()}</text>
  </g>
}

// The line that a lily leaves on the water.
pub view Trail(course: Course) {
  squares = [course.start.square] + course.steps.map(step => step.pose.square)
  points = squares.map(center).map(((x, y)) => "{x},{y}")
  (start_x, start_y) = center(course.start.square)

  <circle class="source lily-{course.lily.name}" cx={start_x} cy={start_y} r="9"/>
  <polyline class="trail lily-{course.lily.name}" points={points.join(" ")}/>
}

// An outline of a lily at the end of a course that it hasn't taken yet. A question mark says that
// it would go on from there.
pub view Ghost(course: Course, is_complete: Bool) {
  end = course.end()

  if is_complete and end == course.start { return }

  (x, y) = center(end.square)

  <g
    class="outline lily-{course.lily.name}"
    transform="translate({x} {y})"
    role="img"
    aria-label="The {course.lily.name} lily would {if is_complete { "land on" } else { "go on from" }} {end.square.name()}, facing {end.heading.name}"
  >
    if end != course.start {
      <path d="M0 -46 L20 -24 A31 31 0 1 1 -20 -24 Z" transform="rotate({Int(end.heading) * 90})"/>
    }
    if not is_complete {
      <circle cx="31" cy="-31" r="15"/>
      <text x="31" y="-23">"?"</text>
    }
  </g>
}

pub view Lilies(afloat: List<Afloat>, highlighted: Lily? = none) {
  for one in afloat {
    is_crowded = afloat.count(other => other.pose.square == one.pose.square) > 1
    <FloatingLily afloat={one} is_crowded={is_crowded} is_highlighted={highlighted == one.lily}/>
  }
}

view FloatingLily(afloat: Afloat, is_crowded: Bool, is_highlighted: Bool) {
  live pose = afloat.pose
  live heading = @pose.heading
  var degrees = Int(afloat.pose.heading) * 90

  task turn {
    restart on @heading

    @degrees = nearest_angle(@degrees, @heading)
  }

  (x, y) = center(@pose.square)

  <g
    class="afloat lily-{afloat.lily.name}"
    style.transform="translate({x}px, {y}px)"
    role="img"
    aria-label="{afloat.lily.title} lily on {@pose.square.name()}, facing {@heading.name}"
  >
    <g class="body" class.crowded={is_crowded}>
      if is_highlighted { <circle class="ripple" r="50"/> }
      <g class="turning" style.transform="rotate({@degrees}deg)">
        <Leaf/>
        <Petals folded={afloat.folded}/>
      </g>
      <Heart lily={afloat.lily}/>
    </g>
  </g>
}

// The angle for `heading` that's nearest to `degrees`, so that a lily turns the short way round.
fn nearest_angle(degrees: Int, heading: Heading) -> Int {
  clockwise = (Int(heading) * 90 - degrees).floor_mod(360)
  degrees + if clockwise > 180 { clockwise - 360 } else { clockwise }
}

expect nearest_angle(270, :north) == 360 and nearest_angle(0, :west) == -90
expect nearest_angle(-90, :east) == 90 and nearest_angle(450, :east) == 450
