import ./grid { Square }

const middle = Pose { square: Square { column: 3, row: 3 }, heading: :north }

// Folds these in order around a lily on D4 that faces north, and says where it lands.
fn landing(petals: [Instruction]) -> Text {
  pose = pose_after(middle, open(middle, petals))
  "{pose.square.name()} {pose.heading.name}"
}

test "each instruction does what it says" {
  expect landing([]) == "D4 north"
  expect landing([:drift]) == "D3 north"
  expect landing([:glide]) == "D2 north"
  expect landing([:back]) == "D5 north"
  expect landing([:left]) == "D4 west"
  expect landing([:right]) == "D4 east"
  expect landing([:around]) == "D4 south"
  expect landing([:skip]) == "D4 north"
}

test "the last fold opens first" {
  expect landing([:drift, :left]) == "C4 west"
  expect landing([:left, :drift]) == "D3 west"
  expect landing([:drift, :right, :glide, :right]) == "F5 south"
}

test "a skip cancels the petal just inside it, and no other" {
  expect landing([:drift, :glide, :skip]) == "D3 north"
  expect landing([:skip, :drift]) == "D3 north"
}

test "a skipped skip skips nothing" {
  expect landing([:drift, :skip, :skip]) == "D3 north"
  expect landing([:drift, :skip, :skip, :skip]) == "D4 north"
  expect landing([:back, :drift, :skip, :skip, :skip, :skip]) == "D4 north"
}

test "a lily stops at each bank" {
  expect landing([:glide, :glide]) == "D1 north"
  expect landing([:glide, :glide, :right]) == "G4 east"
  expect landing([:glide, :glide, :around]) == "D7 south"
  expect landing([:glide, :glide, :left]) == "A4 west"
  expect landing([:back, :glide, :glide, :glide]) == "D2 north"
}

test "a skip and the petal under it may as well not be there" (
  start: Pose,
  inner: List<Instruction>,
  skipped: Instruction,
) {
  with_pair = open(start, inner + [skipped, :skip])
  expect pose_after(start, with_pair) == pose_after(start, open(start, inner))
}
