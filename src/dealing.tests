import ../share/grid { Pose }

const six: List<Text> = ["a", "b", "c", "d", "e", "f"]

fn facing_north(square: Square) -> Pose { Pose { square, heading: :north } }

test "wherever the lilies float, six players get different spots, each three steps from one" {
  water = grid.squares().filter(lilies.is_open_water)
  luck = draw_luck()
  for i, pink in water {
    for j, gold in water[..i] {
      for white in water[..j] {
        arrangement = Arrangement {
          pink: facing_north(pink),
          gold: facing_north(gold),
          white: facing_north(white),
        }

        spots = luck.deal(arrangement, six).map(((_, spot)) => spot)
        expect Set.of(spots).size == 6
        expect spots.all(spot => [pink, gold, white].map(it => it.distance_to(spot)).min() == 3)
      }
    }
  }
}

test "each player is dealt in once" {
  players = six[..each(2..=6)]
  luck = draw_luck()
  dealt = luck.deal(lilies.first_arrangement, luck.order(players))
  expect dealt.map(((id, _)) => id).sorted() == players
}

test "the host has no usual place in the order, and no usual spot" {
  var first_turns = 0, spots = Set<Square>()
  for _ in 0..300 {
    luck = draw_luck()
    dealt = luck.deal(lilies.first_arrangement, luck.order(six[..3]))
    if dealt[0].0 == "a" { first_turns += 1 }
    for (id, spot) in dealt {
      if id == "a" { spots.add(spot) }
    }
  }

  expect 70 < first_turns < 130 and spots.size >= 10
}
