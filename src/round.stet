// A round of the game. This is the part that everyone at the pond may know. What's written on the
// petals and where the spots are is saved apart, in private rows.
import ../share/grid { Square }
import ../share/lilies { Arrangement }

pub data Round {
  arrangement: Arrangement,

  // Those who are playing, in the order of their turns. It's the turn of the first.
  player_ids: List<Text>,
}

pub data Spot { square: Square }
