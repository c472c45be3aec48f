// The pond that's hardest to fit on a screen.
import ../../share/format { Format }
import ../hosting
import ./friends { Friends, gather, sample_folds }
import ./rivals { going_on }

// Six friends with the longest names, who have folded this many petals in their second round.
pub fn crowded_pond(format: Format, petals: Int = 14) -> Friends {
  friends = gather(["a", "b", "c", "d", "e", "f"].map(letter => "{letter}{"w".repeat(29)}"))
  friends.host().send(Server.hosting.set_format(friends.pond_id, format))
  _ = friends.start()
  friends.finish()
  _ = if format is :match { friends.host().send(going_on(friends, 1)) } else { friends.start() }
  for (lily, instruction) in sample_folds[..petals] { friends.fold(lily, instruction) }
  friends
}
