// Someone whom a screen names, be it as a player, a petal's author or a scorecard's row.
import ./isolation { isolated }

// `name` is as they typed it, so show it by `label` or `possessive`.
pub data Who { name: Text, is_you: Bool }

// Whoever is looking at the screen, whose name a label never shows.
pub const you = Who { name: "", is_you: true }

pub fn Who.label(self) -> Text {
  if @is_you { "You" } else { isolated(@name) }
}

pub fn Who.possessive(self) -> Text {
  if @is_you { "Your" } else { "{@label()}'s" }
}

expect you.label() == "You" and you.possessive() == "Your"
expect Who { name: "Bo\u{202e}", is_you: false }.possessive() == "Bo's"
