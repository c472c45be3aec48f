// Phrases that several screens use.

// As in "Ann, Bo and Cy".
pub fn list(names: [Text]) -> Text {
  last = names.last() else return ""
  if names.size == 1 { last } else { "{names[..names.size - 1].join(", ")} and {last}" }
}

expect list([]) == "" and list(["Ann"]) == "Ann"
expect list(["Ann", "Bo", "Cy"]) == "Ann, Bo and Cy"
