// Helpers that read back what a screen shows.
import test_tabs { BrowserTab, css }
import ../../share/lilies { Lily }

// The rows of the table that has this class, with " | " between their cells and a dot for one
// that's empty. A player's cell reads as their name, without their avatar's initials.
pub fn rows(tab: BrowserTab, table: Str) -> List<Text> {
  tab.texts(css(".{table} tbody tr > :not(:has(.name)), .{table} tbody .name"))
    .map(cell => if cell == "" { "." } else { copy cell })
    .chunks(tab.count(css(".{table} thead th")))
    .map(row => row.join(" | "))
}

// What a round's screen says of the turn's time.
pub fn clock(tab: BrowserTab) -> Text { tab.texts(css(".clock"))[0] }

// Reads back where the pond's drawing puts a lily, as in "translate(150px, 250px)" for B3.
pub fn drawn_at(tab: BrowserTab, lily: Lily) -> Text {
  style = tab.attribute(css(".board .afloat.lily-{lily.name}"), "style") else ""
  Text(style.replace("transform:", "").replace(";", "").trim())
}
