// A match's scorecard, with a row for each player and a column for each round.
import fields
import icons { Icon }
import extra/data_table
import ../../share/scorecard { Entry, Scorecard }
import ./wording

data Line { id: Text, name: Text, distances: List<Text>, total: Text, is_champion: Bool }

Line is fields.Fields

pub view ScorecardTable(card: Scorecard) {
  live places = wording.ordinals[..card.length()]
  live columns = [data_table.column("name", "Player", sortable: false)]
    + @places.map(place => data_table.column(place, place, numeric: true, has_data: false))
    + [data_table.column("total", "Total", sortable: false, numeric: true)]
  live lines = card.ranked().map(entry => line(card, entry))
  live table = data_table.table(@lines, it => it.id, @columns)

  <div class="scorecard">
    <data_table.Table table={@table} label="Scorecard of match {card.number}" cards={false}>
      view cell(row, field) {
        if @places.find(field) is some(i) {
          {row.distances.get(i) else ""}
        } else if field == "name" {
          <span class="player">
            if row.is_champion { <Icon name={icons.crown}/> }
            <span class="name">{row.name}</span>
          </span>
        } else {
          <strong>{row.total}</strong>
        }
      }
    </data_table.Table>
  </div>
}

fn line(card: Scorecard, entry: Entry) -> Line {
  Line {
    id: entry.id,
    name: entry.who().label(),
    distances: entry.marks.map(mark => if mark.distance is some(steps) { "{steps}" } else { "–" }),
    total: if entry.is_out { "Left" } else { "{entry.total()}" },
    is_champion: card.winners().any(winner => winner.id == entry.id),
  }
}

// The scorecard on a round's screen.
pub view ScorecardPanel(card: Scorecard) {
  <section class="scorecard-panel card stack">
    <h2>"Scorecard"</h2>
    <ScorecardTable card={card}/>
    <small class="muted">"Steps from each spot, round by round. The lowest total wins."</small>
  </section>
}
