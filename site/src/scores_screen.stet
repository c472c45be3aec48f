// A pond's standings, and its past rounds.
import avatar { Avatar }
import extra/data_table
import ../../src/ponds
import ../../src/scores { PastRound, Standing }
import ./layout { Shell }
import ./pond_header { PondHeader }
import ./wording

view ScoresScreen(id: Text) at "/ponds/{id}/scores" in Shell {
  live pond = await Server.ponds.one(id)
  live scores = await Server.scores.of_pond(id)

  <title>"Scores at {@pond.name}"</title>
  <main class="flow">
    <PondHeader pond={@pond}/>
    if @scores.rounds.is_empty() {
      <p class="empty">
        "No lilies have opened here yet. Finish a round, and its winner will be listed."
      </p>
    } else {
      <div class="columns">
        <Standings standings={@scores.standings}/>
        <PastRounds pond_id={id} rounds={@scores.rounds}/>
      </div>
    }
  </main>
}

view Standings(standings: List<Standing>) {
  live columns = [
    data_table.column("name", "Player"),
    data_table.column("wins", "Wins"),
    data_table.column("bullseyes", "Bullseyes"),
    data_table.column("played", "Played"),
  ]
  live table = data_table.table(standings, it => it.id, @columns, default_sort: "-wins")

  <section class="standings card stack">
    <h2>"Standings"</h2>
    <data_table.Table table={@table} label="Standings">
      view cell(standing, field) {
        if field == "name" {
          <span class="row">
            <Avatar name={standing.name}/><span class="name">{standing.name}</span>
          </span>
        } else {
          {@table.cell_text(standing, field)}
        }
      }
    </data_table.Table>
    if @table.page_count > 1 { <data_table.Footer table={@table}/> }
    <small class="muted">
      "A shared win counts in full. A bullseye is a lily right on your spot."
    </small>
  </section>
}

view PastRounds(pond_id: Text, rounds: List<PastRound>) {
  live columns = [
    data_table.column("number", "Round"),
    data_table.column("winners", "Won by", cell_class: "wrap"),
    data_table.column("distance", "Winning distance"),
    data_table.column("your_distance", "Yours"),
  ]
  live table = data_table.table(rounds, it => "{it.number}", @columns, default_sort: "-number")

  <section class="past-rounds card stack">
    <h2>"Past rounds"</h2>
    <data_table.Table table={@table} label="Past rounds">
      view cell(round, field) {
        match field {
          "number" => <a class="row-link" href="/ponds/{pond_id}/rounds/{round.number}">
            "Round {round.number}"
          </a>
          "distance" => "{distance_text(round.distance)}"
          "your_distance" => "{your_result(round)}"
          else => "{@table.cell_text(round, field)}"
        }
      }
    </data_table.Table>
    if @table.page_count > 1 { <data_table.Footer table={@table}/> }
    <small class="muted">"Choose a round to watch its lilies open again."</small>
  </section>
}

fn your_result(round: PastRound) -> Text {
  match round.your_part {
    some(:stayed) => distance_text(round.your_distance)
    some(:left) => "Left"
    none => "Didn't play"
  }
}

fn distance_text(distance: Int?) -> Text {
  steps = distance else return "By default"
  if steps == 0 { "Bullseye" } else { wording.steps(steps) }
}
