// A pond's standings, its matches and its past rounds.
import avatar { Avatar }
import extra/data_table
import extra/data_table/pagination { Pagination }
import ../../share/isolation { isolated }
import ../../share/scorecard { Scorecard }
import ../../src/ponds
import ../../src/scores { PastRound, Standing }
import ./headline
import ./layout { Shell }
import ./pond_header { PondHeader }
import ./scorecard_table { ScorecardTable }
import ./wording

view ScoresScreen(id: Text) at "/ponds/{id}/scores" in Shell {
  live pond = await Server.ponds.one(id)
  live scores = await Server.scores.of_pond(id)

  <title>"Scores at {isolated(@pond.name)}"</title>
  <main class="flow">
    <PondHeader pond={@pond}/>
    if @scores.rounds.is_empty() {
      <p class="empty">
        "No lilies have opened here yet. Finish a round, and its winner will be listed."
      </p>
      <Matches pond_id={id} matches={@scores.matches}/>
    } else {
      <div class="columns">
        <div class="stack">
          <Standings standings={@scores.standings}/>
          <Matches pond_id={id} matches={@scores.matches}/>
        </div>
        <PastRounds pond_id={id} rounds={@scores.rounds} matches={@scores.matches}/>
      </div>
    }
  </main>
}

view Standings(standings: List<Standing>) {
  live columns = [
    data_table.column("name", "Player"),
    data_table.column("wins", "Wins"),
    data_table.column("bullseyes", "Bullseyes"),
    data_table.column("played", "Played"),
    data_table.column("matches_won", "Matches won"),
  ]
  live table = data_table.table(standings, it => it.id, @columns, default_sort: "-wins")

  <section class="standings card stack">
    <h2>"Standings"</h2>
    <data_table.Table table={@table} label="Standings">
      view cell(standing, field) {
        if field == "name" {
          <span class="row">
            <Avatar name={standing.name}/><span class="name">{isolated(standing.name)}</span>
          </span>
        } else {
          {@table.cell_text(standing, field)}
        }
      }
    </data_table.Table>
    if @table.page_count > 1 { <data_table.Footer table={@table}/> }
    <small class="muted">
      "A shared win counts in full. A bullseye is a lily right on your spot."
    </small>
  </section>
}

view PastRounds(pond_id: Text, rounds: List<PastRound>, matches: List<Scorecard>) {
  live columns = [
    data_table.column("number", "Round"),
    data_table.column("winners", "Won by", cell_class: "wrap"),
    data_table.column("distance", "Winning distance"),
    data_table.column("your_distance", "Yours"),
  ]
  live table = data_table.table(rounds, it => "{it.number}", @columns, default_sort: "-number")

  <section class="past-rounds card stack">
    <h2>"Past rounds"</h2>
    <data_table.Table table={@table} label="Past rounds">
      view cell(round, field) {
        match field {
          "number" => <RoundLink pond_id={pond_id} number={round.number} matches={matches}/>
          "distance" => "{distance_text(round.distance)}"
          "your_distance" => "{your_result(round)}"
          else => "{@table.cell_text(round, field)}"
        }
      }
    </data_table.Table>
    if @table.page_count > 1 { <data_table.Footer table={@table}/> }
    <small class="muted">"Choose a round to watch its lilies open again."</small>
  </section>
}

view RoundLink(pond_id: Text, number: Int, matches: List<Scorecard>) {
  <a class="row-link" href="/ponds/{pond_id}/rounds/{number}">"Round {number}"</a>
  if matches.first_where(it => 1 <= it.place_of(number) <= it.played()) is some(card) {
    <small class="place muted">{wording.place(card.place_of(number), card.length())}</small>
  }
}

const matches_per_page = 6

// The newest is first, even if it's still being played.
view Matches(pond_id: Text, matches: List<Scorecard>) {
  var page: Size = 1
  live page_count = matches.size.ceil_div(matches_per_page)
  live shown = matches.reversed().chunks(matches_per_page).get(@page - 1) else []

  if matches.is_empty() { return }
  <section class="matches card stack">
    <h2>"Matches"</h2>
    for card in @shown { <PastMatch pond_id={pond_id} card={card}/> }
    if @page_count > 1 {
      <Pagination
        page={@page}
        page_count={@page_count}
        label="Pages of matches"
        on.change={@page = value}
      />
    }
  </section>
}

view PastMatch(pond_id: Text, card: Scorecard) {
  <article>
    <div>
      <h3>
        if card.is_over {
          {headline.of_match(card).text()}
        } else {
          {wording.progress(card.played(), card.length())}
        }
      </h3>
      <a href="/ponds/{pond_id}/rounds/{card.first_round}">
        "Match {card.number}, from round {card.first_round}"
      </a>
    </div>
    <ScorecardTable card={card}/>
  </article>
}

fn your_result(round: PastRound) -> Text {
  match round.your_part {
    some(:stayed) => distance_text(round.your_distance)
    some(:left) => "Left"
    none => "Didn't play"
  }
}

fn distance_text(distance: Int?) -> Text {
  steps = distance else return "By default"
  if steps == 0 { "Bullseye" } else { wording.steps(steps) }
}
