// These tests break each of State's rules and invariants on purpose. The mutations never do, so
// nothing else would notice if one were weakened or removed. Each test names the rule that has to
// refuse its edit, since another might refuse it too.
import ../share/format { Format }
import ../share/grid { Square }
import ../share/instruction { Instruction }
import ../share/lilies { Arrangement, Lily }

const noon = Moment.epoch() + 12h

// Ann hosts a pond, and Bo and Cy have joined it. In its first round, Ann has folded a petal around
// the pink lily, and it's Bo's turn.
fn sample_state() -> State {
  var sample = State {}
  sample.ponds.insert("mill", pond_of(["ann", "bo", "cy"]))
  start(edit sample, 1)
  fold(edit sample, :pink)
  sample
}

// The sample, once its round has been played to the end.
fn opened_state() -> State {
  var db = sample_state()
  for lily in Lily.all {
    while not first_round(db).is_full(lily) { fold(edit db, lily) }
  }

  db
}

fn new_round() -> Round {
  Round {
    arrangement: lilies.first_arrangement,
    pace: :brisk,
    player_ids: ["ann", "bo", "cy"],
    turn_began: noon,
  }
}

// Adds to Ann's tally.
fn count(edit db: State, added: Int = 1) {
  db.tallies.put("ann", allowance.with_more(db.tallies.get("ann"), noon, added) else never)
}

fn add_pond(edit db: State, id: Text) { db.ponds.put(id, pond_of(["ann"], invitation_code: id)) }

// Starts a round, with none of the mutation's checks. Its spots are three steps from a lily.
fn start(edit db: State, number: Int, round: Round = new_round()) {
  count(edit db)
  db.rounds.put(("mill", number), round)
  squares = [(0, 0), (2, 0), (0, 4), (6, 3), (1, 5)]
  for seat, id in round.player_ids {
    db.spots.put(("mill", number, id), spot_for(id, squares[seat].0, squares[seat].1))
  }
}

fn first_round(db: State) -> Round { db.rounds.get(("mill", 1)) else panic("the sample has it") }

// Takes the next turn, with none of the mutation's checks.
fn fold(edit db: State, lily: Lily) {
  round = first_round(db)
  db.petals.put(("mill", 1, round.folds.size), petal_by(round.player_ids[0]))
  db.rounds.put(("mill", 1), round.with_fold(lily, noon))
}

fn petal_by(author_id: Str, instruction: Instruction = :drift) -> Private<Petal> {
  Private(author_id, Petal { instruction })
}

fn spot_for(player_id: Str, column: grid.Line, row: grid.Line) -> Private<Spot> {
  Private(player_id, Spot { square: Square { column, row } })
}

fn pond_of(member_ids: List<Text>, invitation_code: Text = "code") -> Pond {
  Pond { name: "Mill Pond", invitation_code, member_ids }
}

// Returns the first rule that `user_id` would break by making this edit to the sample.
fn broken(user_id: Str, make_edit: fn(edit State)) -> Text? {
  broken_in(sample_state(), user_id, make_edit)
}

fn broken_in(before: State, user_id: Str, now: Moment = noon, make_edit: fn(edit State)) -> Text? {
  var after = copy before, tx = saved_state.fake_tx(user_id, now)
  make_edit(edit after)
  saved_state.run_rules(before, after, edit tx)
  tx.broken_rule.map(error => "{error.text()}")
}

const host_only = "only its host changes a pond, except to join or leave"

const fair_turns =
  "a round is started by the host or its match's players, and moves on by fair turns"

test "nobody sets another person's name" {
  expect broken("ann", db => db.names.put("ann", "Ann")) is none
  expect broken("bo", db => db.names.put("ann", "Ann")) == "nobody sets another person's name"
}

test "nobody takes a name that the game uses" {
  rule = "nobody takes a name that the game uses"
  expect broken("ann", db => db.names.put("ann", each("You", " frog "))) == rule

  var before = sample_state()
  before.names.put("bo", "Frog")
  expect broken_in(before, "bo", db => db.names.put("bo", "FROG")) == rule
  expect broken_in(before, "bo", db => db.names.put("bo", each("Frog", "Toad"))) is none
}

test "a new pond has just the person who made it" {
  user_id = each("ann", "bo")
  expect broken(user_id, db => {
    add_pond(edit db, "new")
    count(edit db)
  }) == if user_id == "ann" { none } else { host_only }
}

test "each new pond or round counts against whoever added it" {
  rule = "each new pond or round counts against whoever added it"
  expect broken("ann", db => add_pond(edit db, "new")) == rule
  expect broken("ann", db => {
    for id in ["new", "newer"] { add_pond(edit db, id) }
    count(edit db)
  }) == rule

  before = opened_state()
  expect broken_in(before, "ann", db => {
    start(edit db, 2)
    db.tallies.put("ann", before.tallies.get("ann") else never)
  }) == rule
}

test "a person's tally only counts up, as far as the day's limit" {
  rule = "a person's tally only counts up, as far as the day's limit"
  expect broken("ann", db => count(edit db)) is none
  expect broken("bo", db => count(edit db)) == rule
  expect broken("ann", db => db.tallies.remove("ann")) == rule

  var before = sample_state()
  before.tallies.put("ann", Tally { since: noon - 1h, count: 1000 })
  next = each(Tally { since: noon - 1h, count: 1001 }, Tally { since: noon, count: 1 })
  expect broken_in(before, "ann", db => db.tallies.put("ann", next)) == rule
}

test "only its host changes a pond, except to join or leave" {
  var between_rounds = sample_state()
  between_rounds.rounds.remove(("mill", 1))
  without_cy = pond_of(["ann", "bo"])
  expect broken_in(between_rounds, each("ann", "cy"), db => db.ponds.put("mill", without_cy))
    is none
  expect broken_in(between_rounds, "bo", db => db.ponds.put("mill", without_cy)) == host_only
  expect broken("bo", db => db.ponds.put("mill", pond_of(["bo", "ann", "cy"]))) == host_only
  expect broken("di", db => db.ponds.put("mill", pond_of(["di", "ann", "bo", "cy"]))) == host_only

  relinked = pond_of(["ann", "bo", "cy"], invitation_code: "another")
  expect broken("ann", db => db.ponds.put("mill", relinked)) is none
  expect broken("bo", db => db.ponds.put("mill", relinked)) == host_only
}

test "nobody is put at a pond by someone else" {
  with_di = pond_of(["ann", "bo", "cy", "di"])
  expect broken("di", db => db.ponds.put("mill", with_di)) is none
  expect broken("bo", db => db.ponds.put("mill", with_di)) == host_only
  expect broken("ann", db => db.ponds.put("mill", with_di))
    == "nobody is put at a pond by someone else"
}

// Between rounds, with names saved for Bo, who is at the pond, and for Di, who has gone from it.
fn named_state() -> State {
  var db = opened_state()
  db.names.put("bo", "Bo")
  db.names.put("di", "Diana")
  db.parting_names.put(("mill", "di"), "Di")
  db
}

test "a pond keeps the name of whoever goes, until they rejoin" {
  rule = "a pond keeps the name of whoever goes, until they rejoin"
  kept: UserName? = each(some("Bo"), some("Ann cheats"), none)
  expect broken_in(named_state(), each("ann", "bo"), db => {
    db.ponds.put("mill", pond_of(["ann", "cy"]))
    if kept is some(name) { db.parting_names.put(("mill", "bo"), name) }
  }) == if kept == "Bo" { none } else { rule }

  is_forgotten = each(true, false)
  expect broken_in(named_state(), "di", db => {
    db.ponds.put("mill", pond_of(["ann", "bo", "cy", "di"]))
    if is_forgotten { db.parting_names.remove(("mill", "di")) }
  }) == if is_forgotten { none } else { rule }
}

test "a kept name only changes as its owner goes or rejoins" {
  rule = "a kept name only changes as its owner goes or rejoins"
  (before, user_id) = (named_state(), each("ann", "di"))
  expect broken_in(before, user_id, db => db.parting_names.put(("mill", "di"), "Diana")) == rule
  expect broken_in(before, user_id, db => db.parting_names.remove(("mill", "di"))) == rule
  expect broken_in(before, user_id, db => db.parting_names.put(("mill", "bo"), "Bozo")) == rule
}

test "nobody has two seats at a pond" {
  expect broken("bo", db => db.ponds.put("mill", pond_of(["ann", "bo", "cy", "bo"])))
    == "nobody has two seats at a pond"
}

test "only the host starts a round" {
  expect broken_in(opened_state(), "ann", db => start(edit db, 2)) is none
  expect broken_in(opened_state(), each("bo", "di"), db => start(edit db, 2)) == fair_turns
}

test "a pond plays one round at a time" {
  rule = "a pond plays one round at a time"
  expect broken("ann", db => start(edit db, 2)) == rule
  expect broken_in(opened_state(), "ann", db => start(edit db, 3)) == rule
}

test "spots are dealt as a round starts, and never change" {
  expect broken_in(opened_state(), "ann", db => start(edit db, 2)) is none

  rule = "spots are dealt as a round starts, and never change"
  expect broken("ann", db => db.spots.put(("mill", 1, "ann"), spot_for("ann", 1, 5))) == rule
  expect broken("ann", db => db.spots.put(("mill", 1, "di"), spot_for("di", 1, 5))) == rule
  expect broken("ann", db => db.spots.remove(("mill", 1, "ann"))) == rule
  expect broken("ann", db => db.spots.put(("mill", 2, "ann"), spot_for("ann", 1, 5))) == rule
}

const fair_start = "a round or a match starts with its pond's players and choices"

test "a round has everyone at the pond once, in any order, and nobody else" {
  fair = Round { ..new_round(), player_ids: ["cy", "ann", "bo"] }
  expect broken_in(opened_state(), "ann", db => start(edit db, 2, round: fair)) is none

  player_ids: List<Text> = each(
    ["ann", "bo"],
    ["ann", "bo", "bo"],
    ["ann", "bo", "cy", "ann"],
    ["ann", "bo", "di"],
    ["ann", "bo", "cy", "di"],
    ["ann", "bo", "cy", "frog"],
  )
  unfair = Round { ..new_round(), player_ids }
  expect broken_in(opened_state(), "ann", db => start(edit db, 2, round: unfair)) == fair_start
}

test "a round takes two, and the frog counts if it's been invited" {
  var before = opened_state()
  before.ponds.put("mill", pond_of(["ann"]))
  alone = Round { ..new_round(), player_ids: ["ann"] }
  expect broken_in(before, "ann", db => start(edit db, 2, round: alone)) == fair_start

  before.ponds.put("mill", Pond { ..pond_of(["ann"]), has_frog: true })
  with_frog = Round { ..new_round(), player_ids: ["frog", "ann"] }
  expect broken_in(before, "ann", db => start(edit db, 2, round: with_frog)) is none
  expect broken_in(before, "ann", db => start(edit db, 2, round: alone)) == fair_start
}

test "a round starts with the lilies and pace that the host chose, and a full first turn" {
  var round = new_round()
  match each(1, 2, 3) {
    1 => round.arrangement = Arrangement {
      ..round.arrangement,
      pink: round.arrangement.pink.turned_right(),
    }
    2 => round.pace = :leisurely
    else => round.turn_began = noon - 1s
  }

  expect broken_in(opened_state(), "ann", db => start(edit db, 2, round: round)) == fair_start
}

test "each spot is a different square, three steps from a lily" {
  // A1 is Ann's. B5 is two steps from the pink lily, and A6 is four.
  unfair = each(spot_for("bo", 0, 0), spot_for("bo", 1, 4), spot_for("bo", 0, 5))
  expect broken_in(opened_state(), "ann", db => {
    start(edit db, 2)
    db.spots.put(("mill", 2, "bo"), unfair)
  }) == "each spot is a different square, three steps from a lily"
}

test "a spot belongs to the player who was dealt it" {
  expect broken_in(opened_state(), "ann", db => {
    start(edit db, 2)
    db.spots.put(("mill", 2, "bo"), spot_for("ann", 2, 0))
  }) == "a spot belongs to the player who was dealt it"
}

// Only a release's start could meet such a round, since a change would break a rule first.
test "a round always has a player, and has nobody twice" {
  player_ids: List<Text> = each(["bo"], [], ["bo", "bo"])
  expect rules.round_has_players(Round { ..new_round(), player_ids }) == (player_ids.size == 1)
}

test "every player has a spot" {
  expect broken_in(opened_state(), "ann", db => {
    start(edit db, 2)
    db.spots.remove(("mill", 2, each("ann", "bo", "cy")))
  }) == "every player has a spot"
}

test "every fold has its petal" {
  expect broken("bo", db => db.rounds.put(("mill", 1), first_round(db).with_fold(:gold, noon)))
    == "every fold has its petal"
}

test "a folded petal never changes" {
  rule = "a folded petal never changes"
  expect broken("ann", db => db.petals.put(("mill", 1, 0), petal_by("ann", :skip))) == rule
  expect broken("ann", db => db.petals.remove(("mill", 1, 0))) == rule
}

test "a petal is written by the player who folded it" {
  rule = "a petal is written by the player who folded it"
  expect broken(each("bo", "cy"), db => db.petals.put(("mill", 1, 1), petal_by("bo"))) == rule
  expect broken("bo", db => {
    fold(edit db, :gold)
    db.petals.put(("mill", 1, 1), petal_by("cy"))
  }) == rule
}

test "a player folds one petal, on their own turn" {
  expect broken("bo", db => fold(edit db, :gold)) is none
  expect broken(
    each("ann", "cy"),
    db => db.rounds.put(("mill", 1), first_round(db).with_fold(:gold, noon)),
  ) == fair_turns
  expect broken("bo", db => {
    db.rounds.put(("mill", 1), first_round(db).with_fold(:gold, noon).with_fold(:gold, noon))
  }) == fair_turns
}

test "a fold doesn't move an earlier petal or a lily, or change the order of play" {
  expect broken("bo", db => {
    var round = first_round(db).with_fold(:gold, noon)
    match each(1, 2, 3) {
      1 => round.folds[0].lily = :white
      2 => round.arrangement = Arrangement {
        ..round.arrangement,
        pink: round.arrangement.pink.turned_right(),
      }
      else => round.player_ids.reverse()
    }

    db.rounds.put(("mill", 1), round)
  }) == fair_turns
}

test "a lily never has a seventh petal" {
  var before = sample_state()
  for _ in 0..5 { fold(edit before, :pink) }
  expect broken_in(before, "ann", db => fold(edit db, :gold)) is none
  expect broken_in(before, "ann", db => fold(edit db, :pink)) == fair_turns
}

test "a round is never removed" {
  expect broken("ann", db => db.rounds.remove(("mill", 1))) == fair_turns
}

test "a turn is only passed on once its time is up, and by a player" {
  now = noon + each(119s, 120s)
  passed = first_round(sample_state()).with_next_turn(now)
  expect broken_in(sample_state(), "cy", now, db => db.rounds.put(("mill", 1), passed))
    == if now == noon + 2m { none } else { fair_turns }
  expect broken_in(sample_state(), "di", now, db => db.rounds.put(("mill", 1), passed))
    == fair_turns
}

test "nobody takes away a player's longer first turn, or ends it early" {
  var before = sample_state()
  round = Round { ..first_round(before), returning_ids: ["bo", "cy"] }
  before.rounds.put(("mill", 1), round)
  now = noon + each(599s, 600s)
  ended = each(round.with_next_turn(now), round.without_player("bo", now))
  expect broken_in(before, "ann", now, db => db.rounds.put(("mill", 1), ended))
    == if now == noon + 10m { none } else { fair_turns }

  hurried = Round { ..ended, returning_ids: [] }
  expect broken_in(before, "ann", now, db => db.rounds.put(("mill", 1), hurried)) == fair_turns
}

test "a player is only put out of a round by themselves, or by the host once they're late" {
  (user_id, player_id, now) = (each("ann", "bo", "cy"), each("bo", "cy"), noon + each(119s, 120s))
  is_fair = user_id == player_id or (user_id, player_id, now) == ("ann", "bo", noon + 2m)
  expect broken_in(sample_state(), user_id, now, db => {
    db.rounds.put(("mill", 1), first_round(db).without_player(player_id, now))
  }) == if is_fair { none } else { fair_turns }
}

test "nobody is shut out of a pond while they're in its round" {
  expect broken("ann", db => db.ponds.put("mill", pond_of(["ann", "bo"])))
    == "nobody is shut out of a pond while they're in its round"
}

test "the frog isn't sent away from its round" {
  var before = opened_state()
  before.ponds.put("mill", Pond { ..pond_of(["ann"]), has_frog: true })
  expect broken_in(before, "ann", db => db.ponds.put("mill", pond_of(["ann"]))) is none

  start(edit before, 2, round: Round { ..new_round(), player_ids: ["frog", "ann"] })
  expect broken_in(before, "ann", db => db.ponds.put("mill", pond_of(["ann"])))
    == "nobody is shut out of a pond while they're in its round"
}

test "a round that's over never changes" {
  before = opened_state()
  opened = first_round(before)
  changed = each(opened.without_player("ann", noon + 1h), opened.with_next_turn(noon + 1h))
  expect broken_in(before, "ann", noon + 1h, db => db.rounds.put(("mill", 1), changed))
    == fair_turns
}

test "a job folds for the frog, and for nobody else" {
  rule = "a petal is written by the player who folded it"
  expect broken("", db => fold(edit db, :gold)) == rule

  var frogs_turn = sample_state()
  start(edit frogs_turn, 1, round: Round { ..first_round(frogs_turn), player_ids: ["frog", "ann"] })
  expect broken_in(frogs_turn, "", db => fold(edit db, :gold)) is none
  expect broken_in(frogs_turn, "ann", db => fold(edit db, :gold)) == rule
}

// ## Matches

const moves_fairly = "a pond plays one match at a time, which moves on fairly until it ends"

fn first_match(db: State) -> Match { db.matches.get(("mill", 1)) else panic("the sample has it") }

// Makes the sample's round the first of a match.
fn in_match(take db: State) -> State {
  db.matches.put(("mill", 1), Match.beginning_with(1, new_round()))
  db
}

// Starts the latest round of this match, with none of the mutation's checks.
fn go_on(edit db: State, next: Match) {
  tally = db.tallies.get("ann") else never
  start(edit db, next.latest_round(), round: next.new_round(noon))
  db.tallies.put("ann", tally)
  db.matches.put(("mill", 1), next)
}

test "a match starts just when the host has chosen one, and all its rounds are counted" {
  var before = opened_state()
  (format, has_match, counted) =
    (each(Format.single_round, Format.match), each(false, true), each(2, 3))
  before.ponds.put("mill", Pond { ..pond_of(["ann", "bo", "cy"]), format })
  expect broken_in(before, "ann", db => {
    start(edit db, 2)
    count(edit db, added: counted - 1)
    if has_match {
      db.matches.put(("mill", 1), Match.beginning_with(2, new_round()))
    }
  })
    == if has_match != (format is :match) {
      fair_start
    } else if has_match and counted < 3 {
      "each new pond or round counts against whoever added it"
    } else {
      none
    }
}

test "only a match's players start its next round" {
  (before, user_id) = (in_match(opened_state()), each("ann", "bo", "di", ""))
  expect broken_in(before, user_id, db => go_on(edit db, first_match(db).with_next_round()))
    == if user_id is "ann" | "bo" { none } else { fair_turns }
}

test "until a match ends, only its own rounds start" {
  expect broken_in(in_match(opened_state()), "ann", db => start(edit db, 2))
    == "until a match ends, only its own rounds start"

  another = Match.beginning_with(2, new_round())
  expect broken_in(in_match(opened_state()), "ann", db => db.matches.put(("mill", 2), another))
    == moves_fairly
}

test "a match isn't canceled, and its order, lilies and pace don't change" {
  before = in_match(opened_state())
  expect broken_in(before, "ann", db => db.matches.remove(("mill", 1))) == moves_fairly

  var next = first_match(before).with_next_round()
  match each(1, 2, 3, 4) {
    1 => next.orders[1] = ["cy", "ann", "bo"]
    2 => next.orders[1] = ["bo", "ann"]
    3 => next.pace = :leisurely
    else => next.arrangement = Arrangement {
      ..next.arrangement,
      pink: next.arrangement.pink.turned_right(),
    }
  }

  expect broken_in(before, "ann", db => go_on(edit db, next)) == moves_fairly
}

test "a match's round starts with its order, lilies and pace" {
  before = in_match(opened_state())
  next = first_match(before).with_next_round()
  fair = next.new_round(noon)
  unfair = each(
    Round { ..fair, player_ids: ["ann", "bo", "cy"] },
    Round { ..fair, pace: :leisurely },
    Round { ..fair, turn_began: noon - 1s },
    Round { ..fair, returning_ids: ["bo", "ann"] },
  )

  rule = "a match's round starts with its order, lilies and pace"
  expect broken_in(before, "ann", db => db.matches.put(("mill", 1), next)) == rule
  expect broken_in(before, "ann", db => {
    go_on(edit db, next)
    db.rounds.put(("mill", 2), unfair)
  }) == rule
}

test "a player is only put out of a match by themselves, or by the host once they're late" {
  (user_id, player_id, now) = (each("ann", "bo", "cy"), each("bo", "cy"), noon + each(119s, 120s))
  is_between_rounds = each(false, true)
  before = in_match(if is_between_rounds { opened_state() } else { sample_state() })
  is_fair = user_id == player_id
    or (not is_between_rounds and (user_id, player_id, now) == ("ann", "bo", noon + 2m))
  expect broken_in(before, user_id, now, db => {
    db.matches.put(("mill", 1), first_match(db).without_player(player_id))
  }) == if is_fair { none } else { moves_fairly }
}

test "nobody is shut out of a pond while they're in its match" {
  before = in_match(opened_state())
  expect broken_in(before, each("ann", "cy"), db => db.ponds.put("mill", pond_of(["ann", "bo"])))
    == "nobody is shut out of a pond while they're in its match"
}

test "nobody comes back into a match, and one that's over never changes" {
  var before = in_match(opened_state())
  whole = first_match(before)
  before.matches.put(("mill", 1), whole.without_player("bo"))
  expect broken_in(before, each("ann", "bo"), db => db.matches.put(("mill", 1), whole))
    == moves_fairly

  // Ann has won the first of these by default, and the second's last round has opened.
  ended = each(
    whole.without_player("bo").without_player("cy"),
    Match { ..whole, first_round: -1 }.with_next_round().with_next_round(),
  )
  before.matches.put(("mill", 1), ended)
  expect broken_in(before, "ann", db => db.matches.put(("mill", 1), ended.without_player("ann")))
    == moves_fairly
}

// Only a release's start could meet these, since a change would break a rule first.
test "a match always has a player, has nobody twice, and moves its order round" {
  first = first_match(in_match(sample_state()))
  second = first.with_next_round()
  expect rules.match_has_players(second.without_player("ann").without_player("bo"))
  expect not rules.match_has_players(Match { ..first, out_ids: ["ann", "bo", "cy"] })
  expect not rules.match_has_players(Match { ..first, orders: [["ann", "bo", "ann"]] })

  expect rules.is_rotating(second.with_next_round())
  expect not rules.is_rotating(Match { ..first, orders: first.orders + first.orders })
  expect not rules.is_rotating(second.with_next_round().with_next_round())
}
