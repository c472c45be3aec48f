// Plays generated games on the server and on a plain model of the rules, and compares what each
// person is shown after every step. The model calls none of the game's own functions.
import calls { ExportCall, Seen }
import random
import server/scenarios { kill, move_clock, start }
import ../share/format { Format }
import ../share/grid { Square }
import ../share/instruction { Instruction }
import ../share/lilies { Lily }
import ../share/round_view { RoundView }
import ../share/scorecard { Scorecard }
import ./helpers/friends { Friends, gather }
import ./hosting
import ./invitations
import ./main { play }
import ./matches
import ./ponds
import ./rounds
import ./scores
import ./turns

type Person = ann | bo | cy | di

type Action =
  | fold(Person, Lily, Instruction)
  | play_on(count: u8, seed: u8)  // Whoever is next folds, many times over.
  | pass_on(Person)
  | leave(Person)
  | come_back(Person)
  | remove(by: Person, Person)
  | choose(Person, Format)
  | start_round(Person)
  | next_round(Person, is_stale: Bool)  // A stale screen shows the round before the latest.
  | run_out_of_time                     // Two minutes pass.
  | stay_away                           // Eight minutes pass.
  | crash

type Actions = List<Action> where it.size <= 12

// ## The model

data ModelPetal { author: Text, instruction: Instruction }

// `players` are those who haven't left, and `spots` has everyone who was dealt in. Each lily's
// petals are listed with the newest first. `folded` has each petal's author, lily and layer, oldest
// first, and `unread` has those that each player hasn't answered with a fold of their own.
// `ended_turns` has the player of each turn that's over.
data ModelRound {
  players: List<Text>,
  spots: Map<Text, Square>,
  lilies: List<List<ModelPetal>> = [[], [], []],
  folded: List<(Text, Lily, Int)> = [],
  unread: Map<Text, List<(Text, Lily, Int)>> = Map(),
  follows_break: Bool,
  ended_turns: List<Text> = [],
  minutes_waited: Int = 0,
}

fn ModelRound.is_opened(self) -> Bool { @lilies.sum(petals => petals.size) == 18 }
fn ModelRound.is_on(self) -> Bool { not @is_opened() and @players.size >= 2 }

fn ModelRound.minutes_left(self) -> Int {
  (if @follows_break and not @ended_turns.has(@players[0]) { 10 } else { 2 }) - @minutes_waited
}

fn ModelRound.is_late(self) -> Bool { @minutes_left() <= 0 }

fn ModelRound.end_turn(edit self) {
  @ended_turns.push(@players[0])
  @players.push(@players.remove(0))
  @minutes_waited = 0
}

fn ModelRound.add_petal(edit self, name: Text, lily: Lily, instruction: Instruction) {
  line = (name, lily, @lilies[Int(lily)].size)
  @lilies[Int(lily)].insert(0, ModelPetal { author: name, instruction })
  @folded.push(line)
  for player in @players { @unread.get_or_insert(player, []).push(line) }
  @unread[name] = []
}

fn ModelRound.news(self, name: Text) -> List<(Text, Lily, Int)> {
  if not @is_on() { return [] }
  if @players.has(name) { @unread.get(name) else [] } else { @folded }
}

fn ModelRound.put_out(edit self, name: Text) {
  if not @is_on() { return }
  if @players[0] == name { @minutes_waited = 0 }
  @players.retain(other => other != name)
}

// The steps from a player's spot to the nearest lily, once they've opened.
fn ModelRound.steps(self, name: Text) -> Int {
  spot = @spots.get(name) else never

  // Pink begins on B3 facing east, gold on F2 facing south, and white on E6 facing north.
  starts = [(1, 2, 1, 0), (5, 1, 0, 1), (4, 5, 0, -1)]
  var fewest = 99
  for i, petals in @lilies {
    var (x, y, dx, dy) = starts[i]
    var is_skipping = false
    for petal in petals {
      if is_skipping {
        is_skipping = false
        continue
      }

      match petal.instruction {
        :drift => (x, y) = (x + dx, y + dy)
        :glide => (x, y) = (x + 2 * dx, y + 2 * dy)
        :back => (x, y) = (x - dx, y - dy)
        :left => (dx, dy) = (dy, -dx)
        :right => (dx, dy) = (-dy, dx)
        :around => (dx, dy) = (-dx, -dy)
        :skip => is_skipping = true
      }

      (x, y) = (x.clamp(0, 6), y.clamp(0, 6))
    }

    fewest = min(fewest, (x - spot.column).abs() + (y - spot.row).abs())
  }

  fewest
}

// This is none for someone who left, and for everyone if the lilies stayed closed.
fn ModelRound.distance(self, name: Text) -> Int? {
  if @is_opened() and @players.has(name) { @steps(name) } else { none }
}

fn ModelRound.winners(self) -> List<Text> {
  if not @is_opened() { return @players }
  @players.filter(name => @players.all(rival => @steps(name) <= @steps(rival))).sorted()
}

// `rounds` are positions in the pond's rounds, and `order` is what the latest of them began with.
data ModelMatch {
  players: List<Text>,
  staying: List<Text>,
  order: List<Text>,
  rounds: List<Int>,
  is_over: Bool = false,
}

// A player's total, and how many of its rounds they've won.
fn ModelMatch.score(self, all_rounds: [ModelRound], name: Text) -> (Int, Int) {
  over = @rounds.map(i => all_rounds[i]).filter(round => not round.is_on())
  (over.sum(round => round.distance(name) else 0), over.count(round => round.winners().has(name)))
}

fn ModelMatch.winners(self, all_rounds: [ModelRound]) -> List<Text> {
  @staying.filter(
    name => @is_over and not @staying.any(rival => {
      ((total, wins), (rival_total, rival_wins)) =
        (@score(all_rounds, name), @score(all_rounds, rival))
      rival_total < total or (rival_total == total and rival_wins > wins)
    })
  )
}

// ## The two side by side

// `members` are in the order that they joined.
type Game {
  friends: Friends,
  ids: List<Text>,
  members: List<Text>,
  rounds: List<ModelRound> = [],
  format: Format = :single_round,
  matches: List<ModelMatch> = [],
}

fn Game.is_match_on(self) -> Bool { @matches.last()?.is_over == false }

// Sends a call, and expects it to be accepted just if the model allows it.
fn Game.attempt<T: Owned>(self, name: Text, call: ExportCall<T>, is_allowed: Bool) -> Bool {
  status = @friends.named(name).post_call(call).status()
  expect if is_allowed { status == 200 } else { 400 <= status < 500 }
  is_allowed
}

fn Game.view(self, name: Text, number: Int) -> RoundView {
  @friends.named(name).send(Server.rounds.one(@friends.pond_id, number))
}

fn Game.turn(self) -> Seen<round_view.Turn> { Seen.of(@view(@members[0], @rounds.size).turn) }

// Chance decides the spots, and the order unless a match does, so the model is told those.
fn Game.note_deal(edit self, follows_break: Bool) -> List<Text> {
  number = @rounds.size + 1
  players = @view(@members[0], number).players.map(player => player.name)
  spots = Map.of(players, name => (name, @view(name, number).you()?.spot else never))
  @rounds.push(ModelRound { players, spots, follows_break })
  players
}

fn Game.start(edit self, name: Text) {
  is_idle = @rounds.last()?.is_on() != true and not @is_match_on()
  is_fair = @members[0] == name and @members.size >= 2 and is_idle
  if not @attempt(name, Server.rounds.start(@friends.pond_id), is_fair) { return }
  order = @note_deal(false)
  expect order.sorted() == @members.sorted()
  if @format is :match {
    @matches.push(ModelMatch { players: order, staying: order, order, rounds: [@rounds.size - 1] })
  }
}

// `seen` is the position of the round whose end is on their screen.
fn Game.next_round(edit self, name: Text, seen: Int) {
  its_match = @matches.first_where(it => it.rounds.has(seen) and it.staying.has(name))
  has_begun = its_match?.rounds.has(seen + 1) == true
  is_due = its_match?.is_over == false and not @rounds[seen].is_on()
  call = Server.matches.next_round(@friends.pond_id, seen + 1)
  if not @attempt(name, call, has_begun or is_due) or has_begun { return }

  dealt = @note_deal(true)
  edit current = @matches[@matches.size - 1]
  current.order.push(current.order.remove(0))
  current.order = current.order.filter(player => current.staying.has(player))
  current.rounds.push(seen + 1)
  expect dealt == current.order
}

fn Game.choose(edit self, name: Text, format: Format) {
  call = Server.hosting.set_format(@friends.pond_id, format)
  if @attempt(name, call, @members[0] == name) { @format = format }
}

fn Game.fold(edit self, name: Text, lily: Lily, instruction: Instruction) {
  round = copy @rounds[@rounds.size - 1]
  is_fair = round.is_on() and round.players[0] == name and round.lilies[Int(lily)].size < 6
  if @attempt(name, Server.turns.fold(@turn(), lily, instruction), is_fair) {
    edit latest = @rounds[@rounds.size - 1]
    latest.add_petal(name, lily, instruction)
    latest.end_turn()
    if latest.is_opened() and @is_match_on() {
      edit current = @matches[@matches.size - 1]
      current.is_over = current.rounds.size == current.players.size
    }
  }
}

fn Game.put_out(edit self, name: Text) {
  @members.retain(other => other != name)
  @rounds[@rounds.size - 1].put_out(name)
  if @is_match_on() {
    edit current = @matches[@matches.size - 1]
    current.staying.retain(other => other != name)
    current.is_over = current.staying.size == 1
  }
}

fn Game.let_pass(edit self, minutes: Int) {
  move_clock(1m * minutes)
  @rounds[@rounds.size - 1].minutes_waited += minutes
}

fn Game.step(edit self, action: Action) {
  (id, last) = (copy @friends.pond_id, @rounds.size - 1)
  round = copy @rounds[last]
  match action {
    :fold(person, lily, instruction) => @fold(person.name, lily, instruction)
    :play_on(count, seed) => {
      var rng = random.new(seed)
      for _ in 0..count {
        latest = copy @rounds[last]
        if not latest.is_on() { break }
        roomy = Lily.all.filter(lily => latest.lilies[Int(lily)].size < 6)
        @fold(latest.players[0], roomy[rng.below(roomy.size)], Instruction.all[rng.below(7)])
      }
    }
    :pass_on(person) => {
      is_fair = round.is_on() and round.is_late() and round.players[1..].has(person.name)
      if @attempt(person.name, Server.turns.pass_on(@turn()), is_fair) { @rounds[last].end_turn() }
    }
    :leave(person) => {
      if @attempt(person.name, Server.invitations.leave(id), @members.has(person.name)) {
        @put_out(person.name)
      }
    }
    :come_back(person) => {
      code = @friends.named(@members[0]).send(Server.ponds.one(id)).invitation_code
      _ = @attempt(person.name, Server.invitations.accept(code), true)
      if not @members.has(person.name) { @members.push(person.name) }
    }
    :remove(by, person) => {
      is_playing = (round.is_on() and round.players.has(person.name))
        or (@is_match_on() and @matches[@matches.size - 1].staying.has(person.name))
      is_protected =
        is_playing and not (round.is_on() and round.is_late() and round.players[0] == person.name)
      is_fair = @members[0] == by.name and @members.has(person.name) and not is_protected
      if @attempt(by.name, Server.invitations.remove(id, @ids[Int(person)]), is_fair) {
        @put_out(person.name)
      }
    }
    :choose(person, format) => @choose(person.name, format)
    :start_round(person) => @start(person.name)
    :next_round(person, is_stale) =>
      @next_round(person.name, if is_stale { last - 1 } else { last })
    :run_out_of_time => @let_pass(2)
    :stay_away => @let_pass(8)
    :crash => {
      kill()
      start([])
    }
  }
}

fn Game.compare_round(self, name: Text) {
  (round, shown) = (@rounds[@rounds.size - 1], @view(name, @rounds.size))
  expect shown.stage
    == if round.is_opened() { :opened } else if round.is_on() { :folding } else { :called_off }
  expect shown.players.map(player => (player.name, player.spot)) == round.players.map(
    it => (it, if it == name or round.is_opened() { round.spots.get(it) } else { none })
  )

  if round.is_on() {
    expect (shown.deadline - Clock.now()).ms().ceil_div(60_000) == round.minutes_left()
  }

  expect shown.new_petals.map(it => (shown.petal(it).author, it.lily, it.layer)) == round.news(name)

  for i, petals in round.lilies {
    layers = shown.lilies[i].petals.reversed()
    expect layers.size == petals.size
    for depth, petal in petals {
      is_readable = depth == 0 or petal.author == name or round.is_opened()
      expect (layers[depth].author, layers[depth].is_yours) == (petal.author, petal.author == name)
      expect layers[depth].instruction == if is_readable { petal.instruction } else { none }
    }
  }
}

fn Game.compare_scores(self, name: Text) {
  shown = @friends.named(name).send(Server.scores.of_pond(@friends.pond_id))
  var past_rounds = List<scores.PastRound>()
  for i, round in @rounds {
    if round.is_on() { continue }
    past_rounds.push(scores.PastRound {
      number: i + 1,
      winners: round.winners().join(", "),
      distance: round.distance(round.winners()[0]),
      your_part: if round.players.has(name) {
        :stayed
      } else if round.spots.has(name) {
        :left
      } else {
        none
      },
      your_distance: round.distance(name),
    })
  }

  expect shown.rounds == past_rounds
  for player in @friends.names {
    played = @rounds.filter(round => not round.is_on() and round.spots.has(player))
    wins = played.count(round => round.winners().has(player))
    bullseyes = played.count(round => round.distance(player) == 0)
    matches_won = @matches.count(it => it.winners(@rounds).has(player))
    expect shown.standings
        .filter(it => it.name == player)
        .map(it => (it.played, it.wins, it.bullseyes, it.matches_won))
      == if played.is_empty() { [] } else { [(played.size, wins, bullseyes, matches_won)] }
  }

  expect shown.matches.size == @matches.size
  for i, card in shown.matches { @compare_match(@matches[i], card) }
  expect @friends.named(name).send(Server.matches.of_round(@friends.pond_id, @rounds.size))
    == if @matches.last()?.rounds.has(@rounds.size - 1) == true {
      shown.matches.last()
    } else {
      none
    }
}

fn Game.compare_match(self, model: ModelMatch, card: Scorecard) {
  expect (card.first_round, card.is_over) == (model.rounds[0] + 1, model.is_over)
  expect card.winners().map(it => it.name) == model.winners(@rounds)
  expect card.entries.map(it => it.name) == model.players
  over = model.rounds.map(i => @rounds[i]).filter(round => not round.is_on())
  for entry in card.entries {
    expect entry.is_out == not model.staying.has(entry.name)
    expect entry.marks.map(mark => mark.distance) == over.map(round => round.distance(entry.name))
    expect (entry.total(), entry.wins()) == model.score(@rounds, entry.name)
  }
}

fn compare(first: Format, actions: [Action]) {
  play(() => {
    friends = gather(["ann", "bo", "cy", "di"])
    ids = friends.names.map(name => friends.id_of(name))
    var game = Game { friends, ids, members: friends.names }
    game.choose("ann", first)
    game.start("ann")
    for action in actions {
      game.step(action)
      if game.members.is_empty() { return }  // The pond has closed for good.
      for name in friends.names {
        if game.attempt(name, Server.ponds.one(friends.pond_id), game.members.has(name)) {
          game.compare_round(name)
          game.compare_scores(name)
        }
      }
    }
  })
}

test "the server agrees with a plain model of the game" (actions: Actions) with scenarios {
  set_time_limit(2m)
  compare(:single_round, actions)
}

test "they agree from the first break in a match" (actions: Actions) with scenarios {
  set_time_limit(2m)
  compare(:match, [Action.play_on(18, 0)] + actions)
}

test "they agree in the round that follows a break" (actions: Actions) with scenarios {
  set_time_limit(2m)
  compare(:match, [Action.play_on(18, 0), Action.next_round(:ann, false)] + actions)
}

// Generated lists seldom get this far.
test "they agree over several rounds, as people come and go" with scenarios {
  set_time_limit(2m)
  compare(:single_round, [
    :play_on(7, 1), :leave(:bo), :come_back(:bo), :play_on(18, 2),
    :start_round(:ann), :play_on(5, 3), :run_out_of_time, :pass_on(:cy), :pass_on(:di), :crash,
    :leave(:ann), :leave(:cy), :leave(:di), :come_back(:di), :come_back(:ann),
    :start_round(:ann), :start_round(:bo), :play_on(17, 4), :run_out_of_time,
    :remove(:bo, :di), :remove(:bo, :ann), :play_on(1, 5), :come_back(:cy),
    :start_round(:bo), :play_on(18, 6), :remove(:bo, :cy),
  ])
}

test "they agree over several matches, as people come and go" with scenarios {
  set_time_limit(2m)
  compare(:match, [
    :play_on(18, 1), :run_out_of_time, :remove(:ann, :bo), :start_round(:ann), :crash,
    :next_round(:di, false), :next_round(:cy, true), :play_on(4, 2), :leave(:bo), :come_back(:bo),
    :play_on(18, 3), :next_round(:bo, false), :next_round(:ann, true), :next_round(:cy, false),
    :play_on(18, 4), :leave(:ann), :next_round(:di, false), :play_on(18, 5), :leave(:di),
    :next_round(:cy, false), :next_round(:cy, true), :come_back(:ann),
    :start_round(:cy), :run_out_of_time, :remove(:cy, :ann), :remove(:cy, :bo), :play_on(18, 6),
    :choose(:bo, :single_round), :choose(:cy, :single_round), :leave(:ann), :leave(:bo),
    :come_back(:di), :start_round(:cy), :next_round(:cy, true), :play_on(18, 7),
    :choose(:cy, :match), :start_round(:cy), :leave(:cy),
  ])
}
