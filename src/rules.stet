// The tests that the rules in state.stet make of each changed row. A row is none before it's added,
// and after it's removed.
import unicode
import server/private_rows { Private }
import server/store
import ../share/grid { Square }
import ../share/lilies { Arrangement }
import ../share/scoring
import ../share/seats
import ./match { Match }
import ./pond { Pond }
import ./round { Round, Spot }

// A screen says "You" for whoever is looking at it, and "Frog" for the computer player.
pub fn is_the_games_name(name: Str) -> Bool {
  // `trim` takes off a byte order mark too, but that's an invisible character and not a space.
  unicode.trim(name).lower_ascii() is "you" | "frog" and not name.contains("\u{feff}")
}

// Anyone may make a pond, join one or leave it. Any other change is the host's to make.
pub fn may_change_pond(user_id: Text, old_pond: Pond?, new_pond: Pond?) -> Bool {
  after = new_pond else return false
  before = old_pond else return after.member_ids == [user_id]
  before.host_id() == user_id
    or after == before.without_member(user_id)
    or (not before.is_full() and after == before.with_member(user_id))
}

// What the rule above keeps from anyone who isn't the host.
pub proof fn no_guest_takes_over(user_id: Text, before: Pond, after: Pond) {
  require may_change_pond(user_id, before, after)
  require before.member_ids.first() is some(host_id) and host_id != user_id

  claim after.member_ids.first() == before.member_ids.first()
  claim every id: Text {
    id == user_id or after.member_ids.has(id) == before.member_ids.has(id)
  }

  claim after == Pond { ..before, member_ids: after.member_ids }
}

pub fn adds_nobody_else(user_id: Str, old_pond: Pond?, new_pond: Pond?) -> Bool {
  after = new_pond else return true
  after.member_ids.all(
    id => id == user_id or (old_pond is some(before) and before.member_ids.has(id))
  )
}

// Each of these players who had a seat at the pond still has one.
pub fn unseats_none_of(player_ids: [Text], old_pond: Pond?, new_pond: Pond?) -> Bool {
  player_ids.all(
    id => new_pond?.player_ids().has(id) == true or old_pond?.player_ids().has(id) != true
  )
}

// The frog's turns are taken by a job, which has no user.
pub fn may_act_as(user_id: Str, player_id: Str) -> Bool {
  player_id == user_id or (player_id == seats.frog_id and user_id.is_empty())
}

// A new round has everyone at the pond once, and nobody else. It takes the lilies and the pace that
// the host chose, and its first turn has its full time. It follows no break.
pub fn is_fair_start(pond: Pond, round: Round, now: Moment) -> Bool {
  seated = pond.player_ids()
  seated.size >= seats.fewest
    and seated.all(id => round.player_ids.has(id))
    and round.player_ids.all(id => seated.has(id))
    and are_all_different(round.player_ids)
    and round == Round {
      arrangement: pond.arrangement,
      pace: pond.pace,
      player_ids: round.player_ids,
      turn_began: now,
      returning_ids: [],
    }
}

// Each player's spot. This reads secrets, so main.stet lets only `State.rules` call it.
pub fn squares_dealt(
  spots: store.Table<(Text, Int, Text), Private<Spot>>,
  key: (Text, Int),
  round: Round,
) -> List<Square?> {
  claim result.size == round.player_ids.size
  claim every i in 0..result.size {
    if spots.row((key.0, key.1, round.player_ids[i])) is some(spot) {
      result[i] is some(square) and identical(spot, Private(spot.owner, Spot { square }))
    }
  }

  round.player_ids.map(id => {
    spot = try spots.get((key.0, key.1, id))
    spot.read(private_rows.read_as(spot.owner))?.square
  })
}

// No two players share a spot, and none begins nearer to a lily than another.
// A missing spot is left to `State.invariants`.
pub fn is_fair_deal(arrangement: Arrangement, spots: [Square?]) -> Bool {
  are_all_different(spots) and spots.all(spot => {
    square = spot else return true
    scoring.distance(square, arrangement.squares()) == 3
  })
}

// A round stops when one player is left, and they win it. Someone who was listed twice could leave
// it with none.
pub fn round_has_players(round: Round) -> Bool {
  not round.player_ids.is_empty() and are_all_different(round.player_ids)
}

pub fn are_all_different<T: Equal>(items: [T]) -> Bool {
  claim result == every i in 0..items.size {
    every j in 0..i { items[j] != items[i] }
  }

  for i, item in items {
    if items[..i].has(item) { return false }
  }

  true
}

// A round begins with no petals, and is never removed. It changes only while it's being played, and
// then only in one of these ways.
pub fn may_change_round(
  user_id: Str,
  now: Moment,
  is_host: Bool,
  old_round: Round?,
  new_round: Round?,
) -> Bool {
  after = new_round else return false
  before = old_round else return is_host and after.folds.is_empty()
  player_id = before.whose_turn() else return false
  is_late = before.late_player(now) is not none

  is_fold = may_act_as(user_id, player_id)
    and after.folds.last() is some(fold)
    and not before.is_full(fold.lily)
    and after == before.with_fold(fold.lily, now)
  is_pass = is_late and before.player_ids.has(user_id) and after == before.with_next_turn(now)
  is_leaving = after == before.without_player(user_id, now)
  is_removal = is_late and is_host and after == before.without_player(player_id, now)
  is_fold or is_pass or is_leaving or is_removal
}

// What the rule above protects a player from, whichever way it lets a round change.
pub proof fn no_change_cheats_a_player(
  user_id: Text,
  now: Moment,
  is_host: Bool,
  before: Round,
  after: Round,
) {
  require may_change_round(user_id, now, is_host, before, after)

  // A round that's over never changes, and no lily is moved from where it began.
  claim before.stage() is :folding and after.arrangement == before.arrangement

  // Nobody comes in late, and nobody's clock is shortened.
  claim every id in after.player_ids { before.player_ids.has(id) }
  claim after.pace == before.pace
  claim after.turn_began == now
    or (after.turn_began == before.turn_began and after.player_ids.first() == before.player_ids[0])

  // My longer first turn is kept for me until it ends, however it does, and I never get another.
  claim every id: Text {
    after.returning_ids.has(id)
      == (before.returning_ids.has(id)
        and not (id == before.player_ids[0] and after.turn > before.turn))
  }

  // No fold is moved or taken back, and at most one is added.
  claim before.folds.size <= after.folds.size <= before.folds.size + 1
  claim every i, fold in before.folds { after.folds[i] == fold }

  // Nobody folds out of turn or in another's name, or puts a seventh petal on a lily.
  claim if after.folds.get(before.folds.size) is some(fold) {
    fold.author_id == before.player_ids[0]
      and (fold.author_id == user_id or (fold.author_id == "frog" and user_id == ""))
      and before.folds.count(earlier => earlier.lily == fold.lily) < 6
  }

  // Whoever folds goes to the back, and nobody is passed over when a turn ends.
  claim if after.folds.size > before.folds.size {
    after.player_ids == before.player_ids[1..] + [before.player_ids[0]]
  }

  claim before.player_ids[0] == before.player_ids[1]
    or after.player_ids.first() == before.player_ids[0]
    or after.player_ids.first() == before.player_ids[1]

  // Nobody jumps the queue when a turn is passed on or a player goes.
  claim after.player_ids == before.player_ids[1..] + [before.player_ids[0]]
    or after.player_ids == before.player_ids.filter(id => id != user_id)
    or after.player_ids == before.player_ids.filter(id => id != before.player_ids[0])

  // Each turn has a number of its own, so a fold or a pass that was meant for one can't take the
  // next.
  claim after.turn >= before.turn
  claim if after.folds.size > before.folds.size
      or after.player_ids.first() != before.player_ids[0] {
    after.turn > before.turn
  }

  // While there's time left, only I can end my turn. Nobody else puts me out unless I'm late.
  claim if now < before.turn_began + before.time_limit()
      and not may_act_as(user_id, before.player_ids[0]) {
    after.player_ids.first() == before.player_ids[0]
      and after.turn_began == before.turn_began
      and after.deadline() == before.deadline()
  }

  claim every id in before.player_ids {
    after.player_ids.has(id)
      or id == user_id
      or (id == before.player_ids[0] and now >= before.turn_began + before.time_limit())
  }
}

// A match that hasn't ended changes only in one of these ways. `late_id` is the player whose time
// has run out, if a round is being played and there is one.
pub fn may_change_match(
  user_id: Text,
  is_host: Bool,
  late_id: Text?,
  before: Match,
  after: Match,
) -> Bool {
  is_next_round = before.has_player(user_id)
    and before.orders.size < before.length()
    and after == before.with_next_round()
  is_leaving = before.has_player(user_id) and after == before.without_player(user_id)
  is_removal = is_host and late_id is some(id) and after == before.without_player(id)
  is_next_round or is_leaving or is_removal
}

// What the rule above protects a player from, whichever way it lets a match change.
pub proof fn no_change_cheats_a_rival(
  user_id: Text,
  is_host: Bool,
  round: Round?,
  now: Moment,
  before: Match,
  after: Match,
) {
  require may_change_match(user_id, is_host, round?.late_player(now), before, after)

  // Its players, its length, its lilies and its pace never change.
  claim after.player_ids() == before.player_ids() and after.first_round == before.first_round
  claim after.arrangement == before.arrangement and after.pace == before.pace

  // No round is taken back or added beyond its length, and nobody who is out is dealt in.
  claim every i, order in before.orders { after.orders[i] == order }
  claim before.orders.size <= after.orders.size <= max(before.orders.size, before.length())
  claim if after.orders.size > before.orders.size {
    every id: Text {
      after.latest_order().has(id) == (before.latest_order().has(id) and not before.out_ids.has(id))
    }
  }

  // Nobody comes back in. Nobody else puts me out, unless it's my turn and my time is up.
  claim every id in after.staying_ids() { before.has_player(id) }
  claim every id in before.staying_ids() {
    after.has_player(id)
      or id == user_id
      or (round is some(it)
        and it.stage() is :folding
        and it.player_ids[0] == id
        and now >= it.turn_began + it.time_limit())
  }
}

// At least one player is still in it, and nobody is listed twice. A match ends when one is left,
// and they win it.
pub fn match_has_players(it: Match) -> Bool {
  it.player_ids().any(id => not it.out_ids.has(id)) and are_all_different(it.player_ids())
}

// Until someone goes, each round begins one player further along the first round's order.
pub fn is_rotating(it: Match) -> Bool {
  first = it.player_ids()
  not it.out_ids.is_empty()
    or (it.orders.size <= first.size
      and it.orders == List.filled_by(it.orders.size, i => first[i..] + first[..i]))
}

// In a match that nobody leaves, each player begins exactly one round in each place of the order.
pub proof fn each_player_has_each_place(it: Match, seat: Int, place: Int) {
  require match_has_players(it) and is_rotating(it)
  require it.out_ids.is_empty() and it.orders.size == it.length()
  require 0 <= seat < it.length() and 0 <= place < it.length()

  spec round = if seat >= place { seat - place } else { seat - place + it.length() }
  claim 0 <= round < it.orders.size
  claim every i, order in it.orders { (order[place] == it.player_ids()[seat]) == (i == round) }
}

// A step toward the proof that every change keeps a match rotating.
pub proof fn next_round_rotates(it: Match) {
  require it.orders.size < it.length() and not it.latest_order().is_empty()
  claim if is_rotating(it) { is_rotating(it.with_next_round()) }

  if is_rotating(it) and it.out_ids.is_empty() {
    (first, count, last) = (it.player_ids(), it.orders.size, it.latest_order())
    prove last == first[count - 1..] + first[..count - 1]
    prove last[1..] + [last[0]] == first[count..] + first[..count]
    filter_all(last[1..] + [last[0]], id => not it.out_ids.has(id))
  }
}
