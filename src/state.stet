// What the server saves. Rows are held in memory, and each change is synced to a log on disk before
// the reply is sent.
import server/members
import server/private_rows { Private }
import server/saved_state
import server/store
import ../share/seats
import ./allowance { Tally }
import ./match { Match, MatchIndexes }
import ./pond { Pond, PondIndexes }
import ./round { Petal, Round, RoundIndexes, Spot }
import ./rules

// A form shows the message that follows each `where`.
pub type UserName = Text
  where not it.is_blank() and it.char_count() <= 30, "Enter a name of up to 30 characters."

pub type State {
  // By user id. Show these to others, and not email addresses.
  pub names: store.Table<Text, UserName> = store.Table(),
  pub ponds: store.Table<Text, Pond, store.InMemory, PondIndexes> = store.Table(),  // by id

  // By pond and number. A pond's rounds count from 1.
  pub rounds: store.Table<(Text, Int), Round, store.InMemory, RoundIndexes> = store.Table(),

  // By pond, round and player. Each belongs to its player.
  pub spots: store.Table<(Text, Int, Text), Private<Spot>> = store.Table(),

  // By pond, round and position in the round's folds. Each belongs to its author.
  pub petals: store.Table<(Text, Int, Int), Private<Petal>> = store.Table(),
  pub tallies: store.Table<Text, Tally> = store.Table(),  // by user id

  // By pond and user id. It's the name that someone had as they left or were removed, and it's kept
  // until they rejoin.
  pub parting_names: store.Table<(Text, Text), UserName> = store.Table(),

  // By pond and number. A pond's matches count from 1.
  pub matches: store.Table<(Text, Int), Match, store.InMemory, MatchIndexes> = store.Table(),
}

pub State is store.Tables

fn State.is_member(self, pond_id: Str, user_id: Text) -> Bool {
  @ponds.get(pond_id)?.member_ids.has(user_id) == true
}

// This is 0 for a pond that has had none.
pub fn State.latest_round(self, pond_id: Str) -> Int { @rounds.count_under(pond_id) }

pub fn State.round_in_play(self, pond_id: Str) -> Round? {
  latest = try @rounds.get((pond_id, @latest_round(pond_id)))
  if latest.stage() is :folding { latest } else { none }
}

// This is 0 for a pond that has had none.
pub fn State.latest_match(self, pond_id: Str) -> Int { @matches.count_under(pond_id) }

// A match ends when its last round opens, or when only one player is left.
pub fn State.has_ended(self, pond_id: Str, it: Match) -> Bool {
  it.staying_ids().size < seats.fewest
    or (it.orders.size >= it.length()
      and @rounds.get((pond_id, it.latest_round()))?.stage() == :opened)
}

// A match is in play between its rounds too.
pub fn State.match_in_play(self, pond_id: Str) -> Match? {
  latest = try @matches.get((pond_id, @latest_match(pond_id)))
  if @has_ended(pond_id, latest) { none } else { latest }
}

// Whether they're in a round or a match that hasn't ended.
pub fn State.is_playing(self, pond_id: Str, player_id: Text) -> Bool {
  (@round_in_play(pond_id) is some(round) and round.player_ids.has(player_id))
    or (@match_in_play(pond_id) is some(current) and current.has_player(player_id))
}

// Every fold has its petal and every player their spot, and each belongs to that person. Every
// round and every match has a player.
pub spec fn State.is_valid(self) -> Bool {
  (every key: (Text, Int) {
    if @rounds.row(key) is some(round) {
      @has_petals(key, round) and @has_spots(key, round) and rules.round_has_players(round)
    }
  })
    and every key: (Text, Int) {
      if @matches.row(key) is some(it) { rules.match_has_players(it) }
    }
}

fn State.has_petals(self, key: (Text, Int), round: Round) -> Bool {
  claim result == every position, fold in round.folds {
    @petals.row((key.0, key.1, position))?.owner == fold.author_id
  }

  for position, fold in round.folds {
    if @petals.get((key.0, key.1, position))?.owner != fold.author_id { return false }
  }

  true
}

fn State.has_spots(self, key: (Text, Int), round: Round) -> Bool {
  claim result == every id in round.player_ids { @spots.row((key.0, key.1, id))?.owner == id }

  round.player_ids.all(id => @spots.get((key.0, key.1, id))?.owner == id)
}

pub proof fn new_state_is_valid() { claim State {}.is_valid() }

pub const database = saved_state.Database<State>.new()

// Users sign in with an email address that they've shown is theirs. Their session is in a cookie.
pub const store_options: saved_state.Options = saved_state.Options {
  members: members.Options { token_transport: :cookie, names: :confirmed_emails },
}

pub State is saved_state.Stored {
  keeps_members = true
  keeps_jobs = true

  // This runs after every change, whichever mutation, job or sign-up made it. If a rule is broken,
  // nothing is saved.
  fn rules(before: State, after: State, edit tx: saved_state.Tx) {
    // A new table won't compile until it's listed here. Each group of rules is further down.
    State { names: _, ponds, rounds, spots: _, petals: _, tallies, parting_names: _, matches } =
      after

    keep_name_rules(before, after, edit tx)
    keep_pond_rules(before, after, edit tx)
    keep_spot_and_petal_rules(before, after, edit tx)
    keep_round_rules(before, after, edit tx)
    keep_match_rules(before, after, edit tx)

    // The day's limit has no group, since the groups' rules are only proved of each mutation and
    // job if this function has a `proved require` of its own.
    tallies_count_up = tallies.all_changes(before.tallies, (user_id, old_tally, new_tally) => {
      count = allowance.counted(old_tally, new_tally)
      user_id == tx.user_id
        and count > 0
        and new_tally == allowance.with_more(old_tally, tx.now, count)
    })

    kept_tallies_count_up =
      tx.keeps_rule("a person's tally only counts up, as far as the day's limit", tallies_count_up)
    proved require kept_tallies_count_up

    // A match's later rounds are counted as it starts, and so not again as they're added.
    added = (ponds.size() - before.ponds.size()) + (rounds.size() - before.rounds.size())
    promised = matches.total_change(before.matches, it => it.length() - it.orders.size)
    counted = allowance.counted(before.tallies.get(tx.user_id), tallies.get(tx.user_id))
    kept_is_counted = tx.keeps_rule(
      "each new pond or round counts against whoever added it",
      added + promised <= counted,
    )
    proved require kept_is_counted
  }

  // These run after every change too, and a new release tests them on the rows that it starts with.
  fn invariants(before: State, after: State, edit checks: saved_state.Checks) {
    State { ponds, rounds, spots, petals, matches, .. } = after

    // A row's owner is who may read it.
    spots_are_own =
      spots.all_changes(before.spots, ((_, _, player_id), _, spot) => { spot?.owner == player_id })

    kept_spots_are_own =
      checks.keeps_rule("a spot belongs to the player who was dealt it", spots_are_own)
    proved require kept_spots_are_own

    // A proof starts from any rows at all, so the rest let off a row that was already wrong.
    is_seated_once = ponds.all_changes(before.ponds, (_, old_pond, new_pond) => {
      pond = new_pond else return true
      rules.are_all_different(pond.member_ids)
        or (old_pond is some(was) and not rules.are_all_different(was.member_ids))
    })

    kept_is_seated_once = checks.keeps_rule("nobody has two seats at a pond", is_seated_once)
    proved require kept_is_seated_once

    someone_stays_in_round = rounds.all_changes(before.rounds, (_, old_round, new_round) => {
      round = new_round else return true
      rules.round_has_players(round)
        or (old_round is some(was) and not rules.round_has_players(was))
    })

    kept_someone_stays_in_round =
      checks.keeps_rule("a round always has a player, and has nobody twice", someone_stays_in_round)
    proved require kept_someone_stays_in_round

    someone_stays_in_match = matches.all_changes(before.matches, (_, old_match, new_match) => {
      it = new_match else return true
      rules.match_has_players(it) or (old_match is some(was) and not rules.match_has_players(was))
    })

    kept_someone_stays_in_match =
      checks.keeps_rule("a match always has a player, and has nobody twice", someone_stays_in_match)
    proved require kept_someone_stays_in_match

    order_moves_round = matches.all_changes(before.matches, (_, old_match, new_match) => {
      it = new_match else return true
      rules.is_rotating(it) or (old_match is some(was) and not rules.is_rotating(was))
    })

    kept_order_moves_round = checks.keeps_rule(
      "until someone goes, a match's order moves round a place at a time",
      order_moves_round,
    )
    proved require kept_order_moves_round

    players_have_spots = rounds.all_changes(before.rounds, (key, old_round, new_round) => {
      round = new_round else return true
      after.has_spots(key, round) or (old_round is some(was) and not before.has_spots(key, was))
    })

    kept_players_have_spots = checks.keeps_rule("every player has a spot", players_have_spots)
    proved require kept_players_have_spots

    folds_have_petals = petals.all_old_rows(before.petals, _ => false)
      and rounds.all_changes(before.rounds, (key, old_round, new_round) => {
        round = new_round else return true
        after.has_petals(key, round) or (old_round is some(was) and not before.has_petals(key, was))
      })

    kept_folds_have_petals = checks.keeps_rule("every fold has its petal", folds_have_petals)
    proved require kept_folds_have_petals

    // At a start, every round and every match counts as new.
    prove every key: (Text, Int) {
      if checks.have_passed()
          and rounds.row(key) is some(round)
          and before.rounds.row(key) is none {
        after.has_spots(key, round)
          and after.has_petals(key, round)
          and rules.round_has_players(round)
      }
    }

    prove every key: (Text, Int) {
      if checks.have_passed() and matches.row(key) is some(it) and before.matches.row(key) is none {
        rules.match_has_players(it)
      }
    }

    proved require if before.is_valid() and checks.have_passed() { after.is_valid() }
  }
}

// ## Rules for names

fn keep_name_rules(before: State, after: State, edit tx: saved_state.Tx) {
  State { names, .. } = after

  only_own_name = names.all_changes(before.names, (user_id, _, _) => user_id == tx.user_id)
  kept_only_own_name = tx.keeps_rule("nobody sets another person's name", only_own_name)
  proved require kept_only_own_name

  // Those who already had such a name keep it, so this can't be a part of UserName.
  names_are_free =
    names.all_new_values(before.names, name => name, name => not rules.is_the_games_name(name))
  kept_names_are_free = tx.keeps_rule("nobody takes a name that the game uses", names_are_free)
  proved require kept_names_are_free
}

// ## Rules for ponds

fn keep_pond_rules(before: State, after: State, edit tx: saved_state.Tx) {
  State { ponds, parting_names, .. } = after

  host_is_in_charge = ponds.all_changes(before.ponds, (_, old_pond, new_pond) => {
    rules.may_change_pond(tx.user_id, old_pond, new_pond)
  })

  kept_host_is_in_charge =
    tx.keeps_rule("only its host changes a pond, except to join or leave", host_is_in_charge)
  proved require kept_host_is_in_charge

  joins_freely = ponds.all_changes(before.ponds, (_, old_pond, new_pond) => {
    rules.adds_nobody_else(tx.user_id, old_pond, new_pond)
  })

  kept_joins_freely = tx.keeps_rule("nobody is put at a pond by someone else", joins_freely)
  proved require kept_joins_freely

  players_stay = ponds.all_changes(before.ponds, (pond_id, old_pond, new_pond) => {
    round = after.round_in_play(pond_id) else return true
    rules.unseats_none_of(round.player_ids, old_pond, new_pond)
  })

  kept_players_stay =
    tx.keeps_rule("nobody is shut out of a pond while they're in its round", players_stay)
  proved require kept_players_stay

  // This covers the time between a match's rounds too.
  rivals_stay = ponds.all_changes(before.ponds, (pond_id, old_pond, new_pond) => {
    current = after.match_in_play(pond_id) else return true
    rules.unseats_none_of(current.staying_ids(), old_pond, new_pond)
  })

  kept_rivals_stay =
    tx.keeps_rule("nobody is shut out of a pond while they're in its match", rivals_stay)
  proved require kept_rivals_stay

  names_are_left = ponds.all_changes(before.ponds, (pond_id, old_pond, new_pond) => {
    (some(was), some(pond)) = (old_pond, new_pond) else return true
    was.member_ids.all(
      id => pond.member_ids.has(id) or parting_names.get((pond_id, id)) == before.names.get(id)
    ) and pond.member_ids.all(id => was.member_ids.has(id) or not parting_names.has((pond_id, id)))
  })

  kept_names_are_left =
    tx.keeps_rule("a pond keeps the name of whoever goes, until they rejoin", names_are_left)
  proved require kept_names_are_left

  parting_names_are_fixed = parting_names.all_changes(
    before.parting_names,
    ((pond_id, id), _, _) => {
      before.is_member(pond_id, id) != after.is_member(pond_id, id)
    },
  )

  kept_parting_names_are_fixed =
    tx.keeps_rule("a kept name only changes as its owner goes or rejoins", parting_names_are_fixed)
  proved require kept_parting_names_are_fixed
}

// ## Rules for spots and petals

fn keep_spot_and_petal_rules(before: State, after: State, edit tx: saved_state.Tx) {
  State { rounds, spots, petals, .. } = after

  spots_are_fixed = spots.all_changes(before.spots, ((pond_id, number, id), old_spot, _) => {
    old_spot is none
      and not before.rounds.has((pond_id, number))
      and rounds.get((pond_id, number))?.player_ids.has(id) == true
  })

  kept_spots_are_fixed =
    tx.keeps_rule("spots are dealt as a round starts, and never change", spots_are_fixed)
  proved require kept_spots_are_fixed

  petals_are_fixed = petals.all_old_rows(before.petals, _ => false)
  kept_petals_are_fixed = tx.keeps_rule("a folded petal never changes", petals_are_fixed)
  proved require kept_petals_are_fixed

  petals_are_own = petals.all_changes(before.petals, ((pond_id, number, position), _, petal) => {
    fold = rounds.get((pond_id, number))?.folds.get(position)
    fold is some(it) and petal?.owner == it.author_id and rules.may_act_as(tx.user_id, it.author_id)
  })

  kept_petals_are_own =
    tx.keeps_rule("a petal is written by the player who folded it", petals_are_own)
  proved require kept_petals_are_own
}

// ## Rules for rounds

fn keep_round_rules(before: State, after: State, edit tx: saved_state.Tx) {
  State { ponds, rounds, spots, .. } = after

  one_at_a_time = rounds.all_changes(before.rounds, ((pond_id, number), old_round, _) => {
    old_round is not none
      or (number == before.latest_round(pond_id) + 1 and before.round_in_play(pond_id) is none)
  })

  kept_one_at_a_time = tx.keeps_rule("a pond plays one round at a time", one_at_a_time)
  proved require kept_one_at_a_time

  is_played_in_turn = rounds.all_changes(before.rounds, ((pond_id, _), old_round, new_round) => {
    if old_round is none and before.match_in_play(pond_id) is some(current) {
      // It's a match's later round. `rounds_follow_match` tests that it begins with no petals.
      current.has_player(tx.user_id)
    } else {
      is_host = before.ponds.get(pond_id)?.host_id() == tx.user_id
      rules.may_change_round(tx.user_id, tx.now, is_host, old_round, new_round)
    }
  })

  kept_is_played_in_turn = tx.keeps_rule(
    "a round is started by the host or its match's players, and moves on by fair turns",
    is_played_in_turn,
  )
  proved require kept_is_played_in_turn

  // A match's later round goes by its match and not by the pond, so for that `match_comes_first`
  // and `rounds_follow_match` take over.
  starts_fairly = rounds.all_changes(before.rounds, ((pond_id, _), old_round, new_round) => {
    (none, some(round)) = (old_round, new_round) else return true
    is_later_round = before.match_in_play(pond_id) is not none
    is_later_round
      or (ponds.get(pond_id) is some(pond)
        and rules.is_fair_start(pond, round, tx.now)
        and (pond.format is :match) == (after.latest_match(pond_id) > before.latest_match(pond_id)))
  })

  kept_starts_fairly =
    tx.keeps_rule("a round or a match starts with its pond's players and choices", starts_fairly)
  proved require kept_starts_fairly

  is_dealt_fairly = rounds.all_changes(before.rounds, ((pond_id, number), old_round, new_round) => {
    (none, some(round)) = (old_round, new_round) else return true
    rules.is_fair_deal(round.arrangement, rules.squares_dealt(spots, (pond_id, number), round))
  })

  kept_is_dealt_fairly =
    tx.keeps_rule("each spot is a different square, three steps from a lily", is_dealt_fairly)
  proved require kept_is_dealt_fairly
}

// ## Rules for matches

fn keep_match_rules(before: State, after: State, edit tx: saved_state.Tx) {
  State { rounds, matches, .. } = after

  // A round that starts during a match has to be that match's newest, which `rounds_follow_match`
  // then tests.
  match_comes_first = rounds.all_changes(before.rounds, ((pond_id, number), old_round, _) => {
    if old_round is not none or before.match_in_play(pond_id) is none { return true }
    matches.get((pond_id, before.latest_match(pond_id)))?.latest_round() == number
  })

  kept_match_comes_first =
    tx.keeps_rule("until a match ends, only its own rounds start", match_comes_first)
  proved require kept_match_comes_first

  matches_move_on = matches.all_changes(
    before.matches,
    ((pond_id, number), old_match, new_match) => {
      it = new_match else return false
      was = old_match
        else return number == before.latest_match(pond_id) + 1
          and before.match_in_play(pond_id) is none
          and it.orders.size == 1
          and it.out_ids.is_empty()

      is_host = before.ponds.get(pond_id)?.host_id() == tx.user_id
      late_id = before.round_in_play(pond_id)?.late_player(tx.now)
      not before.has_ended(pond_id, was)
        and rules.may_change_match(tx.user_id, is_host, late_id, was, it)
    },
  )

  kept_matches_move_on = tx.keeps_rule(
    "a pond plays one match at a time, which moves on fairly until it ends",
    matches_move_on,
  )
  proved require kept_matches_move_on

  rounds_follow_match = matches.all_changes(
    before.matches,
    ((pond_id, _), old_match, new_match) => {
      it = new_match else return true
      key = (pond_id, it.latest_round())
      old_match?.orders.size == it.orders.size
        or (not before.rounds.has(key) and rounds.get(key) == it.new_round(tx.now))
    },
  )

  kept_rounds_follow_match =
    tx.keeps_rule("a match's round starts with its order, lilies and pace", rounds_follow_match)
  proved require kept_rounds_follow_match
}
