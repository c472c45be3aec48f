// Starting a single round or a match, and looking at one.
import calls
import server/backend { After, Tx, User }
import server/private_rows { Private }
import ../share/round_view { RoundView }
import ../share/seats
import ./access
import ./dealing { Luck }
import ./match { Match }
import ./round { Round, Spot }
import ./rules
import ./state { State }
import ./viewing

export query one(user: User, db: State, id: Text, number: Int) -> RoundView {
  claim succeeds == (access.is_at(db, user, id) and db.rounds.row((id, number)) is not none)
  claim if succeeds and db.is_valid() and db.rounds.row((id, number)) is some(round) {
    viewing.is_true_view(result, db, user.id, (id, number), round)
  }

  claim if succeeds and db.is_valid() and db.rounds.row((id, number)) is some(round) {
    viewing.has_true_news(result, db, user.id, id, round)
  }

  member = access.member(db, user, id)
  viewing.round_for(db, member, number, access.round(db, member, number))
}

// Starts whichever the host has chosen, and returns the new round's number.
export mutation start(_user: User, id: Text) -> After<Start, Int> {
  After(Start { pond_id: id, luck: dealing.draw_luck() })
}

data Start { pond_id: Text, luck: Luck }

Start is backend.Change {
  fn save(self, user: User, edit db: State, edit tx: Tx) -> Int {
    // Within the day's limit, the host can start if there are two to play and nothing is on.
    claim succeeds
      == ((old db).ponds.row(@pond_id) is some(saved)
        and saved.member_ids.first() == user.id
        and saved.player_ids().size >= 2
        and (old db).round_in_play(@pond_id) is none
        and (old db).match_in_play(@pond_id) is none
        and access.has_allowance(
          old db,
          user,
          tx.now,
          if saved.format is :match { saved.player_ids().size } else { 1 },
        ))

    // This has everyone's spots in hand, and its reply says nothing of them.
    claim if succeeds { result == (old db).latest_round(@pond_id) + 1 }

    pond = access.hosted_pond(db, user, @pond_id)
    latest = db.latest_round(@pond_id)
    if db.round_in_play(@pond_id) is not none {
      fail calls.invalid("Round {latest} is still being played.")
    }

    if db.match_in_play(@pond_id) is not none {
      fail calls.invalid("A match is still being played.")
    }

    if pond.player_ids().size < seats.fewest {
      fail calls.invalid("It takes two to play. Invite a friend or the frog first.")
    }

    access.spend_allowance(edit db, user, tx.now, pond.round_count())
    number = latest + 1
    player_ids = @luck.order(pond.player_ids())
    round = Round { arrangement: pond.arrangement, pace: pond.pace, player_ids, turn_began: tx.now }
    deal_spots(edit db, (@pond_id, number), round, @luck)
    db.rounds.insert((@pond_id, number), round)
    if pond.format is :match {
      prove not Match.beginning_with(number, round).out_ids.has(round.player_ids[0])
      prove rules.match_has_players(Match.beginning_with(number, round))
      db.matches.insert(
        (@pond_id, db.latest_match(@pond_id) + 1),
        Match.beginning_with(number, round),
      )
    }

    number
  }
}

pub fn deal_spots(edit db: State, key: (Text, Int), round: Round, luck: Luck) {
  claim identical(db, State { ..old db, spots: db.spots })
  claim rules.is_fair_deal(round.arrangement, rules.squares_dealt(db.spots, key, round))

  // Nobody is dealt in twice, since `insert` refuses a second spot.
  claim rules.are_all_different(round.player_ids)

  dealt = luck.deal(round.arrangement, round.player_ids)
  for done, (player_id, square) in dealt {
    invariant every i in 0..done {
      every j in 0..i { dealt[j].0 != dealt[i].0 }
    }

    invariant every i in 0..done {
      identical(
        db.spots.row((key.0, key.1, dealt[i].0)),
        some(Private(dealt[i].0, Spot { square: dealt[i].1 })),
      )
    }

    invariant every other: (Text, Int, Text) {
      identical(db.spots.row(other), (old db).spots.row(other))
        or ((old db).spots.row(other) is none
          and (other.0, other.1) == key
          and round.player_ids.has(other.2))
    }

    db.spots.insert((key.0, key.1, player_id), Private(player_id, Spot { square }))
  }

  prove every i, square in rules.squares_dealt(db.spots, key, round) { square == dealt[i].1 }
}
