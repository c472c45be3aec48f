// Puts together what one member may see of a round.
import server/private_rows { Private }
import ../share/lilies { Lily }
import ../share/round_view { FoldedLily, Player, RoundView, ShownPetal, Turn }
import ./access { Member }
import ./account
import ./round { Petal, Round, Spot, last_is_outermost }
import ./state { State }

pub fn round_for(db: State, member: Member, number: Int, round: Round) -> RoundView {
  proved require identical(db.rounds.row((member.pond_id, number)), some(round))
  claim result.lilies.size == 3
  claim every i, lily in Lily.all {
    result.lilies[i] == folded_lily(db, member, number, round, lily)
  }

  claim if db.is_valid() {
    is_true_view(result, db, member.id, (member.pond_id, number), round)
  }

  RoundView {
    turn: round.current_turn(member.pond_id, number),
    pace: round.pace,
    deadline: round.deadline(),
    stage: round.stage(),
    players: round.player_ids.map(id => Player {
      id,
      name: account.name_at(db, member.pond_id, id),
      is_you: id == member.id,
      spot: access.spot(db, member, number, id),
    }),
    lilies: Lily.all.map(lily => folded_lily(db, member, number, round, lily)),
    new_petals: round.new_petals(member.id),
  }
}

pub fn folded_lily(db: State, member: Member, number: Int, round: Round, lily: Lily) -> FoldedLily {
  proved require identical(db.rounds.row((member.pond_id, number)), some(round))
  claim result.lily == lily
  claim if db.is_valid() {
    is_true_lily(result, db, member.id, (member.pond_id, number), round)
  }

  proof last_is_outermost(round, lily)
  FoldedLily {
    lily,
    start: round.arrangement.pose(lily),
    petals: round.positions_on(lily).map(position => ShownPetal {
      author: account.name_at(db, member.pond_id, round.folds[position].author_id),
      is_yours: round.folds[position].author_id == member.id,
      instruction: access.petal(db, member, number, position),
    }),
  }
}

// It has each player and each petal in their order. It shows just the secrets that the viewer may
// know, and shows them as they were saved.
pub spec fn is_true_view(
  view: RoundView,
  db: State,
  viewer_id: Str,
  key: (Text, Int),
  round: Round,
) -> Bool {
  view.stage == round.stage()
    and view.turn == Turn { pond_id: key.0, round_number: key.1, number: round.turn }
    and view.pace == round.pace
    and view.deadline == round.turn_began + round.time_limit()
    and view.players.size == round.player_ids.size
    and (every seat, player in view.players {
      player.id == round.player_ids[seat] and is_true_player(player, db, viewer_id, key, round)
    })
    and view.lilies.size == 3
    and every i, folded in view.lilies {
      Int(folded.lily) == i and is_true_lily(folded, db, viewer_id, key, round)
    }
}

// Following each of its new petals to its lily finds the person who made that fold.
pub spec fn has_true_news(
  view: RoundView,
  db: State,
  viewer_id: Text,
  pond_id: Text,
  round: Round,
) -> Bool {
  first = round.folds.size - view.new_petals.size
  round.are_new_petals(view.new_petals, viewer_id) and every i, place in view.new_petals {
    author_id = round.folds[first + i].author_id
    view.lily(place.lily).petals.get(place.layer) is some(petal)
      and petal.author == account.name_at(db, pond_id, author_id)
      and petal.is_yours == (author_id == viewer_id)
  }
}

spec fn is_true_player(
  player: Player,
  db: State,
  viewer_id: Str,
  key: (Text, Int),
  round: Round,
) -> Bool {
  player.is_you == (player.id == viewer_id)
    and player.name == account.name_at(db, key.0, player.id)
    and (player.spot is not none) == (player.id == viewer_id or round.stage() is :opened)
    and if player.spot is some(square) {
      identical(db.spots.row((key.0, key.1, player.id)), some(Private(player.id, Spot { square })))
    }
}

spec fn is_true_lily(
  folded: FoldedLily,
  db: State,
  viewer_id: Str,
  key: (Text, Int),
  round: Round,
) -> Bool {
  positions = round.positions_on(folded.lily)
  folded.start == round.arrangement.pose(folded.lily)
    and folded.petals.size == positions.size
    and every layer, petal in folded.petals {
      author_id = round.folds[positions[layer]].author_id
      is_outermost = layer == positions.size - 1
      petal.author == account.name_at(db, key.0, author_id)
        and petal.is_yours == (author_id == viewer_id)
        and (petal.instruction is not none)
          == (author_id == viewer_id or is_outermost or round.stage() is :opened)
        and if petal.instruction is some(instruction) {
          identical(
            db.petals.row((key.0, key.1, positions[layer])),
            some(Private(author_id, Petal { instruction })),
          )
        }
    }
}
