// Puts together what one member may see of a round.
import ../share/lilies { Lily }
import ../share/round_view { FoldedLily, Player, RoundView, ShownPetal }
import ./access { Member }
import ./account
import ./round { Round }
import ./state { State }

pub fn round_for(db: State, member: Member, number: Int, round: Round) -> RoundView {
  RoundView {
    turn: round.current_turn(member.pond_id, number),
    deadline: round.deadline(),
    stage: round.stage(),
    players: round.player_ids.map(id => Player {
      id,
      name: account.name_of(db, id),
      is_you: id == member.id,
      spot: access.spot(db, member, number, id),
    }),
    lilies: Lily.all.map(lily => FoldedLily {
      lily,
      start: round.arrangement.pose(lily),
      petals: round.positions_on(lily).map(position => ShownPetal {
        author: account.name_of(db, round.folds[position].author_id),
        is_yours: round.folds[position].author_id == member.id,
        instruction: access.petal(db, member, number, position),
      }),
    }),
  }
}
