// Puts together what one member may see of a round.
import ../share/lilies { Lily }
import ../share/round_view { FoldedLily, Player, RoundView }
import ./access { Member }
import ./account
import ./state { State }

pub fn round_for(db: State, member: Member, number: Int) -> RoundView {
  round = access.round(db, member, number)
  RoundView {
    number,
    players: round.player_ids.map(id => Player {
      id,
      name: account.name_of(db, id),
      is_you: id == member.id,
      spot: access.spot(db, member, number, id),
    }),
    lilies: Lily.all.map(lily => FoldedLily { lily, start: round.arrangement.pose(lily) }),
  }
}
