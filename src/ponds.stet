// Making a pond, and listing one's own.
import server/backend { Tx, User }
import ./access { Member }
import ./account
import ./pond { Pond, PondName }
import ./state { State }

pub data ListedPond { key id: Text, name: Text, member_names: List<Text> }

export query mine(user: User, db: State) -> List<ListedPond> {
  access.pond_ids(db, user).map(id => listed(db, access.member(db, user, id)))
}

fn listed(db: State, member: Member) -> ListedPond {
  ListedPond {
    id: member.pond_id,
    name: member.pond.name,
    member_names: member.pond.member_ids.map(id => account.name_of(db, id)),
  }
}

// Returns the new pond's id.
export mutation create(user: User, edit db: State, edit tx: Tx, name: PondName) -> Text {
  id = tx.new_id()
  db.ponds.insert(id, Pond { name, member_ids: [user.id] })
  id
}
