// A pond is where a group of friends plays, round after round.
import server/store

pub type PondName = Text
  where not it.is_blank() and it.char_count() <= 40, "Give the pond a name of up to 40 characters."

pub data Pond {
  name: PondName,

  // In the order that they joined.
  member_ids: List<Text>,
}

// The host is whoever has been there longest. A pond that everyone has left has none.
pub fn Pond.host_id(self) -> Text? { @member_ids.first() }

pub data PondIndexes { member: store.Index<Text> }

pub PondIndexes is store.Indexes<Text, Pond> {
  fn add_keys(edit self, _id: Text, pond: Pond) {
    for member_id in pond.member_ids { @member.add(member_id) }
  }
}
