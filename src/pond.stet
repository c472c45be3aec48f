// A pond is where a group of friends plays, round after round.
import server/store
import ../share/format { Format }
import ../share/lilies { Arrangement }
import ../share/pace { Pace }
import ../share/seats

pub type PondName = Text
  where not it.is_blank() and it.char_count() <= 40, "Give the pond a name of up to 40 characters."

pub data Pond {
  name: PondName,

  // The last part of the link that lets someone join.
  invitation_code: Text,

  // In the order that they joined.
  member_ids: List<Text>,
  has_frog: Bool = false,

  // These are for the next round or match. One that has begun has its own.
  arrangement: Arrangement = lilies.first_arrangement,
  pace: Pace = :brisk,
  format: Format = :single_round,
} where member_ids.size <= (if has_frog { seats.most - 1 } else { seats.most })

// The host is whoever has been there longest. A pond that everyone has left has none.
pub fn Pond.host_id(self) -> Text? { @member_ids.first() }

// Everyone who will be dealt into the next single round or match.
pub fn Pond.player_ids(self) -> List<Text> {
  claim every id: Text {
    result.has(id) == (@member_ids.has(id) or (@has_frog and id == "frog"))
  }

  if @has_frog { @member_ids + [seats.frog_id] } else { @member_ids }
}

// How many rounds Start commits the pond to.
pub fn Pond.round_count(self) -> Int {
  if @format is :match { @player_ids().size } else { 1 }
}

pub fn Pond.is_full(self) -> Bool { @player_ids().size >= seats.most }

pub fn Pond.with_member(self, id: Text) -> Pond { Pond { ..self, member_ids: @member_ids + [id] } }

pub fn Pond.without_member(self, id: Str) -> Pond {
  Pond { ..self, member_ids: @member_ids.filter(other => other != id) }
}

pub data PondIndexes { member: store.Index<Text>, invitation: store.Index<Text> }

pub PondIndexes is store.Indexes<Text, Pond> {
  fn add_keys(edit self, _id: Text, pond: Pond) {
    claim every id: Text {
      @member.has(id) == ((old @member).has(id) or pond.member_ids.has(id))
    }

    claim every code: Text {
      @invitation.has(code)
        == ((old @invitation).has(code)
          or (code == pond.invitation_code and not pond.member_ids.is_empty()))
    }

    for member_id in pond.member_ids { @member.add(member_id) }

    // The link to a deserted pond stops working, so that nobody inherits it.
    if not pond.member_ids.is_empty() { @invitation.add_unique(pond.invitation_code) }
  }
}
