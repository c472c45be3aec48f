// The tests that `State.rules` makes of each changed row. A row is none before it's added, and
// after it's removed.
import ./pond { Pond }
import ./round { Round }

// Anyone may make a pond, join one or leave it. Any other change is the host's to make.
pub fn may_change_pond(user_id: Text, old_pond: Pond?, new_pond: Pond?) -> Bool {
  after = new_pond else return false
  before = old_pond else return after.member_ids == [user_id]
  before.host_id() == user_id
    or after == before.without_member(user_id)
    or (not before.is_full() and after == before.with_member(user_id))
}

pub fn adds_nobody_else(user_id: Str, old_pond: Pond?, new_pond: Pond?) -> Bool {
  after = new_pond else return true
  after.member_ids.all(
    id => id == user_id or (old_pond is some(before) and before.member_ids.has(id))
  )
}

// A round begins with no petals, and is never removed. While it's being played, the player whose
// turn it is may fold one petal around a lily that has room for it.
pub fn may_change_round(user_id: Str, old_round: Round?, new_round: Round?) -> Bool {
  after = new_round else return false
  before = old_round else return after.folds.is_empty()
  fold = after.folds.last() else return false
  before.whose_turn() == user_id
    and not before.is_full(fold.lily)
    and after == before.with_fold(fold.lily)
}
