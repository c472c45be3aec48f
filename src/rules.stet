// The tests that `State.rules` makes of each changed row. A row is none before it's added, and
// after it's removed.
import ./pond { Pond }

// Anyone may make a pond, join one or leave it. Any other change is the host's to make.
pub fn may_change_pond(user_id: Text, old_pond: Pond?, new_pond: Pond?) -> Bool {
  after = new_pond else return false
  before = old_pond else return after.member_ids == [user_id]
  before.host_id() == user_id
    or after == before.without_member(user_id)
    or (not before.is_full() and after == before.with_member(user_id))
}

pub fn adds_nobody_else(user_id: Str, old_pond: Pond?, new_pond: Pond?) -> Bool {
  after = new_pond else return true
  after.member_ids.all(
    id => id == user_id or (old_pond is some(before) and before.member_ids.has(id))
  )
}
