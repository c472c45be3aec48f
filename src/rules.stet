// The tests that `State.rules` makes of each changed row. A row is none before it's added, and
// after it's removed.
import ../share/seats
import ./pond { Pond }
import ./round { Round }

// Anyone may make a pond, join one or leave it. Any other change is the host's to make.
pub fn may_change_pond(user_id: Text, old_pond: Pond?, new_pond: Pond?) -> Bool {
  after = new_pond else return false
  before = old_pond else return after.member_ids == [user_id]
  before.host_id() == user_id
    or after == before.without_member(user_id)
    or (not before.is_full() and after == before.with_member(user_id))
}

pub fn adds_nobody_else(user_id: Str, old_pond: Pond?, new_pond: Pond?) -> Bool {
  after = new_pond else return true
  after.member_ids.all(
    id => id == user_id or (old_pond is some(before) and before.member_ids.has(id))
  )
}

// The frog's turns are taken by a job, which has no user.
pub fn may_act_as(user_id: Str, player_id: Str) -> Bool {
  player_id == if user_id.is_empty() { seats.frog_id[..] } else { user_id }
}

// A round begins with no petals, and is never removed. It changes only while it's being played, and
// then only in one of these ways.
pub fn may_change_round(
  user_id: Str,
  now: Moment,
  is_host: Bool,
  old_round: Round?,
  new_round: Round?,
) -> Bool {
  after = new_round else return false
  before = old_round else return is_host and after.folds.is_empty()
  player_id = before.whose_turn() else return false
  is_late = before.late_player(now) is not none

  is_fold = may_act_as(user_id, player_id)
    and after.folds.last() is some(fold)
    and not before.is_full(fold.lily)
    and after == before.with_fold(fold.lily, now)
  is_pass = is_late and before.player_ids.has(user_id) and after == before.with_next_turn(now)
  is_leaving = after == before.without_player(user_id, now)
  is_removal = is_late and is_host and after == before.without_player(player_id, now)
  is_fold or is_pass or is_leaving or is_removal
}
