// What the server saves. Rows are held in memory, and each change is synced to a log on disk before
// the reply is sent.
import server/members
import server/saved_state
import server/store
import ./pond { Pond, PondIndexes }
import ./rules

// A form shows the message that follows each `where`.
pub type UserName = Text
  where not it.is_blank() and it.char_count() <= 30, "Enter a name of up to 30 characters."

pub type State {
  // By user id. Show these to others, and not email addresses.
  pub names: store.Table<Text, UserName> = store.Table(),
  pub ponds: store.Table<Text, Pond, store.InMemory, PondIndexes> = store.Table(),  // by id
}

pub State is store.Tables

pub const database = saved_state.Database<State>.new()

// Users sign in with an email address that they've shown is theirs. Their session is in a cookie.
pub const store_options: saved_state.Options = saved_state.Options {
  members: members.Options { token_transport: :cookie, names: :confirmed_emails },
}

pub State is saved_state.Stored {
  keeps_members = true
  keeps_jobs = true

  // This runs after every change, whichever mutation, job or sign-up made it. If a rule is broken,
  // nothing is saved.
  fn rules(before: State, after: State, edit tx: saved_state.Tx) {
    // A new table won't compile until it's listed here.
    State { names, ponds } = after

    only_own_name = names.all_changes(before.names, (user_id, _, _) => user_id == tx.user_id)
    tx.guard_rule("nobody sets another person's name", only_own_name)

    host_is_in_charge = ponds.all_changes(before.ponds, (_, old_pond, new_pond) => {
      rules.may_change_pond(tx.user_id, old_pond, new_pond)
    })

    tx.guard_rule("only its host changes a pond, except to join or leave", host_is_in_charge)

    joins_freely = ponds.all_changes(before.ponds, (_, old_pond, new_pond) => {
      rules.adds_nobody_else(tx.user_id, old_pond, new_pond)
    })

    tx.guard_rule("nobody is put at a pond by someone else", joins_freely)
  }
}
