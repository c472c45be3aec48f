// Joining, signing in, and a user's own account.
import calls { Edit }
import server/backend { Password, Session, User }
import ../share/seats
import ./account_mail
import ./rules
import ./state { database, State }

pub type UserName = state.UserName

// The name that a pond shows for someone. Those who went before ponds kept names have no parting
// name, and are shown as they are today.
pub fn name_at(db: State, pond_id: Str, user_id: Str) -> Text {
  claim if user_id != "frog" and db.parting_names.row((pond_id, user_id)) is some(kept) {
    result == kept
  }

  if user_id == seats.frog_id { return "Frog" }
  db.parting_names.get((pond_id, user_id)) else db.names.get(user_id) else ""
}

export query my_name(user: User, db: State) -> UserName {
  db.names.get(user.id) else panic("joining saves a name")
}

// Friends know each other by name, so two who share one need a way to tell themselves apart.
export mutation rename(user: User, edit db: State, name: Edit<UserName>) -> UserName {
  saved = db.names.get(user.id) else panic("joining saves a name")
  new_name = name.over(saved)
  if new_name != saved { check_is_free(new_name) }
  db.names.put(user.id, new_name)
  new_name
}

fn check_is_free(name: Str) {
  if rules.is_the_games_name(name) {
    fail calls.invalid("The game uses that name. Choose another.", field: "name")
  }
}

// The page calls this twice: the first call mails a code, and the second brings it. Without that, a
// stranger could take someone's address. The function that's passed last runs in the transaction
// that adds the user.
export mutation join(
  edit session: Session,
  name: UserName,
  email: Text,
  password: Password,
  code: Text?,
) by anyone {
  safe to repeat

  check_is_free(name)
  account_mail.check_can_send()
  backend.sign_up_with_code(edit session, email, password, code, database, (draft, user) => {
    draft.state.names.insert(user.id, name)
  })
}

export mutation sign_in(edit session: Session, email: Text, password: Password) by anyone {
  safe to repeat

  backend.sign_in(edit session, email, password, database)
}

export mutation change_password(
  edit session: Session,
  user: User,
  old_password: Password,
  new_password: Password,
) {
  backend.change_password(edit session, user, old_password, new_password, database, (_, _) => {})
}
