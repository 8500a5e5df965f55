// Signing up, signing in, and a player's own account. A friend who has just been sent a link should
// be playing within a minute, so an account is only a name and a password.
import calls
import unicode
import server/backend { Password, Session, User }
import ../share/terms { PlayerName }
import ./state { database, Names, State }

pub fn name_of(names: Names, user_id: Str) -> Text {
  names.get(user_id) else panic("signing up saves a name")
}

export query my_name(user: User, db: State) -> Text { name_of(db.names, user.id) }

// The function that's passed last runs in the transaction that adds the account.
export mutation sign_up(edit session: Session, name: PlayerName, password: Password) by anyone {
  trimmed =
    PlayerName.of(unicode.trim(name)) else fail calls.invalid("Enter a name.", field: "name")

  // A page draws two spaces as one, so such a name could pass for someone else's.
  if trimmed.contains("  ") {
    fail calls.invalid("Put just one space between words.", field: "name")
  }

  backend.sign_up(edit session, trimmed, password, database, (draft, user) => {
    draft.state.names.insert(user.id, trimmed)
  })
}

export mutation sign_in(edit session: Session, name: Text, password: Password) by anyone {
  safe to repeat

  backend.sign_in(edit session, unicode.trim(name), password, database)
}

export mutation change_password(
  edit session: Session,
  user: User,
  old_password: Password,
  new_password: Password,
) {
  backend.change_password(edit session, user, old_password, new_password, database, (_, _) => {})
}
