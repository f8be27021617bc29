// Joining, signing in, and a user's own account.
import calls
import error
import server/backend { Password, Session, User }
import ../share/joining { anyone_may_join }
import ./account_mail
import ./naming
import ./roles
import ./roles { Role }
import ./state { database, State }

pub type UserName = state.UserName

// What a master who is added by ADMIN_EMAIL is called, until they're renamed.
pub const admin_name: UserName = "Cellar master"

pub fn name_of(db: State, user_id: Str) -> Text { db.names.get(user_id) else "" }

// A farm's name is how staff tell whose wheels are whose.
pub fn is_name_free(db: State, user_id: Str, name: Str) -> Bool {
  // The rules and the mutations both call this, so only this claim would notice a mistake in it.
  claim result == every other_id: Text {
    if other_id != user_id and db.names.row(other_id) is some(other) {
      not naming.read_alike(other, name)
    }
  }

  for row in db.names.all() {
    if row.key() != user_id and naming.read_alike(row.value(), name) { return false }
  }

  true
}

pub data Me { name: Text, role: Role }

export query me(user: User, db: State) -> Me {
  Me { name: name_of(db, user.id), role: roles.with_rank(user.role) }
}

// The page calls this twice: the first call mails a code, and the second brings it. Without that, a
// stranger could take someone's address, and be given their records by staff who go by it. The
// function that's passed last runs in the transaction that adds the user. It can refuse them or
// save rows.
export mutation join(
  edit session: Session,
  name: UserName,
  email: Text,
  password: Password,
  code: Text?,
) by anyone {
  safe to repeat

  if not anyone_may_join { fail calls.forbidden("You need an invitation to join.") }
  account_mail.check_can_send()
  backend.sign_up_with_code(edit session, email, password, code, database, (draft, user) => {
    if not naming.has_letter_or_digit(name) {
      fail error.bad_request("A name needs a letter or a digit.")
    }

    if not is_name_free(draft.state, user.id, name) { fail error.conflict("That name is taken.") }
    draft.state.names.insert(user.id, name)
  })
}

export mutation sign_in(edit session: Session, email: Text, password: Password) by anyone {
  safe to repeat

  backend.sign_in(edit session, email, password, database)
}

export mutation change_password(
  edit session: Session,
  user: User,
  old_password: Password,
  new_password: Password,
) {
  backend.change_password(edit session, user, old_password, new_password, database, (_, _) => {})
}
