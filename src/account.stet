// Joining, signing in, and a user's own account.
import calls
import error
import server/backend { Password, Session, User }
import ../share/joining { anyone_may_join }
import ./account_mail
import ./names
import ./roles { Role }
import ./state { database, State }

pub type UserName = state.UserName

// A name is only missing if an older release withdrew the invitation of someone on a thread's
// record.
pub fn name_of(db: State, user_id: Str) -> Text {
  names.readable(db.names.get(user_id) else "a former member")
}

// Call this in the change that saves the name. Changes take effect one at a time, so of two who ask
// for a name at once, the second is refused.
pub fn check_name_is_free(db: State, user_id: Str, name: Str) {
  // The rules would all hold if every name were refused, so this says just when one is.
  claim fails
    == (names.key(name) == names.key("Admin") or any id: Text {
      id != user_id and db.names.row(id) is some(held) and names.key(held) == names.key(name)
    })

  wanted = names.key(name)
  holder_ids = db.names.all_with_key(it => it.name_key, wanted).keys()
  if wanted == names.key(names.admin) or holder_ids.any(id => id != user_id) {
    // A sign-up's change can't fail with `calls.invalid`, but the page gets the same from this.
    fail error.with_field(error.bad_request("Someone here already has that name."), "name")
  }
}

export query my_name(user: User, db: State) -> Text { name_of(db, user.id) }

export query is_moderator(user: User) -> Bool { user.role >= Role.moderator.rank() }
export query is_admin(user: User) -> Bool { user.role >= Role.admin.rank() }

// The page calls this twice: the first call mails a code, and the second brings it. Without that, a
// stranger could take someone's address, and be exempted or given a role by staff who go by it. The
// name is checked in the change that adds the account, so only the right code learns that it's
// taken.
export mutation join(
  edit session: Session,
  name: UserName,
  email: Text,
  password: Password,
  code: Text?,
) by anyone {
  safe to repeat

  if not anyone_may_join { fail calls.forbidden("You need an invitation to join.") }
  account_mail.check_can_send()
  backend.sign_up_with_code(edit session, email, password, code, database, (draft, _) => {
    check_name_is_free(draft.state, draft.tx.user_id, name)
    draft.state.names.insert(draft.tx.user_id, name)
  })
}

export mutation sign_in(edit session: Session, email: Text, password: Password) by anyone {
  safe to repeat

  backend.sign_in(edit session, email, password, database)
}

export mutation change_password(
  edit session: Session,
  user: User,
  old_password: Password,
  new_password: Password,
) {
  backend.change_password(edit session, user, old_password, new_password, database, (_, _) => {})
}
