// Joining, signing in, and a user's own account.
import calls
import server/backend { Password, Session, User }
import ./access
import ./account_mail
import ./addresses
import ./roles { Role }
import ./state { database, State }

pub type UserName = state.Name

pub fn name_of(db: State, user_id: Str) -> Text { db.names.get(user_id) else "" }

// The page offers only what's among the user's `duties`.
pub data Me { name: Text, role: Role, duties: List<access.Duty> }

export query me(user: User, db: State) -> Me {
  Me {
    name: name_of(db, user.id),
    role: access.role_of(user),
    duties: access.Duty.all.filter(duty => access.may(user, duty)),
  }
}

// The page calls this twice: the first call mails a code, and the second brings it. Without that, a
// stranger could take someone's address, and be given their shares by an inspector who goes by it.
// The function that's passed last runs in the transaction that adds the user. It can refuse them or
// save rows.
export mutation join(
  edit session: Session,
  name: UserName,
  email: Text,
  password: Password,
  code: Text?,
) by anyone {
  safe to repeat

  account_mail.check_can_send()
  address = addresses.verifiable(email)
  backend.sign_up_with_code(edit session, address, password, code, database, (draft, user) => {
    draft.state.names.insert(user.id, name)
  }) catch calls.CallError(refusal) {
    if refusal.code != "invited" { fail refusal }
    fail calls.CallError { ..refusal, message: already_invited }
  }
}

const already_invited = "You've already been invited. To choose a password, open the link in your invitation. If that's lost or has expired, a shareholder can get a new link. Anyone else needs an admin to invite them again."

export mutation sign_in(edit session: Session, email: Text, password: Password) by anyone {
  safe to repeat

  backend.sign_in(edit session, email, password, database)
}

export mutation change_password(
  edit session: Session,
  user: User,
  old_password: Password,
  new_password: Password,
) {
  backend.change_password(edit session, user, old_password, new_password, database, (_, _) => {})
}
