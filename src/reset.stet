// Choosing a password by a mailed link, for someone who has forgotten theirs or has been invited.
import server/backend { Password, Session, Tx }
import server/backend_password_reset
import server/password_reset
import server/rules
import ./access
import ./account_mail
import ./roles
import ./state { database, State }

// This succeeds whether or not the address has an account, so it can't be used to look for members.
export mutation send_link(edit session: Session, email: Text) by anyone {
  account_mail.check_can_send()
  if access.renewable_invitee(database.state(), database.members(), email) is none {
    return backend_password_reset.request(session, email, database)
  }

  // The library's link would end with their first invitation. So it's given no address, and only
  // counts this request against the caller's hourly limit, as it does any other.
  backend_password_reset.request(session, "", database)
  database.change(rules.no_caller(), (db, tx) => renew_invitation(edit db, edit tx, email))
}

// Anyone can ask, so the ten minutes keep a stranger from filling a shareholder's inbox.
fn renew_invitation(edit db: State, edit tx: Tx, email: Str) {
  claim before password_reset.queue_code(_, renewed_id, _) {
    (old tx).members.by_name(email.trim()) is some(member)
      and member.id == renewed_id
      and roles.with_rank(member.role) is :shareholder
  }

  id = access.renewable_invitee(db, tx.members, email) else return
  if db.renewals.get(id) is some(last) and tx.now < last + 10m { return }
  db.renewals.put(id, tx.now)
  password_reset.queue_code(edit tx, id, database)
}

// A link works once. This signs the member out everywhere, and doesn't sign them in.
export mutation set_password(edit session: Session, code: Text, password: Password) by anyone {
  backend_password_reset.finish(session, code, password, database, (_, _) => {})
}
