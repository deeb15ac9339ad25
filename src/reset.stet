// Choosing a password by a mailed link, for someone who has forgotten theirs or has been invited.
import server/backend { Password, Session }
import server/backend_password_reset
import server/rules
import ./account_mail
import ./invitations
import ./state { database }

// This succeeds whether or not the address has an account, so it can't be used to look for members.
export mutation send_link(edit session: Session, email: Text) by anyone {
  account_mail.check_can_send()
  if invitations.renewable_invitee(database.state(), database.members(), email) is none {
    return backend_password_reset.request(session, email, database)
  }

  // The library's link would end with their first invitation. So it's given no address, and only
  // counts this request against the caller's hourly limit, as it does any other.
  backend_password_reset.request(session, "", database)
  database.change(rules.no_caller(), (db, tx) => invitations.renew(edit db, edit tx, email))
}

// A link works once. This signs the member out everywhere, and doesn't sign them in.
export mutation set_password(edit session: Session, code: Text, password: Password) by anyone {
  backend_password_reset.finish(session, code, password, database, (_, _) => {})
}
