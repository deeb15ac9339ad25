// Who may invite whom. An invitation is a mailed link for choosing a password, which lasts a week
// and ends any earlier one. main.stet claims that nothing outside this file starts that week.
// - An admin invites anyone, to any role.
// - An inspector invites a new address or a shareholder, for a register.
// - Anyone can have the invitation of a shareholder who is on a register renewed.
import calls
import server/backend { Staff, Tx }
import server/members { Members }
import server/password_reset
import ./roles { Role }
import ./state { database, State }

// Returns the account's id.
pub fn from_admin(edit tx: Tx, admin: Staff, address: Str, role: Role) -> Text {
  member = password_reset.invite(edit tx, address, members.as_staff(admin), database)
  members.set_role(edit tx, member.id, role.rank(), members.as_staff(admin), database)
  member.id
}

// Returns the account's id. The caller checks that the user is an inspector. The link goes only to
// its address, so they can't use this to get into an account.
pub fn from_inspector(edit tx: Tx, address: Str) -> Text {
  // An account keeps its role, so an inspector mustn't bring back the invitation of any other.
  claim if succeeds and (old tx).members.by_name(address) is some(member) {
    roles.with_rank(member.role) is :shareholder
  }

  if tx.members.by_name(address) is some(member)
      and roles.with_rank(member.role) is not :shareholder {
    fail calls.forbidden("{member.name} helps to run the meeting, so an admin has to invite them.")
  }

  password_reset.invite(edit tx, address, members.allowed_by_app(), database).id
}

pub fn again_from_inspector(edit tx: Tx, holder_id: Str) {
  member = tx.members.get(holder_id) else fail calls.not_found()
  if member.disabled { fail calls.invalid("An admin has disabled their account.") }
  if not member.invited {
    fail calls.invalid("They've already accepted their invitation.")
  }

  _ = from_inspector(edit tx, member.name)
}

// Returns the id of the account at this address, if anyone may have a fresh invitation mailed to
// it. No other is renewed without an admin, so that an old one can't come back with its role.
pub fn renewable_invitee(db: State, accounts: Members, email: Str) -> Text? {
  member = try accounts.by_name(email.trim())
  is_waiting = member.invited and not member.disabled
  is_holder = roles.with_rank(member.role) is :shareholder and db.is_on_any_register(member.id)
  if is_waiting and is_holder { copy member.id } else { none }
}

// Anyone can ask, so the ten minutes keep a stranger from filling a shareholder's inbox.
pub fn renew(edit db: State, edit tx: Tx, email: Str) {
  claim before password_reset.queue_code(_, renewed_id, _) {
    (old tx).members.by_name(email.trim()) is some(member)
      and member.id == renewed_id
      and roles.with_rank(member.role) is :shareholder
  }

  id = renewable_invitee(db, tx.members, email) else return
  if db.renewals.get(id) is some(last) and tx.now < last + 10m { return }
  db.renewals.put(id, tx.now)
  password_reset.queue_code(edit tx, id, database)
}
