// Who may see and do what. Queries and mutations get their rows from these functions, and don't
// test the user themselves.
import calls
import server/backend { User }
import server/private_rows
import ./roles
import ./roles { Role }
import ./state { Holding, Meeting, Shares, State }

pub table Duty  | refusal: Str {
  organize      | "Only an inspector or an admin can set up a meeting."
  keep_register | "Only an inspector can see or change the register."
}

table has_duty(role: Role, duty: Duty) -> Bool {
  :inspector or :admin | :organize      => true
  :inspector           | :keep_register => true
  _                    | _              => false
}

pub fn role_of(user: User) -> Role { roles.with_rank(user.role) }

pub fn may(user: User, duty: Duty) -> Bool { has_duty(role_of(user), duty) }

pub fn permit(user: User, duty: Duty) {
  if not may(user, duty) { fail calls.forbidden(duty.refusal) }
}

// ## Meetings

fn may_see(db: State, user: User, meeting_id: Str) -> Bool {
  role_of(user) != :shareholder or db.holdings.has((meeting_id, user.id))
}

// The meetings that the user may see, with their ids.
pub fn meetings(db: State, user: User) -> List<(Text, Meeting)> {
  db.meetings.all().to_list().filter(((id, _)) => may_see(db, user, id))
}

pub fn meeting(db: State, user: User, id: Str) -> Meeting {
  if db.meetings.get(id) is some(found) and may_see(db, user, id) { return found }
  fail calls.not_found("There's no such meeting, or you aren't on its register.")
}

// ## The register

// The shares with which the user takes part in a meeting. Those who run it take no part, even if
// they were on its register before they got their role.
pub fn own_shares(db: State, user: User, meeting_id: Str) -> Shares? {
  claim if result is not none {
    role_of(user) is :shareholder and db.holdings.row((meeting_id, user.id))?.owner == user.id
  }

  if role_of(user) is not :shareholder { return none }
  stored = try db.holdings.get((meeting_id, user.id))
  stored.read(private_rows.read_as(user.id))?.shares
}

pub fn inspect_holding(db: State, user: User, meeting_id: Str, holder_id: Str) -> Holding? {
  claim if succeeds { role_of(user) is :inspector }

  permit(user, :keep_register)
  stored = try db.holdings.get((meeting_id, holder_id))
  copy try stored.read(private_rows.read_as(holder_id))
}

pub fn holding(db: State, user: User, meeting_id: Str, holder_id: Str) -> Holding {
  inspect_holding(db, user, meeting_id, holder_id)
    else fail calls.not_found("They're no longer on the register.")
}

pub fn check_register_is_open(db: State, user: User, now: Moment, meeting_id: Str) {
  permit(user, :keep_register)
  if meeting(db, user, meeting_id).starts_at <= now {
    fail calls.forbidden("The meeting has started, so its register is closed.")
  }
}
