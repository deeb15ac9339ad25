// Who may see and do what. Queries and mutations get their rows from these functions, and don't
// test the user themselves.
import calls
import server/backend { User }
import ./roles
import ./roles { Role }
import ./state { Meeting, State }

pub table Duty | refusal: Str {
  organize     | "Only an inspector or an admin can set up a meeting."
}

table has_duty(role: Role, duty: Duty) -> Bool {
  :inspector or :admin | :organize => true
  _                    | _         => false
}

pub fn role_of(user: User) -> Role { roles.with_rank(user.role) }

pub fn may(user: User, duty: Duty) -> Bool { has_duty(role_of(user), duty) }

pub fn permit(user: User, duty: Duty) {
  if not may(user, duty) { fail calls.forbidden(duty.refusal) }
}

// ## Meetings

fn may_see_meetings(user: User) -> Bool { role_of(user) != :shareholder }

// The meetings that the user may see, with their ids.
pub fn meetings(db: State, user: User) -> List<(Text, Meeting)> {
  if may_see_meetings(user) { db.meetings.all().to_list() } else { [] }
}

pub fn meeting(db: State, user: User, id: Str) -> Meeting {
  if db.meetings.get(id) is some(found) and may_see_meetings(user) { return found }
  fail calls.not_found("There's no such meeting, or you aren't on its register.")
}
