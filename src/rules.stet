// The tests behind `State.rules`. Each says whether one change, from `before` to `after`, keeps one
// rule. They don't share the checks in access.stet, so that one slip can't get past both.
part of state

fn is_by(tx: Tx, role: Role) -> Bool { tx.role == role.rank() }

fn names_are_own(before: State, after: State, tx: Tx) -> Bool {
  is_by(tx, :inspector)
    or is_by(tx, :admin)
    or after.names.all_changes(before.names, (id, _, _) => id == tx.user_id)
}

// ## Meetings

fn organizers_set_up(before: State, after: State, tx: Tx) -> Bool {
  may_organize = is_by(tx, :inspector) or is_by(tx, :admin)
  after.meetings.all_changes(before.meetings, (_, _, _) => may_organize)
}

fn past_starts_stay(before: State, after: State, tx: Tx) -> Bool {
  after.meetings.all_changes(before.meetings, (_, old_meeting, new_meeting) => {
    previous = old_meeting else return true
    tx.now < previous.starts_at or new_meeting?.starts_at == previous.starts_at
  })
}

fn register_is_kept_in_time(before: State, after: State, tx: Tx) -> Bool {
  after.holdings.all_changes(before.holdings, (key, _, _) => {
    is_by(tx, :inspector)
      and before.meetings.get(key.0) is some(meeting)
      and tx.now < meeting.starts_at
  })
}
