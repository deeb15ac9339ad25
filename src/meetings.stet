// Setting up meetings, and finding them.
import calls { Edit }
import server/backend { Now, Tx, User }
import ../share/weight { Weight }
import ./access
import ./state { Meeting, State }

pub type BackingPeriod = state.BackingPeriod
pub type JudgingPeriod = state.JudgingPeriod

pub data Details {
  company: state.Name,
  title: state.Name,
  starts_at: Moment,
  questions_close_at: Moment,
  judging_period: JudgingPeriod = :three_days,
  backing_period: BackingPeriod = :no_time,
}

pub data ListedMeeting {
  key id: Text,
  details: Details,
  has_started: Bool,
  takes_questions: Bool,
  register: Weight,
  my_shares: Int?,  // It's none for those who run the meeting.
}

fn Details.new(meeting: Meeting) -> Details {
  Meeting { company, title, starts_at, questions_close_at, judging_period, backing_period } =
    meeting
  Details { company, title, starts_at, questions_close_at, judging_period, backing_period }
}

fn Details.to_meeting(self) -> Meeting {
  Details { company, title, starts_at, questions_close_at, judging_period, backing_period } = self
  Meeting { company, title, starts_at, questions_close_at, judging_period, backing_period }
}

fn listed(db: State, user: User, now: Moment, id: Str, meeting: Meeting) -> ListedMeeting {
  ListedMeeting {
    id,
    details: Details(meeting),
    has_started: meeting.starts_at <= now,
    takes_questions: now < meeting.questions_close_at,
    register: db.register_weight(id),
    my_shares: access.own_shares(db, user, id),
  }
}

// The latest meeting comes first.
export query list(user: User, db: State, now: Now) -> List<ListedMeeting> {
  visible = access.meetings(db, user).map(((id, meeting)) => listed(db, user, now, id, meeting))
  visible.sorted_by(meeting => meeting.details.starts_at).reversed()
}

export query one(user: User, db: State, now: Now, id: Text) -> ListedMeeting {
  listed(db, user, now, id, access.meeting(db, user, id))
}

// Returns the new meeting's id.
export mutation add(user: User, edit db: State, edit tx: Tx, details: Details) -> Text {
  access.permit(user, :organize)
  check_is_ahead(details.starts_at, tx.now, "starts_at")
  check_is_ahead(details.questions_close_at, tx.now, "questions_close_at")
  id = tx.new_id()
  db.meetings.insert(id, details.to_meeting())
  id
}

export mutation update(
  user: User,
  edit db: State,
  now: Now,
  id: Text,
  change: Edit<Details>,
) -> Details {
  access.permit(user, :organize)
  saved = access.meeting(db, user, id)
  details = change.over(Details(saved))
  if details.starts_at != saved.starts_at {
    // Otherwise this would be a way to open the register again.
    if saved.starts_at <= now {
      fail calls.invalid(
        "The meeting has started, so its start can't be moved.",
        field: "starts_at",
      )
    }

    check_is_ahead(details.starts_at, now, "starts_at")
  }

  if details.questions_close_at != saved.questions_close_at {
    check_is_ahead(details.questions_close_at, now, "questions_close_at")
  }

  db.meetings.put(id, details.to_meeting())
  details
}

fn check_is_ahead(chosen: Moment, now: Moment, field: Str) {
  if chosen <= now {
    fail calls.invalid("That time has already passed.", field: field)
  }
}
