// Asking questions and backing them.
import calls { Edit, Seen }
import server/backend { Tx, User }
import server/private_rows { Private }
import ./access
import ./state { Backing, Meeting, Question, State }

pub data Wording { text: state.QuestionText, background: state.Background = "" }

// A question as someone read it. Its asker may have reworded it since, so the page passes this back
// in place of an id.
pub data Subject { key id: Text, wording: Wording }

pub fn Subject.new(id: Str, question: Question) -> Subject {
  Subject { id, wording: Wording { text: question.text, background: question.background } }
}

// Returns the new question's id. Whoever asks a question is its first backer, so every reply has
// someone to judge it.
export mutation ask(
  user: User,
  edit db: State,
  edit tx: Tx,
  meeting_id: Text,
  wording: Wording,
) -> Text {
  shares = access.shares_to_ask_with(db, user, tx.now, meeting_id)
  access.check_has_room_to_ask(db, user, meeting_id)
  (id, Wording { text, background }) = (tx.new_id(), wording)
  if db.has_reply(id) { panic("a new id has no replies") }  // A proof can't assume that.
  question = Question {
    meeting_id,
    asker_id: user.id,
    text,
    background,
    asked_at: tx.now,
    no_reply_before: end_of_time_to_back(access.meeting(db, user, meeting_id), tx.now),
  }

  db.questions.insert(id, question)
  db.backings.put((id, user.id), Private(user.id, Backing { shares }))
  id
}

fn end_of_time_to_back(meeting: Meeting, now: Moment) -> Moment? {
  if meeting.backing_period is :no_time { none } else { now + meeting.backing_period.length }
}

// A new wording starts the time to back again, and takes the question out of its group.
export mutation reword(
  user: User,
  edit db: State,
  edit tx: Tx,
  id: Text,
  change: Edit<Wording>,
) -> Wording {
  saved = access.question_to_change(db, user, id)

  // Otherwise rewording would be a way to ask a new question late.
  _ = access.shares_to_ask_with(db, user, tx.now, saved.meeting_id)
  wording = change.over(Subject(id, saved).wording)
  if wording == Subject(id, saved).wording { return wording }
  db.questions.put(id, Question {
    ..saved,
    text: wording.text,
    background: wording.background,
    no_reply_before: end_of_time_to_back(access.meeting(db, user, saved.meeting_id), tx.now),
  })

  db.leave_group(id)
  wording
}

export mutation withdraw(user: User, edit db: State, seen: Seen<Subject>) {
  id = seen.value.id
  seen.check_unchanged(Subject(id, access.question_to_change(db, user, id)))
  db.backings.remove((id, user.id))
  db.questions.remove(id)
  db.leave_group(id)
  db.placements.remove(id)
}

// This takes the new value and not a toggle, since the screen may be out of date.
export mutation set_backed(user: User, edit db: State, seen: Seen<Subject>, is_backed: Bool) {
  id = seen.value.id
  question = access.question(db, user, id)
  shares = access.shares_to_back_with(db, user, id, question)
  if is_backed {
    seen.check_unchanged(Subject(id, question))
    db.backings.put((id, user.id), Private(user.id, Backing { shares }))
  } else {
    db.backings.remove((id, user.id))
  }
}
