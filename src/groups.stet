// Grouping similar questions, so that one reply can go to them all.
import calls { Edit, Seen }
import server/backend { Tx, User }
import ./access
import ./questions { Subject }
import ./state { fewest_in_group, Group, most_in_group, State }

pub type Heading = state.Heading

// A group's questions as the secretary read them, oldest first.
pub data Lineup { key id: Text, subjects: List<Subject> }

pub fn check_lineup(db: State, user: User, seen: Seen<Lineup>) {
  group_id = seen.value.id
  subjects = db.questions_in(group_id).map(id => Subject(id, access.question(db, user, id)))
  seen.check_unchanged(
    Lineup { id: group_id, subjects },
    message: "The group's questions have changed. Read them again first.",
  )
}

// Returns the new group's id.
export mutation make(
  user: User,
  edit db: State,
  edit tx: Tx,
  meeting_id: Text,
  heading: Heading,
  question_ids: List<Text>,
) -> Text {
  access.permit(user, :group)
  _ = access.meeting(db, user, meeting_id)
  id = tx.new_id()
  gather(edit db, user, meeting_id, id, question_ids)
  db.groups.insert(id, Group { meeting_id, heading })
  id
}

export mutation add(user: User, edit db: State, id: Text, question_ids: List<Text>) {
  meeting_id = access.group_to_change(db, user, id).meeting_id
  gather(edit db, user, meeting_id, id, question_ids)
}

fn gather(edit db: State, user: User, meeting_id: Str, group_id: Str, question_ids: [Text]) {
  for id in question_ids {
    access.check_may_be_grouped(db, user, meeting_id, id)
    db.placements.insert(id, :in_group(group_id))
  }

  if not (fewest_in_group <= db.questions_in(group_id).size <= most_in_group) {
    fail calls.invalid("A group has {fewest_in_group} to {most_in_group} questions.")
  }
}

export mutation rename(user: User, edit db: State, id: Text, change: Edit<Heading>) -> Heading {
  saved = access.group_to_change(db, user, id)
  heading = change.over(saved.heading)
  db.groups.put(id, Group { ..saved, heading })
  heading
}

// If it's the question's asker who takes it out, that's for good.
export mutation take_out(user: User, edit db: State, id: Text, question_id: Text) {
  is_asker = access.check_may_take_out(db, user, id, question_id)
  db.leave_group(question_id)
  if is_asker { db.placements.put(question_id, :taken_out) }
}

export mutation dissolve(user: User, edit db: State, seen: Seen<Lineup>) {
  _ = access.group_to_change(db, user, seen.value.id)
  check_lineup(db, user, seen)
  db.dissolve(seen.value.id)
}
