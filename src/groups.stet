// Grouping similar questions, so that one reply can go to them all.
import calls { Edit, Seen }
import server/backend { Tx, User }
import ./access
import ./questions { Subject }
import ./state { fewest_in_group, Group, most_in_group, Placements, State }

pub type Heading = state.Heading

// A group's questions as the secretary read them, oldest first.
pub data Lineup { key id: Text, subjects: List<Subject> }

pub fn check_lineup(db: State, user: User, seen: Seen<Lineup>) {
  group_id = seen.value.id
  subjects = db.questions_in(group_id).map(id => Subject(id, access.question(db, user, id)))
  seen.check_unchanged(
    Lineup { id: group_id, subjects },
    message: "The group's questions have changed. Read them again first.",
  )
}

// Returns the new group's id.
export mutation make(
  user: User,
  edit db: State,
  edit tx: Tx,
  meeting_id: Text,
  heading: Heading,
  question_ids: List<Text>,
) -> Text {
  claim db.differs_only_in_groups(old db)

  access.permit(user, :group)
  _ = access.meeting(db, user, meeting_id)
  id = tx.new_id()
  gather(edit db, user, meeting_id, id, question_ids)
  db.groups.insert(id, Group { meeting_id, heading })
  id
}

export mutation add(user: User, edit db: State, id: Text, question_ids: List<Text>) {
  claim db.differs_only_in_groups(old db)

  meeting_id = access.group_to_change(db, user, id).meeting_id
  gather(edit db, user, meeting_id, id, question_ids)
}

fn gather(edit db: State, user: User, meeting_id: Str, group_id: Str, question_ids: [Text]) {
  access.check_may_be_grouped(db, user, meeting_id, question_ids)
  place(edit db.placements, group_id, question_ids)
  if not (fewest_in_group <= db.questions_in(group_id).size <= most_in_group) {
    fail calls.invalid("A group has {fewest_in_group} to {most_in_group} questions.")
  }
}

fn place(edit placements: Placements, group_id: Str, question_ids: [Text]) {
  claim every id: Text {
    if question_ids.has(id) {
      placements.row(id) is some(:in_group(placed_in)) and placed_in == group_id
    } else {
      placements.row(id) == (old placements).row(id)
    }
  }

  for id in question_ids { placements.put(id, :in_group(group_id)) }
}

export mutation rename(user: User, edit db: State, id: Text, change: Edit<Heading>) -> Heading {
  claim db.differs_only_in_groups(old db)

  saved = access.group_to_change(db, user, id)
  heading = change.over(saved.heading)
  db.groups.put(id, Group { ..saved, heading })
  heading
}

// If it's the question's asker who takes it out, that's for good.
export mutation take_out(user: User, edit db: State, id: Text, question_id: Text) {
  claim db.differs_only_in_groups(old db)

  // Until the reply, an asker who is on the register can always do this, and it bars the question.
  claim if (old db).questions.row(question_id) is some(asked)
      and asked.asker_id == user.id
      and (old db).holdings.row((asked.meeting_id, user.id)) is not none
      and (old db).is_in_group(question_id, id)
      and (old db).replies.row((question_id, 1)) is none {
    succeeds and db.placements.row(question_id) is some(:taken_out)
  }

  is_asker = access.check_may_take_out(db, user, id, question_id)
  db.leave_group(question_id)
  if is_asker { db.placements.put(question_id, :taken_out) }
}

export mutation dissolve(user: User, edit db: State, seen: Seen<Lineup>) {
  claim db.differs_only_in_groups(old db)

  _ = access.group_to_change(db, user, seen.value.id)
  check_lineup(db, user, seen)
  db.dissolve(seen.value.id)
}
