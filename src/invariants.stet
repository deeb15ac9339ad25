// How the saved rows fit together. `is_valid` says it of the backings, replies and verdicts, and
// `groups_are_whole` of the groups. The tests below them, which `State.invariants` runs, keep both
// true by looking at only the rows that a change has touched.
part of state

pub spec fn State.is_valid(self) -> Bool {
  @askers_are_backers()
    and @backings_are_verified()
    and @replies_are_in_order()
    and @judges_are_backers()
}

spec fn State.askers_are_backers(self) -> Bool {
  every id: Text {
    if @questions.row(id) is some(question) { @backings.row((id, question.asker_id)) is not none }
  }
}

spec fn State.backings_are_verified(self) -> Bool {
  every key: (Text, Text) {
    if @backings.row(key) is not none { @backing_is_verified(key.0, key.1) }
  }
}

// Whether a backing belongs to its backer, and weighs what its meeting's register says they hold.
pub spec fn State.backing_is_verified(self, question_id: Str, backer_id: Str) -> Bool {
  @backings.row((question_id, backer_id)) is some(row)
    and row.read(private_rows.read_as(backer_id)) is some(backing)
    and @questions.row(question_id) is some(question)
    and @holdings.row((question.meeting_id, backer_id)) is some(entry)
    and entry.read(private_rows.read_as(backer_id))?.shares == backing.shares
}

// The same, for a verdict.
pub spec fn State.verdict_is_verified(self, question_id: Str, number: Int, judge_id: Str) -> Bool {
  @verdicts.row((question_id, number, judge_id)) is some(row)
    and row.read(private_rows.read_as(judge_id)) is some(verdict)
    and @questions.row(question_id) is some(question)
    and @holdings.row((question.meeting_id, judge_id)) is some(entry)
    and entry.read(private_rows.read_as(judge_id))?.shares == verdict.shares
}

spec fn State.replies_are_in_order(self) -> Bool {
  every key: (Text, Int) {
    if @replies.row(key) is not none {
      @questions.row(key.0) is not none and @replies.row((key.0, 1)) is not none
    }
  }
}

spec fn State.judges_are_backers(self) -> Bool {
  every key: (Text, Int, Text) {
    if @verdicts.row(key) is some(row) {
      row.owner == key.2
        and @replies.row((key.0, key.1)) is not none
        and @backings.row((key.0, key.2)) is not none
    }
  }
}

// `State.rules` proves that every change keeps this, and `groups_fit_together` tests it at a start.
pub spec fn State.groups_are_whole(self) -> Bool {
  @groups_are_of_one_meeting() and @groups_have_one_reply()
}

spec fn State.groups_are_of_one_meeting(self) -> Bool {
  every id: Text {
    if @placements.row(id) is some(:in_group(group_id)) {
      @groups.row(group_id) is some(group) and @questions.row(id)?.meeting_id == group.meeting_id
    }
  }
}

// A group's questions all have the same first reply, with the same deadline, or none has any.
spec fn State.groups_have_one_reply(self) -> Bool {
  every id: Text {
    every other: Text {
      if @placements.row(id) is some(:in_group(group_id)) and @is_in_group(other, group_id) {
        identical(@replies.row((id, 1)), @replies.row((other, 1)))
      }
    }
  }
}

pub proof fn new_state_is_valid() { claim State {}.is_valid() and State {}.groups_are_whole() }

// Every total is added up from holdings, backings or verdicts, so nobody who is off a meeting's
// register counts in any of them.
pub proof fn only_holders_count(db: State, question_id: Str, id: Str) {
  claim if db.is_valid()
      and db.questions.row(question_id) is some(question)
      and db.holdings.row((question.meeting_id, id)) is none {
    db.backings.row((question_id, id)) is none
      and every number: Int { db.verdicts.row((question_id, number, id)) is none }
  }
}

// A question has someone to judge its first reply, and nobody has yet.
pub spec fn State.is_unjudged(self, id: Str) -> Bool {
  @backings.contents().filter((key, _) => key.0 == id).size() >= 1
    and @verdicts.rows_with(it => it.side, (id, 1, true)).size() == 0
    and @verdicts.rows_with(it => it.side, (id, 1, false)).size() == 0
}

pub proof fn unreplied_is_unjudged(db: State, id: Str) {
  claim if db.is_valid() and db.questions.row(id) is not none and db.replies.row((id, 1)) is none {
    db.is_unjudged(id)
  }
}

// So a question with one backer has none but its asker.
fn askers_back(before: State, after: State) -> Bool {
  after.questions.all_changes(before.questions, (id, old_question, new_question) => {
    question = new_question else return true
    old_question?.asker_id == question.asker_id or after.backings.has((id, question.asker_id))
  })
    and after.backings.all_changes(before.backings, (key, _, new_backing) => {
      new_backing is not none or after.questions.get(key.0)?.asker_id != key.1
    })
}

// A start has no earlier rows to compare with, so it walks them all.
fn backings_match_register(before: State, after: State) -> Bool {
  if before.backings.size() == 0 { return all_backings_match_register(after) }
  after.backings.all_changes(before.backings, (key, _, _) => is_backing_right(after, key.0, key.1))
}

fn all_backings_match_register(db: State) -> Bool {
  claim result == db.backings_are_verified()

  db.backings.all().keys().all(key => is_backing_right(db, key.0, key.1))
}

// Someone who has only now been entered had no backings.
fn backings_follow_register(before: State, after: State) -> Bool {
  after.holdings.all_changes(before.holdings, (key, old_holding, _) => {
    old_holding is none
      or after.backed_by(key.0, key.1).all(id => is_backing_right(after, id, key.1))
  })
}

fn is_backing_right(db: State, question_id: Str, backer_id: Str) -> Bool {
  claim result
    == (db.backings.row((question_id, backer_id)) is none
      or db.backing_is_verified(question_id, backer_id))

  row = db.backings.get((question_id, backer_id)) else return true
  row.read(private_rows.read_as(backer_id)) is some(backing)
    and verified_shares(db, question_id, backer_id) == backing.shares
}

fn verified_shares(db: State, question_id: Str, holder_id: Str) -> Shares? {
  question = try db.questions.get(question_id)
  row = try db.holdings.get((question.meeting_id, holder_id))
  row.read(private_rows.read_as(holder_id))?.shares
}

// `State.rules` keeps a reply, its question and its backers from being removed, so these two only
// look at the rows that refer to them.
fn replies_have_a_place(before: State, after: State) -> Bool {
  after.replies.all_changes(before.replies, (key, _, _) => {
    after.questions.has(key.0) and after.replies.has((key.0, 1))
  })
}

fn verdicts_have_a_place(before: State, after: State) -> Bool {
  after.verdicts.all_changes(before.verdicts, (key, old_verdict, new_verdict) => {
    row = new_verdict else return true
    old_verdict?.owner == row.owner
      or (row.owner == key.2
        and after.replies.has((key.0, key.1))
        and after.backings.has((key.0, key.2)))
  })
}

// A group can be broken by a change to it, to which questions it has, or to one of those.
fn groups_fit_together(before: State, after: State) -> Bool {
  after.groups.all_changes(before.groups, (id, _, _) => is_group_right(after, id))
    and after.placements.all_changes(before.placements, (_, old_placement, new_placement) => {
      is_placement_right(after, old_placement) and is_placement_right(after, new_placement)
    })
    and after.questions.all_changes(before.questions, (id, _, _) => {
      is_placement_right(after, after.placements.get(id))
    })
    and after.replies.all_changes(before.replies, (key, _, _) => {
      is_placement_right(after, after.placements.get(key.0))
    })
}

fn is_placement_right(db: State, placement: Placement?) -> Bool {
  some(:in_group(group_id)) = placement else return true
  is_group_right(db, group_id)
}

fn is_group_right(db: State, group_id: Str) -> Bool {
  ids = db.questions_in(group_id)
  group = db.groups.get(group_id) else return ids.is_empty()
  if ids.size < 2 or ids.size > 20 { return false }
  reply = db.replies.get((ids[0], 1))
  ids.all(
    id => db.questions.get(id)?.meeting_id == group.meeting_id and db.replies.get((id, 1)) == reply
  )
}
