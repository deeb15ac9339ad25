// The tests behind rule_book.stet. Each says whether one change, from `before` to `after`, keeps
// one rule. They don't share the checks in access.stet, so that one slip can't get past both.
part of state

fn is_by(tx: Tx, role: Role) -> Bool { tx.role == role.rank() }

fn names_are_own(before: State, after: State, tx: Tx) -> Bool {
  is_by(tx, :inspector)
    or is_by(tx, :admin)
    or after.names.all_changes(before.names, (id, _, _) => id == tx.user_id)
}

// Otherwise this would be a way to change a closed register whose lines have no names.
fn holders_keep_their_names(before: State, after: State) -> Bool {
  after.names.all_changes(
    before.names,
    (id, old_name, _) => old_name is none or not before.is_on_any_register(id),
  )
}

fn renewals_are_spaced(before: State, after: State, tx: Tx) -> Bool {
  after.renewals.all_changes(before.renewals, (id, old_time, new_time) => {
    renewed_at = new_time else return not before.is_on_any_register(id)
    before.is_on_any_register(id)
      and renewed_at == tx.now
      and (old_time is none or (old_time is some(last) and last + 10m <= renewed_at))
  })
}

// ## Meetings

fn organizers_set_up(before: State, after: State, tx: Tx) -> Bool {
  may_organize = is_by(tx, :inspector) or is_by(tx, :admin)
  after.meetings.all_changes(before.meetings, (_, _, _) => may_organize)
}

fn past_starts_stay(before: State, after: State, tx: Tx) -> Bool {
  after.meetings.all_changes(before.meetings, (_, old_meeting, new_meeting) => {
    previous = old_meeting else return true
    tx.now < previous.starts_at or new_meeting?.starts_at == previous.starts_at
  })
}

fn meetings_stay(before: State, after: State) -> Bool {
  after.meetings.all_changes(before.meetings, (_, _, new_meeting) => new_meeting is not none)
}

fn register_is_kept_in_time(before: State, after: State, tx: Tx) -> Bool {
  after.holdings.all_changes(before.holdings, (key, _, _) => {
    is_by(tx, :inspector)
      and before.meetings.get(key.0) is some(meeting)
      and tx.now < meeting.starts_at
  })
}

fn register_is_kept_by_others(before: State, after: State, tx: Tx) -> Bool {
  after.holdings.all_changes(before.holdings, (key, _, _) => {
    not before.holdings.has((key.0, tx.user_id))
  })
}

// The harm that the rule above is there to stop, said without the register: whatever their role,
// nobody who backs a question changes anyone else's verdict on it, or the weight of their own.
spec fn backers_cannot_tip_a_tally(before: State, after: State, tx: Tx) -> Bool {
  every key: (Text, Int, Text) {
    if before.backings.row((key.0, tx.user_id)) is not none {
      identical(after.verdicts.row(key), before.verdicts.row(key))
        or (key.2 == tx.user_id
          and after.verdicts.row(key) is some(row)
          and before.backings.row((key.0, key.2)) is some(backing)
          and row.read(private_rows.read_as(key.2))?.shares
            == backing.read(private_rows.read_as(key.2))?.shares)
    }
  }
}

// A register that was already over the limit can still be brought down.
fn registers_stay_countable(before: State, after: State) -> Bool {
  after.holdings.all_changes(before.holdings, (key, _, _) => {
    total = after.register_weight(key.0).shares
    total <= most_shares_in_all or total <= before.register_weight(key.0).shares
  })
}

// ## Questions and backings

fn is_shareholder(db: State, tx: Tx, meeting_id: Str) -> Bool {
  tx.role != Role.secretary.rank()
    and tx.role != Role.inspector.rank()
    and tx.role != Role.admin.rank()
    and db.holdings.has((meeting_id, tx.user_id))
}

// A new wording counts as asking.
fn shareholders_ask_in_time(before: State, after: State, tx: Tx) -> Bool {
  after.questions.all_changes(before.questions, (_, _, new_question) => {
    question = new_question else return true
    question.asker_id == tx.user_id
      and is_shareholder(before, tx, question.meeting_id)
      and before.meetings.get(question.meeting_id) is some(meeting)
      and tx.now < meeting.questions_close_at
  })
}

// Someone who was already over the limit can still reword and withdraw.
fn askers_stay_within_limit(before: State, after: State) -> Bool {
  after.questions.all_changes(before.questions, (_, old_question, new_question) => {
    (none, some(question)) = (old_question, new_question) else return true
    asker = (question.meeting_id, question.asker_id)
    after.questions.count_by(it => it.asker, asker) <= most_questions_each
  })
}

fn backed_questions_stay(before: State, after: State, tx: Tx) -> Bool {
  after.questions.all_changes(before.questions, (id, old_question, _) => {
    question = old_question else return true
    question.asker_id == tx.user_id
      and before.backings.count_by(it => it.question, id) <= 1
      and not before.replies.has((id, 1))
  })
}

// The harm that the rule above is there to stop, said without counting: nobody but its asker ever
// finds that a question they backed has changed or gone.
spec fn backed_wordings_stay(before: State, after: State) -> Bool {
  every key: (Text, Text) {
    if before.backings.row(key) is not none
        and before.questions.row(key.0) is some(question)
        and question.asker_id != key.1 {
      identical(after.questions.row(key.0), some(question))
    }
  }
}

fn questions_stay_in_place(before: State, after: State) -> Bool {
  after.questions.all_changes(before.questions, (_, old_question, new_question) => {
    (some(previous), some(question)) = (old_question, new_question) else return true
    question.meeting_id == previous.meeting_id and question.asked_at == previous.asked_at
  })
}

fn wordings_get_their_time(before: State, after: State, tx: Tx) -> Bool {
  after.questions.all_changes(before.questions, (_, old_question, new_question) => {
    question = new_question else return true
    if old_question is some(previous)
        and previous.text == question.text
        and previous.background == question.background {
      return question.no_reply_before == previous.no_reply_before
    }

    meeting = before.meetings.get(question.meeting_id) else return false
    (question.no_reply_before else tx.now) == tx.now + meeting.backing_period.length
  })
}

// An edit of a backing can only change its weight, which `backings_match_register` covers, in
// invariants.stet.
fn shareholders_back(before: State, after: State, tx: Tx) -> Bool {
  after.backings.all_changes(before.backings, (key, old_backing, new_backing) => {
    (question_id, backer_id) = key
    if old_backing is not none and new_backing is not none { return true }
    if new_backing is none {
      return backer_id == tx.user_id or is_taken_off(before, after, question_id, backer_id)
    }

    backer_id == tx.user_id
      and after.questions.get(question_id) is some(question)
      and is_shareholder(before, tx, question.meeting_id)
  })
}

// Whether this change takes them off the register of the question's meeting. The rules on registers
// say who may do that.
fn is_taken_off(before: State, after: State, question_id: Str, holder_id: Str) -> Bool {
  before.questions.get(question_id) is some(question)
    and before.holdings.has((question.meeting_id, holder_id))
    and not after.holdings.has((question.meeting_id, holder_id))
}

// The harm that a removal could do, said without the register's rules: nobody who can still take
// part loses a backing by another's hand, and nobody loses their say on a reply.
spec fn backers_keep_their_say(before: State, after: State, tx: Tx) -> Bool {
  every key: (Text, Text) {
    if before.backings.row(key) is not none and after.backings.row(key) is none {
      before.replies.row((key.0, 1)) is none
        and (key.1 == tx.user_id
          or (before.questions.row(key.0) is some(question)
            and after.holdings.row((question.meeting_id, key.1)) is none))
    }
  }
}

fn backings_keep_their_question(before: State, after: State) -> Bool {
  after.questions.all_changes(before.questions, (id, _, new_question) => {
    new_question is not none or after.backings.count_by(it => it.question, id) == 0
  })
}

// ## Replies and verdicts

fn backers_stay_after_reply(before: State, after: State) -> Bool {
  after.backings.all_changes(before.backings, (key, old_backing, new_backing) => {
    (old_backing is none) == (new_backing is none) or not after.replies.has((key.0, 1))
  })
}

fn secretary_replies_once(before: State, after: State, tx: Tx) -> Bool {
  after.replies.all_changes(before.replies, (_, old_reply, new_reply) => {
    is_by(tx, :secretary) and old_reply is none and new_reply?.author_id == tx.user_id
  })
}

fn replies_are_signed(before: State, after: State) -> Bool {
  after.replies.all_changes(before.replies, (_, _, new_reply) => {
    reply = new_reply else return true
    reply.author_name == before.names.get(reply.author_id)
  })
}

fn unsigned_replies_keep_their_names(before: State, after: State) -> Bool {
  after.names.all_changes(before.names, (id, _, _) => shows_same_name(before, after, id))
    and after.former_names.all_changes(before.former_names, (id, _, _) => {
      shows_same_name(before, after, id)
    })
}

fn shows_same_name(before: State, after: State, author_id: Str) -> Bool {
  shown = before.name_on_unsigned(author_id)
  shown is none
    or not before.has_unsigned_replies(author_id)
    or after.name_on_unsigned(author_id) == shown
}

// No change to any table alters a published reply, or the name that it's shown under.
spec fn replies_read_the_same(before: State, after: State) -> Bool {
  every key: (Text, Int) {
    if before.replies.row(key) is some(reply) {
      identical(after.replies.row(key), some(reply))
        and (before.name_on(reply) is none or after.name_on(reply) == before.name_on(reply))
    }
  }
}

fn replies_come_in_turn(before: State, after: State, tx: Tx) -> Bool {
  after.replies.all_changes(before.replies, (key, _, _) => {
    (question_id, number) = key
    (number == 1 and before.questions.has(question_id))
      or (number == 2 and before.outcome(question_id, 1, tx.now) == some(:failed))
  })
}

fn first_replies_wait(before: State, after: State, tx: Tx) -> Bool {
  after.replies.all_changes(before.replies, (key, _, _) => {
    if key.1 != 1 { return true }
    opens_at = before.questions.get(key.0)?.no_reply_before else return true
    opens_at <= tx.now
  })
}

// The harm that the time to back is there to stop, said without the meeting: until the time that
// shareholders were given, nothing closes a question's backing, and only its asker can move that
// time.
spec fn backing_is_not_cut_short(before: State, after: State, tx: Tx) -> Bool {
  every id: Text {
    if before.questions.row(id) is some(question)
        and question.no_reply_before is some(promised)
        and tx.now < promised
        and before.replies.row((id, 1)) is none {
      (every number: Int { after.replies.row((id, number)) is none })
        and (tx.user_id == question.asker_id
          or after.questions.row(id)?.no_reply_before == promised)
    }
  }
}

fn replies_get_their_time(before: State, after: State, tx: Tx) -> Bool {
  after.replies.all_changes(before.replies, (key, _, new_reply) => {
    reply = new_reply else return true
    before.questions.get(key.0) is some(question)
      and before.meetings.get(question.meeting_id) is some(meeting)
      and reply.written_at == tx.now
      and reply.judging_ends_at == tx.now + meeting.judging_period.length
  })
}

// This doesn't look at the meeting, so it would notice a period that left no time at all.
fn replies_start_afresh(before: State, after: State, tx: Tx) -> Bool {
  after.replies.all_changes(before.replies, (key, _, _) => {
    after.tally(key.0, key.1).judges() == 0
      and after.outcome(key.0, key.1, tx.now) == some(:being_judged)
  })
}

// Backers don't change after the first reply, so whoever backs the question now did so before that.
fn backers_judge(before: State, after: State, tx: Tx) -> Bool {
  after.verdicts.all_changes(before.verdicts, (key, old_verdict, new_verdict) => {
    (question_id, number, judge_id) = key
    if new_verdict is none { return false }

    // An inspector's correction can change a verdict's weight, but not what it says.
    if finding_in(old_verdict) is some(finding) and finding_in(new_verdict) == finding {
      return true
    }

    judge_id == tx.user_id
      and before.backings.has((question_id, judge_id))
      and before.questions.get(question_id) is some(question)
      and is_shareholder(before, tx, question.meeting_id)
      and before.replies.get((question_id, number)) is some(reply)
      and reply.author_id != judge_id
  })
}

fn finding_in(row: Private<Verdict>?) -> Finding? {
  stored = try row
  stored.read(private_rows.read_as(stored.owner))?.finding
}

fn verdicts_come_in_time(before: State, after: State, tx: Tx) -> Bool {
  after.verdicts.all_changes(before.verdicts, (key, _, _) => {
    before.outcome(key.0, key.1, tx.now) == some(:being_judged)
  })
}

// ## Groups

fn is_asker(db: State, tx: Tx, question_id: Str) -> Bool {
  db.questions.get(question_id)?.asker_id == tx.user_id
}

// An asker who leaves a group also frees its last other question, and so ends it.
fn secretary_keeps_groups(before: State, after: State, tx: Tx) -> Bool {
  if is_by(tx, :secretary) { return true }
  after.groups.all_changes(before.groups, (_, _, new_group) => new_group is none)
    and after.placements.all_changes(before.placements, (id, _, new_placement) => {
      if new_placement is some(:in_group(_)) { return false }
      if is_asker(before, tx, id) { return true }
      group_id = before.group_of(id) else return false
      before.questions_in(group_id).all(other => other == id or is_asker(before, tx, other))
    })
}

fn groups_stay_after_reply(before: State, after: State) -> Bool {
  after.placements.all_changes(before.placements, (id, _, _) => not after.replies.has((id, 1)))
    and after.groups.all_changes(before.groups, (id, _, _) => not after.group_has_reply(id))
}

fn changed_questions_leave_groups(before: State, after: State) -> Bool {
  after.questions.all_changes(before.questions, (id, old_question, _) => {
    old_question is none or after.group_of(id) is none
  })
}

// Only its asker can bar a question, and only withdrawing it ends that.
fn taken_out_stays_out(before: State, after: State, tx: Tx) -> Bool {
  after.placements.all_changes(before.placements, (id, old_placement, new_placement) => {
    if old_placement is some(:taken_out) { return not after.questions.has(id) }
    new_placement is not some(:taken_out) or is_asker(before, tx, id)
  })
}

// ## Weights
// A weight and the register can come apart by a change to either, so these look at both.

fn verdicts_match_register(before: State, after: State) -> Bool {
  after.verdicts.all_changes(before.verdicts, (key, _, _) => is_verdict_right(after, key))
}

// Someone who has only now been entered had no verdicts.
fn verdicts_follow_register(before: State, after: State, tx: Tx) -> Bool {
  after.holdings.all_changes(before.holdings, (key, old_holding, _) => {
    old_holding is none or before.backed_by(key.0, key.1).all(id => {
      is_final_or_right(before, after, tx, (id, 1, key.1))
        and is_final_or_right(before, after, tx, (id, 2, key.1))
    })
  })
}

fn is_final_or_right(before: State, after: State, tx: Tx, key: (Text, Int, Text)) -> Bool {
  before.outcome(key.0, key.1, tx.now) != some(:being_judged) or is_verdict_right(after, key)
}

fn is_verdict_right(db: State, key: (Text, Int, Text)) -> Bool {
  claim result == (db.verdicts.row(key) is none or db.verdict_is_verified(key.0, key.1, key.2))

  (question_id, _, judge_id) = key
  row = db.verdicts.get(key) else return true
  row.read(private_rows.read_as(judge_id)) is some(verdict)
    and verified_shares(db, question_id, judge_id) == verdict.shares
}
