// What follows from the saved rows. No total or status is saved, so none can be out of date.
part of state

// An index stops counting at this. A proof can follow its counts, but the store doesn't say how its
// sums relate to the rows, so state.tests compares the totals of shares with a plain list.
const most_people = 1 << 50

pub fn State.is_on_any_register(self, user_id: Str) -> Bool {
  claim result == any key: (Text, Text) { key.1 == user_id and @holdings.row(key) is not none }

  @holdings.count_by(it => it.holder, user_id) > 0
}

pub fn State.register_weight(self, meeting_id: Str) -> Weight {
  claim result.people
    == min(@holdings.contents().filter((key, _) => key.0 == meeting_id).size(), most_people)

  Weight {
    people: @holdings.count_by(it => it.meeting, meeting_id),
    shares: @holdings.sum_by(it => it.meeting, meeting_id),
  }
}

pub fn State.backing_weight(self, question_id: Str) -> Weight {
  claim result.people
    == min(@backings.contents().filter((key, _) => key.0 == question_id).size(), most_people)

  Weight {
    people: @backings.count_by(it => it.question, question_id),
    shares: @backings.sum_by(it => it.question, question_id),
  }
}

// The ids of the questions that a shareholder backs at one meeting.
pub fn State.backed_by(self, meeting_id: Str, holder_id: Str) -> List<Text> {
  claim every id: Text {
    result.has(id)
      == (@questions.row(id)?.meeting_id == meeting_id
        and @backings.row((id, holder_id)) is not none)
  }

  asked = @questions.all_with_key(it => it.meeting, meeting_id).keys()
  asked.filter(id => @backings.has((id, holder_id)))
}

fn State.side_weight(self, question_id: Str, number: Int, is_answered: Bool) -> Weight {
  Weight {
    people: @verdicts.count_by(it => it.side, (question_id, number, is_answered)),
    shares: @verdicts.sum_by(it => it.side, (question_id, number, is_answered)),
  }
}

pub fn State.tally(self, question_id: Str, number: Int) -> Tally {
  // Each verdict on this reply counts once, on its own side, and no other verdict counts.
  spec yes = @verdicts.rows_with(it => it.side, (question_id, number, true))
  spec no = @verdicts.rows_with(it => it.side, (question_id, number, false))
  claim result.yes.people == min(yes.size(), most_people)
    and result.no.people == min(no.size(), most_people)
  claim every key: (Text, Int, Text) {
    yes.has(key)
      == (key.0 == question_id
        and key.1 == number
        and @verdicts.row(key) is some(row)
        and says_yes(row))
  }

  claim every key: (Text, Int, Text) {
    no.has(key)
      == (key.0 == question_id
        and key.1 == number
        and @verdicts.row(key) is some(row)
        and not says_yes(row))
  }

  Tally {
    yes: @side_weight(question_id, number, is_answered: true),
    no: @side_weight(question_id, number, is_answered: false),
  }
}

spec fn says_yes(row: Private<Verdict>) -> Bool {
  row.read(private_rows.read_as(row.owner)) is some(verdict) and verdict.finding is :answered
}

// Returns none if that reply hasn't been written.
pub fn State.outcome(self, question_id: Str, number: Int, now: Moment) -> Outcome? {
  // The rules and the mutations both call this, so only its own claim would notice a mistake.
  spec counted = @tally(question_id, number)
  claim match @replies.row((question_id, number)) {
    none => result is none
    some(_) if number == 1 and @replies.row((question_id, 2)) is not none => result == some(:failed)
    some(written) =>
      result == counted.outcome(@backing_weight(question_id).people, written.judging_ends_at, now)
  }

  reply = try @replies.get((question_id, number))

  // A first reply that has been replaced stays failed, even if the clock is set back.
  if number == 1 and @replies.has((question_id, 2)) { return :failed }
  backers = @backing_weight(question_id).people
  @tally(question_id, number).outcome(backers, reply.judging_ends_at, now)
}

pub fn State.status(self, question_id: Str, now: Moment) -> Status {
  // It's answered just when judging of its latest reply is over, and more than half of those who
  // judged that reply said so, both by headcount and by shares.
  spec number = if @replies.row((question_id, 2)) is none { 1 } else { 2 }
  spec yes = @tally(question_id, number).yes
  spec no = @tally(question_id, number).no
  claim (result is :answered)
    == (@replies.row((question_id, number)) is some(reply)
      and (now >= reply.judging_ends_at
        or yes.people + no.people >= @backing_weight(question_id).people)
      and 2 * yes.people > yes.people + no.people
      and 2 * yes.shares > yes.shares + no.shares)

  claim (result is :waiting) == @owes_reply(question_id, 1, now)
  claim (result is :returned) == @owes_reply(question_id, 2, now)

  judging.status(@outcome(question_id, 1, now), @outcome(question_id, 2, now))
}

// The spec's account of when the company owes a question its reply of this number. It doesn't use
// `status`, which it's there to check.
pub spec fn State.owes_reply(self, question_id: Str, number: Int, now: Moment) -> Bool {
  opaque

  @replies.row((question_id, 2)) is none and match @replies.row((question_id, 1)) {
    none => number == 1
    some(first) => number == 2 and @was_dodged(question_id, first, now)
  }
}

// Judging of the first reply is over, and it failed by people, by shares or by both.
spec fn State.was_dodged(self, question_id: Str, first: Reply, now: Moment) -> Bool {
  Tally { yes, no } = @tally(question_id, 1)
  (now >= first.judging_ends_at or yes.people + no.people >= @backing_weight(question_id).people)
    and (2 * yes.people <= yes.people + no.people or 2 * yes.shares <= yes.shares + no.shares)
}

// When a question's first reply may come, or none if it isn't waiting for that time.
pub fn State.waits_until(self, question_id: Str, now: Moment) -> Moment? {
  spec opens_at = @questions.row(question_id)?.no_reply_before
  claim result
    == if @replies.row((question_id, 1)) is none and opens_at is some(time) and now < time {
      opens_at
    } else {
      none
    }

  time = try @questions.get(question_id)?.no_reply_before
  if time <= now or @has_reply(question_id) { none } else { time }
}

pub fn State.has_reply(self, question_id: Str) -> Bool { @replies.has((question_id, 1)) }

// The number of a question's latest reply, or of its first if that's still to come.
pub fn State.latest_reply(self, question_id: Str) -> Int {
  if @replies.has((question_id, 2)) { 2 } else { 1 }
}

// The name that a reply is shown under.
pub fn State.name_on(self, reply: Reply) -> Name? {
  claim if reply.author_name is not none { result == reply.author_name }

  if reply.author_name is some(name) { return name }
  @name_on_unsigned(reply.author_id)
}

pub fn State.name_on_unsigned(self, author_id: Str) -> Name? {
  if @former_names.get(author_id) is some(name) { return name }
  @names.get(author_id)
}

pub fn State.has_unsigned_replies(self, author_id: Str) -> Bool {
  claim result == any key: (Text, Int) {
    @replies.row(key) is some(reply) and reply.author_name is none and reply.author_id == author_id
  }

  @replies.count_by(it => it.unsigned, author_id) > 0
}

// ## Groups

pub spec fn State.is_in_group(self, question_id: Str, group_id: Str) -> Bool {
  @placements.row(question_id) is some(:in_group(id)) and id == group_id
}

pub fn State.group_of(self, question_id: Str) -> Text? {
  if @placements.get(question_id) is some(:in_group(group_id)) { group_id } else { none }
}

// The ids of a group's questions, oldest first.
pub fn State.questions_in(self, group_id: Str) -> List<Text> {
  claim every id: Text { result.has(id) == @is_in_group(id, group_id) }

  @placements.all_with_key(it => it.group, group_id).keys()
}

pub fn State.group_has_reply(self, group_id: Str) -> Bool {
  claim result == any id: Text {
    @is_in_group(id, group_id) and @replies.row((id, 1)) is not none
  }

  @questions_in(group_id).any(id => @has_reply(id))
}

// When a group's reply may first come, or none if it isn't waiting for that time.
pub fn State.group_waits_until(self, group_id: Str, now: Moment) -> Moment? {
  // It's the latest time that any of its questions is waiting for.
  claim every id: Text {
    if @is_in_group(id, group_id) and @waits_until(id, now) is some(time) {
      result is some(latest) and time <= latest
    }
  }

  claim if result is not none {
    any id: Text {
      @is_in_group(id, group_id) and @waits_until(id, now) == result
    }
  }

  @questions_in(group_id).filter_map(id => @waits_until(id, now)).max()
}
