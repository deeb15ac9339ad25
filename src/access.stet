// Who may see and do what. Queries and mutations get their rows from these functions, and don't
// test the user themselves. Whom each role may invite is in invitations.stet.
import calls
import server/backend { User }
import server/private_rows { Private }
import ../share/weight { Weight }
import ./roles
import ./roles { Role }
import ./state {
  Finding, Group, Holding, Meeting, most_questions_each, Name, Question, Shares, State, Verdict,
}

pub table Duty  | refusal: Str {
  organize      | "Only an inspector or an admin can set up a meeting."
  keep_register | "Only an inspector can see or change the register."
  reply         | "Only the company secretary can reply."
  group         | "Only the company secretary can make or change a group."
}

table has_duty(role: Role, duty: Duty) -> Bool {
  :inspector or :admin | :organize        => true
  :inspector           | :keep_register   => true
  :secretary           | :reply or :group => true
  _                    | _                => false
}

pub fn role_of(user: User) -> Role { roles.with_rank(user.role) }

pub fn may(user: User, duty: Duty) -> Bool { has_duty(role_of(user), duty) }

pub fn permit(user: User, duty: Duty) {
  if not may(user, duty) { fail calls.forbidden(duty.refusal) }
}

// ## Meetings

fn may_see(db: State, user: User, meeting_id: Str) -> Bool {
  // Several claims go by this function, so only its own would notice a mistake in it.
  claim result
    == (user.role == Role.secretary.rank()
      or user.role == Role.inspector.rank()
      or user.role == Role.admin.rank()
      or db.holdings.row((meeting_id, user.id)) is not none)

  role_of(user) != :shareholder or db.holdings.has((meeting_id, user.id))
}

// The meetings that the user may see, with their ids.
pub fn meetings(db: State, user: User) -> List<(Text, Meeting)> {
  db.meetings.all().to_list().filter(((id, _)) => may_see(db, user, id))
}

pub fn meeting(db: State, user: User, id: Str) -> Meeting {
  if db.meetings.get(id) is some(found) and may_see(db, user, id) { return found }
  fail calls.not_found("There's no such meeting, or you aren't on its register.")
}

// ## The register

// The shares with which the user takes part in a meeting. Those who run it take no part, even if
// they were on its register before they got their role.
pub fn own_shares(db: State, user: User, meeting_id: Str) -> Shares? {
  claim (result is not none)
    == (role_of(user) is :shareholder and db.holdings.row((meeting_id, user.id))?.owner == user.id)

  if role_of(user) is not :shareholder { return none }
  stored = try db.holdings.get((meeting_id, user.id))
  stored.read(private_rows.read_as(user.id))?.shares
}

pub fn inspect_holding(db: State, user: User, meeting_id: Str, holder_id: Str) -> Holding? {
  claim if succeeds { role_of(user) is :inspector }

  permit(user, :keep_register)
  stored = try db.holdings.get((meeting_id, holder_id))
  copy try stored.read(private_rows.read_as(holder_id))
}

pub fn holding(db: State, user: User, meeting_id: Str, holder_id: Str) -> Holding {
  inspect_holding(db, user, meeting_id, holder_id)
    else fail calls.not_found("They're no longer on the register.")
}

// The name under which a question's asker is on its meeting's register. It's shown with the
// question, so this gives out that field and no other.
pub fn asker_name(db: State, asked: Question) -> Name? {
  claim result
    == if db.holdings.row((asked.meeting_id, asked.asker_id)) is some(row) {
      row.read(private_rows.read_as(asked.asker_id))?.name
    } else {
      none
    }

  stored = try db.holdings.get((asked.meeting_id, asked.asker_id))
  stored.read(private_rows.read_as(asked.asker_id))?.name
}

// An inspector may have been a shareholder, whose backings and verdicts still count.
pub fn is_on_register(db: State, user: User, meeting_id: Str) -> Bool {
  db.holdings.has((meeting_id, user.id))
}

pub fn check_may_change_register(db: State, user: User, now: Moment, meeting_id: Str) {
  // The rules would all hold if every change were refused, so this claims when one is let in.
  claim succeeds
    == (user.role == Role.inspector.rank()
      and db.holdings.row((meeting_id, user.id)) is none
      and db.meetings.row(meeting_id) is some(found)
      and now < found.starts_at)

  permit(user, :keep_register)
  if meeting(db, user, meeting_id).starts_at <= now {
    fail calls.forbidden("The meeting has started, so its register is closed.")
  }

  if is_on_register(db, user, meeting_id) {
    fail calls.forbidden("You're on this register, so another inspector must change it.")
  }
}

// ## Questions

// A meeting's questions, with their ids, oldest first.
pub fn questions(db: State, user: User, meeting_id: Str) -> List<(Text, Question)> {
  claim succeeds == (db.meetings.row(meeting_id) is not none and may_see(db, user, meeting_id))
  claim if succeeds {
    every (id, _) in result { db.questions.row(id)?.meeting_id == meeting_id }
  }

  claim if succeeds {
    every id: Text {
      if db.questions.row(id)?.meeting_id == meeting_id { result.map(row => row.0).has(id) }
    }
  }

  _ = meeting(db, user, meeting_id)
  db.questions.all_with_key(it => it.meeting, meeting_id).to_list()
}

pub fn question(db: State, user: User, id: Str) -> Question {
  if db.questions.get(id) is some(found) and may_see(db, user, found.meeting_id) { return found }
  fail calls.not_found("That question isn't on the board. It may have been withdrawn.")
}

fn shares_to_take_part(db: State, user: User, meeting_id: Str) -> Shares {
  own_shares(db, user, meeting_id)
    else fail calls.forbidden("Only shareholders on the register can ask, back or judge.")
}

pub fn shares_to_ask_with(db: State, user: User, now: Moment, meeting_id: Str) -> Shares {
  claim succeeds
    == (own_shares(db, user, meeting_id) is not none
      and db.meetings.row(meeting_id) is some(found)
      and now < found.questions_close_at)

  closes_at = meeting(db, user, meeting_id).questions_close_at
  shares = shares_to_take_part(db, user, meeting_id)
  if closes_at <= now {
    fail calls.forbidden("Questions for this meeting have closed.")
  }

  shares
}

pub fn check_has_room_to_ask(db: State, user: User, meeting_id: Str) {
  claim succeeds
    == (db.questions.rows_with(it => it.asker, (meeting_id, user.id)).size() < most_questions_each)

  if db.questions.count_by(it => it.asker, (meeting_id, user.id)) >= most_questions_each {
    fail calls.forbidden(
      "You can have up to {most_questions_each} questions at one meeting. To ask another, withdraw one."
    )
  }
}

pub fn shares_to_back_with(db: State, user: User, id: Str, asked: Question) -> Shares {
  claim succeeds
    == (own_shares(db, user, asked.meeting_id) is not none
      and db.replies.row((id, 1)) is none
      and asked.asker_id != user.id)

  shares = shares_to_take_part(db, user, asked.meeting_id)
  if db.has_reply(id) {
    fail calls.forbidden(
      "The company has replied, so this question's backers can no longer change."
    )
  }

  if asked.asker_id == user.id { fail calls.forbidden("You always back your own question.") }
  shares
}

pub fn may_back(db: State, user: User, id: Str, asked: Question) -> Bool {
  _ = shares_to_back_with(db, user, id, asked) catch _ { return false }
  true
}

// Returns why the user may not reword or withdraw a question, or none if they may.
pub fn change_refusal(db: State, user: User, id: Str, asked: Question) -> Str? {
  if asked.asker_id != user.id { return "That isn't your question." }
  if db.has_reply(id) {
    return "The company has replied, so this question has to stay as it is."
  }

  if db.backing_weight(id).people > 1 {
    return "Others have backed this question, so it has to stay as it is."
  }

  none
}

pub fn question_to_change(db: State, user: User, id: Str) -> Question {
  found = question(db, user, id)
  if change_refusal(db, user, id, found) is some(reason) { fail calls.forbidden(reason) }
  found
}

// ## Groups

const group_is_fixed = "The company has replied, so this group has to stay as it is."

pub fn group(db: State, user: User, id: Str) -> Group {
  if db.groups.get(id) is some(found) and may_see(db, user, found.meeting_id) { return found }
  fail calls.not_found("There's no such group. It may have been dissolved.")
}

// A meeting's groups, with their ids.
pub fn groups(db: State, user: User, meeting_id: Str) -> List<(Text, Group)> {
  _ = meeting(db, user, meeting_id)
  db.groups.all_with_key(it => it.meeting, meeting_id).to_list()
}

// Everyone who backs any of a group's questions, counted once. No index can add that up, so this
// reads each backing, and gives out only the totals.
pub fn group_backing(db: State, user: User, id: Str) -> Weight {
  claim succeeds == (db.groups.row(id) is some(found) and may_see(db, user, found.meeting_id))

  _ = group(db, user, id)
  var held = Map<Text, Int>()
  for question_id in db.questions_in(id) {
    for stored in db.backings.all().under(question_id).values() {
      backing = stored.read(private_rows.read_as(stored.owner)) else panic("its owner can read it")
      held[stored.owner] = backing.shares
    }
  }

  Weight { people: held.size, shares: held.values().sum() }
}

pub fn group_to_change(db: State, user: User, id: Str) -> Group {
  permit(user, :group)
  found = group(db, user, id)
  if db.group_has_reply(id) { fail calls.forbidden(group_is_fixed) }

  found
}

// Returns why a question can't join a group, or none if it can.
pub fn grouping_refusal(db: State, id: Str) -> Str? {
  if db.has_reply(id) { return "A question that has a reply can't be grouped." }
  match try db.placements.get(id) {
    :in_group(_) => "That question is already in a group."
    :taken_out => "Its asker took that question out of a group, so it can't be grouped again."
  }
}

pub fn check_may_be_grouped(db: State, user: User, meeting_id: Str, ids: [Text]) {
  claim succeeds == every id in ids {
    db.questions.row(id)?.meeting_id == meeting_id
      and may_see(db, user, meeting_id)
      and db.replies.row((id, 1)) is none
      and db.placements.row(id) is none
  }

  for id in ids {
    if question(db, user, id).meeting_id != meeting_id {
      fail calls.forbidden("That question is for another meeting.")
    }

    if grouping_refusal(db, id) is some(reason) { fail calls.forbidden(reason) }
  }
}

// Returns whether it's the user's own question.
pub fn check_may_take_out(db: State, user: User, group_id: Str, id: Str) -> Bool {
  is_asker = question(db, user, id).asker_id == user.id
  if not is_asker and not may(user, :group) {
    fail calls.forbidden("Only its asker or the company secretary can take a question out.")
  }

  if db.group_of(id) != group_id { fail calls.forbidden("That question has left this group.") }
  if db.has_reply(id) { fail calls.forbidden(group_is_fixed) }
  is_asker
}

pub fn may_take_out(db: State, user: User, id: Str) -> Bool {
  group_id = db.group_of(id) else return false
  _ = check_may_take_out(db, user, group_id, id) catch _ { return false }
  true
}

// ## Replies and verdicts

pub fn question_to_reply_to(db: State, user: User, now: Moment, id: Str, number: Int) -> Question {
  // The rules would all hold if every reply were refused, so this claims when one is accepted.
  claim succeeds
    == (user.role == Role.secretary.rank()
      and db.questions.row(id) is not none
      and db.owes_reply(id, number, now)
      and (number == 2 or (db.waits_until(id, now) is none and db.group_of(id) is none)))

  permit(user, :reply)
  found = question(db, user, id)
  if db.replies.has((id, number)) { fail calls.forbidden("This reply has already been written.") }
  if db.status(id, now).reply_due() != number {
    fail calls.forbidden(
      "A question gets one more reply only if its first has been judged and has failed."
    )
  }

  if number == 1 and db.group_of(id) is not none {
    fail calls.forbidden("This question is in a group, so its first reply has to be the group's.")
  }

  if db.waits_until(id, now) is not none {
    fail calls.forbidden(
      "Shareholders still have time to back this question, so it can't have a reply yet."
    )
  }

  found
}

pub fn group_to_reply_to(db: State, user: User, now: Moment, id: Str) -> Group {
  // The rules would all hold if every reply were refused, so this claims when one is let in.
  claim succeeds
    == (user.role == Role.secretary.rank()
      and db.groups.row(id) is not none
      and every question_id: Text {
        if db.is_in_group(question_id, id) {
          db.replies.row((question_id, 1)) is none and db.waits_until(question_id, now) is none
        }
      })

  permit(user, :reply)
  found = group(db, user, id)
  if db.group_has_reply(id) { fail calls.forbidden("This reply has already been written.") }
  if db.group_waits_until(id, now) is not none {
    fail calls.forbidden(
      "Shareholders still have time to back a question in this group, so it can't have a reply yet."
    )
  }

  found
}

pub fn shares_to_judge_with(db: State, user: User, now: Moment, id: Str, number: Int) -> Shares {
  // The rules would all hold if every verdict were refused, so this claims when one is accepted.
  claim succeeds
    == (db.questions.row(id) is some(asked)
      and own_shares(db, user, asked.meeting_id) is not none
      and db.backings.row((id, user.id)) is not none
      and db.replies.row((id, number)) is some(written)
      and written.author_id != user.id
      and db.outcome(id, number, now) == some(:being_judged))

  shares = shares_to_take_part(db, user, question(db, user, id).meeting_id)
  reply = db.replies.get((id, number)) else fail calls.not_found("There's no reply to judge yet.")
  if not db.backings.has((id, user.id)) {
    fail calls.forbidden(
      "Only those who backed this question before the company replied can judge."
    )
  }

  if reply.author_id == user.id { fail calls.forbidden("You can't judge your own reply.") }
  if db.outcome(id, number, now) != some(:being_judged) {
    fail calls.forbidden("Judging of this reply is over.")
  }

  shares
}

pub fn may_judge(db: State, user: User, now: Moment, id: Str, number: Int) -> Bool {
  _ = shares_to_judge_with(db, user, now, id, number) catch _ { return false }
  true
}

pub fn own_finding(db: State, user: User, id: Str, number: Int) -> Finding? {
  claim if result is not none { db.verdicts.row((id, number, user.id))?.owner == user.id }

  stored = try db.verdicts.get((id, number, user.id))
  stored.read(private_rows.read_as(user.id))?.finding
}

// What backers said was missing from a reply. The notes are sorted by their text, since the order
// of the rows would give away who wrote each.
pub fn missing_notes(db: State, user: User, id: Str, number: Int) -> List<Text> {
  claim succeeds == (db.questions.row(id) is some(asked) and may_see(db, user, asked.meeting_id))

  _ = question(db, user, id)
  var notes = List<Text>()
  for stored in db.verdicts.all_with_key(it => it.side, (id, number, false)).values() {
    verdict = stored.read(private_rows.read_as(stored.owner)) else panic("its owner can read it")
    if verdict.finding is :missing(note) { notes.push(note) }
  }

  notes.sorted()
}

// This changes a verdict's weight without showing the inspector what it says.
pub fn reweigh_verdict(user: User, edit row: Private<Verdict>, shares: Shares) {
  claim if succeeds { role_of(user) is :inspector }

  permit(user, :keep_register)
  verdict = row.read(private_rows.read_as(row.owner)) else panic("its owner can read it")
  row = Private(row.owner, Verdict { ..verdict, shares })
}
