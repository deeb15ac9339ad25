// A meeting's questions, as each person is shown them.
import calls
import server/backend { Now, User }
import ../share/judging { Outcome, Status, Tally }
import ../share/weight { Weight }
import ./access
import ./account
import ./questions { Subject }
import ./roles { Role }
import ./state { Finding, Question, State }

// What the user has to do with a question.
pub type Stake = asker | backer | onlooker

// How the judging of one reply stands.
pub data Standing { number: Int, tally: Tally, outcome: Outcome, ends_at: Moment }

// The group that a question is in, or had its first reply in.
pub data Label { id: Text, heading: Text }

pub data Card {
  subject: Subject,
  asker: Text,
  asked_at: Moment,
  waits_until: Moment?,  // It's none once a reply may come.
  backing: Weight,
  status: Status,
  latest: Standing?,
  group: Label?,
  stake: Stake,
  may_back: Bool,
  may_change: Bool,
  may_take_out: Bool,
  can_join_group: Bool,
  awaits_my_verdict: Bool,
}

pub data ShownReply {
  standing: Standing,
  text: Text,
  author: Text,
  written_at: Moment,
  missing: List<Text>,
  my_finding: Finding?,
  may_judge: Bool,
}

// A question with its replies, oldest first.
pub data Thread { card: Card, replies: List<ShownReply>, may_reply: Bool }

// `asked_at` is its newest question's.
pub data WaitingGroup {
  key id: Text,
  heading: state.Heading,
  backing: Weight,
  asked_at: Moment,
  waits_until: Moment?,
}

// The groups that have no reply yet, by id.
pub type Groups = Map<Text, WaitingGroup>

// In each of these, the oldest question comes first.
pub data Board { cards: List<Card>, groups: Groups }

// `group_ids` has those with a reply too, so a group that isn't there has dissolved.
pub data Desk { threads: List<Thread>, groups: Groups, group_ids: List<Text> }

pub data Link { key id: Text, text: Text }

// The other questions in a question's group, and when that group's reply may first come.
pub data Companions { others: List<Link> = [], waits_until: Moment? = none }

// A group that has its reply, which is the first in each thread.
pub data RepliedGroup { heading: Text, threads: List<Thread> }

pub fn card(db: State, user: User, now: Moment, id: Str, question: Question) -> Card {
  // Every screen and the spreadsheet go by this, so what's proved of a result has to reach it.
  spec latest = if db.replies.row((id, 2)) is none { 1 } else { 2 }
  claim result.status == db.status(id, now) and result.backing == db.backing_weight(id)
  claim result.waits_until == db.waits_until(id, now)
  claim result.latest?.outcome == db.outcome(id, latest, now)
  claim if result.latest is some(shown) { shown.tally == db.tally(id, latest) }

  number = db.latest_reply(id)
  Card {
    subject: Subject(id, question),
    asker: access.asker_name(db, question) else account.name_of(db, question.asker_id),
    asked_at: question.asked_at,
    waits_until: db.waits_until(id, now),
    backing: db.backing_weight(id),
    status: db.status(id, now),
    latest: standing(db, now, id, number),
    group: label(db, id),
    stake: stake_in(db, user, id, question),
    may_back: access.may_back(db, user, id, question),
    may_change: access.change_refusal(db, user, id, question) is none,
    may_take_out: access.may_take_out(db, user, id),
    can_join_group: access.grouping_refusal(db, id) is none,
    awaits_my_verdict: access.may_judge(db, user, now, id, number)
      and access.own_finding(db, user, id, number) is none,
  }
}

fn standing(db: State, now: Moment, id: Str, number: Int) -> Standing? {
  Standing {
    number,
    tally: db.tally(id, number),
    outcome: try db.outcome(id, number, now),
    ends_at: (try db.replies.get((id, number))).judging_ends_at,
  }
}

fn label(db: State, question_id: Str) -> Label? {
  id = try db.group_of(question_id)
  Label { id, heading: (try db.groups.get(id)).heading }
}

fn stake_in(db: State, user: User, id: Str, question: Question) -> Stake {
  if question.asker_id == user.id { return :asker }
  if db.backings.has((id, user.id)) { :backer } else { :onlooker }
}

fn shown_reply(db: State, user: User, now: Moment, id: Str, number: Int) -> ShownReply? {
  // What's proved of a reply and the name on it has to reach the page.
  claim if succeeds {
    if result is some(shown) {
      db.replies.row((id, number)) is some(saved)
        and shown.text == saved.text
        and shown.author == (db.name_on(saved) else "")
    }
  }

  reply = try db.replies.get((id, number))
  ShownReply {
    standing: try standing(db, now, id, number),
    text: reply.text,
    author: db.name_on(reply) else "",
    written_at: reply.written_at,
    missing: access.missing_notes(db, user, id, number),
    my_finding: access.own_finding(db, user, id, number),
    may_judge: access.may_judge(db, user, now, id, number),
  }
}

pub fn thread_of(db: State, user: User, now: Moment, id: Str, question: Question) -> Thread {
  claim if user.role == Role.secretary.rank() and db.questions.row(id) is not none { succeeds }
  claim if succeeds {
    result.card.subject.id == id and (result.card.status is :returned) == db.owes_reply(id, 2, now)
  }

  Thread {
    card: card(db, user, now, id, question),
    replies: [1, 2].filter_map(number => shown_reply(db, user, now, id, number)),
    may_reply: access.may(user, :reply)
      and is_owed(db, id, now)
      and (db.has_reply(id) or db.group_of(id) is none),
  }
}

fn waiting_groups(db: State, user: User, now: Moment, meeting_id: Str) -> Groups {
  var groups = Map<Text, WaitingGroup>()
  for (id, group) in access.groups(db, user, meeting_id) {
    if db.group_has_reply(id) { continue }
    times = db.questions_in(id).filter_map(question_id => db.questions.get(question_id)?.asked_at)
    groups[id] = WaitingGroup {
      id,
      heading: group.heading,
      backing: access.group_backing(db, user, id),
      asked_at: times.max() else panic("a group has questions"),
      waits_until: db.group_waits_until(id, now),
    }
  }

  groups
}

export query listing(user: User, db: State, now: Now, meeting_id: Text) -> Board {
  asked = access.questions(db, user, meeting_id)
  Board {
    cards: asked.map(((id, question)) => card(db, user, now, id, question)),
    groups: waiting_groups(db, user, now, meeting_id),
  }
}

export query thread(user: User, db: State, now: Now, meeting_id: Text, id: Text) -> Thread {
  question = access.question(db, user, id)
  if question.meeting_id != meeting_id {
    fail calls.not_found("That question is for another meeting.")
  }

  thread_of(db, user, now, id, question)
}

export query companions(user: User, db: State, now: Now, id: Text) -> Companions {
  _ = access.question(db, user, id)
  group_id = db.group_of(id) else return Companions {}
  others = db.questions_in(group_id).filter(other => other != id)
  Companions {
    others: others.map(other => Link { id: other, text: access.question(db, user, other).text }),
    waits_until: db.group_waits_until(group_id, now),
  }
}

export query group(user: User, db: State, now: Now, meeting_id: Text, id: Text) -> RepliedGroup {
  found = access.group(db, user, id)
  if found.meeting_id != meeting_id { fail calls.not_found("That group is for another meeting.") }
  if not db.group_has_reply(id) { fail calls.not_found("This group has no reply yet.") }
  threads = db.questions_in(id).map(question_id => {
    thread_of(db, user, now, question_id, access.question(db, user, question_id))
  })

  RepliedGroup { heading: found.heading, threads }
}

// The questions that the secretary owes a reply.
export query desk(user: User, db: State, now: Now, meeting_id: Text) -> Desk {
  claim succeeds == (user.role == Role.secretary.rank() and db.meetings.row(meeting_id) is not none)

  // It has just the meeting's questions that are owed a reply, and marks those that were dodged.
  claim if succeeds {
    every id: Text {
      result.threads.any(thread => thread.card.subject.id == id)
        == (db.questions.row(id)?.meeting_id == meeting_id
          and (db.owes_reply(id, 1, now) or db.owes_reply(id, 2, now)))
    }
  }

  claim if succeeds {
    every thread in result.threads {
      (thread.card.status is :returned) == db.owes_reply(thread.card.subject.id, 2, now)
    }
  }

  access.permit(user, :reply)
  asked = access.questions(db, user, meeting_id)
  owed = asked.filter(((id, _)) => is_owed(db, id, now))
  threads = owed.map(((id, question)) => thread_of(db, user, now, id, question))
  prove every i, row in owed { threads[i].card.subject.id == row.0 }
  Desk {
    threads,
    groups: waiting_groups(db, user, now, meeting_id),
    group_ids: access.groups(db, user, meeting_id).map(((id, _)) => id),
  }
}

fn is_owed(db: State, id: Str, now: Moment) -> Bool {
  claim result == (db.owes_reply(id, 1, now) or db.owes_reply(id, 2, now))

  db.status(id, now).reply_due() is not none
}
