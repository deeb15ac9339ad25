// The company's replies, and the backers' verdicts on them.
import calls { Seen }
import server/backend { Tx, User }
import server/private_rows { Private }
import ./access
import ./groups
import ./groups { Lineup }
import ./questions { Subject }
import ./reply_mail
import ./roles { Role }
import ./state { Replies, Reply, State, Verdict }

pub type ReplyText = state.ReplyText
pub type Finding = state.Finding

// `number` is 1 for a question's first reply and 2 for its second. The page sends it so that a
// first reply which arrives late can't be taken for the second.
export mutation publish(
  user: User,
  edit db: State,
  edit tx: Tx,
  seen: Seen<Subject>,
  number: Int,
  text: ReplyText,
) {
  claim if succeeds { db.replies.row((seen.value.id, number))?.text == text }
  claim if user.role == Role.secretary.rank()
      and (old db).questions.row(seen.value.id) is some(asked)
      and (old db).meetings.row(asked.meeting_id) is not none
      and (old db).owes_reply(seen.value.id, number, old tx.now)
      and (number == 2 or (asked.no_reply_before else old tx.now) <= old tx.now)
      and (number == 2 or (old db).group_of(seen.value.id) is none)
      and seen.value.wording.text == asked.text
      and seen.value.wording.background == asked.background {
    succeeds
  }

  id = seen.value.id
  question = access.question_to_reply_to(db, user, tx.now, id, number)
  seen.check_unchanged(Subject(id, question))
  db.replies.insert((id, number), new_reply(db, user, tx.now, question.meeting_id, text))
  reply_mail.call_backers(db, edit tx, [id], number)
}

// The text becomes the first reply to each of the group's questions.
export mutation publish_to_group(
  user: User,
  edit db: State,
  edit tx: Tx,
  seen: Seen<Lineup>,
  text: ReplyText,
) {
  spec group_id = seen.value.id

  // It goes to every question in the group, and those are just the ones that the secretary read.
  claim if succeeds {
    every id: Text {
      db.is_in_group(id, group_id) == seen.value.subjects.any(subject => subject.id == id)
        and if db.is_in_group(id, group_id) {
          db.replies.row((id, 1))?.text == text
        } else {
          identical(db.replies.row((id, 1)), (old db).replies.row((id, 1)))
        }
    }
  }

  claim if succeeds {
    every subject in seen.value.subjects {
      db.questions.row(subject.id) is some(asked)
        and subject.wording.text == asked.text
        and subject.wording.background == asked.background
    }
  }

  meeting_id = access.group_to_reply_to(db, user, tx.now, seen.value.id).meeting_id
  groups.check_lineup(db, user, seen)
  ids = db.questions_in(seen.value.id)

  // The proofs of the rules on replies don't assume `groups_are_whole`, so they need this test.
  if not ids.all(id => db.questions.get(id)?.meeting_id == meeting_id) {
    panic("a group's questions are its meeting's")
  }

  reply = new_reply(db, user, tx.now, meeting_id, text)
  prove every id in ids {
    if db.is_valid() { db.is_unjudged(id) }
  } by {
    state.unreplied_is_unjudged(db, id)
  }

  save_as_first(edit db.replies, ids, reply)
  reply_mail.call_backers(db, edit tx, ids, 1)
}

fn save_as_first(edit replies: Replies, question_ids: [Text], reply: Reply) {
  claim every key: (Text, Int) {
    identical(
      replies.row(key),
      if key.1 == 1 and question_ids.has(key.0) { some(reply) } else { (old replies).row(key) },
    )
  }

  for id in question_ids { replies.insert((id, 1), reply) }
}

fn new_reply(db: State, user: User, now: Moment, meeting_id: Str, text: ReplyText) -> Reply {
  period = access.meeting(db, user, meeting_id).judging_period
  Reply {
    text,
    author_id: user.id,
    author_name: db.names.get(user.id),
    written_at: now,
    judging_ends_at: now + period.length,
  }
}

// This replaces any verdict that the user has given on the same reply.
export mutation judge(
  user: User,
  edit db: State,
  edit tx: Tx,
  question_id: Text,
  number: Int,
  finding: Finding,
) {
  claim succeeds == access.may_judge(old db, user, old tx.now, question_id, number)
  claim if succeeds { access.own_finding(db, user, question_id, number) == finding }
  claim db.verdicts.differs_only_at((old db).verdicts, (question_id, number, user.id))

  shares = access.shares_to_judge_with(db, user, tx.now, question_id, number)
  db.verdicts.put((question_id, number, user.id), Private(user.id, Verdict { finding, shares }))
}
