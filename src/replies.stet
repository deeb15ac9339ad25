// The company's replies, and the backers' verdicts on them.
import calls { Seen }
import server/backend { Tx, User }
import server/private_rows { Private }
import ./access
import ./groups
import ./groups { Lineup }
import ./questions { Subject }
import ./reply_mail
import ./roles { Role }
import ./state { Question, Reply, State, Verdict }

pub type ReplyText = state.ReplyText
pub type Finding = state.Finding

// `number` is 1 for a question's first reply and 2 for its second. The page sends it so that a
// first reply which arrives late can't be taken for the second.
export mutation publish(
  user: User,
  edit db: State,
  edit tx: Tx,
  seen: Seen<Subject>,
  number: Int,
  text: ReplyText,
) {
  claim if succeeds { db.replies.row((seen.value.id, number))?.text == text }
  claim if user.role == Role.secretary.rank()
      and (old db).questions.row(seen.value.id) is some(asked)
      and (old db).meetings.row(asked.meeting_id) is not none
      and (old db).owes_reply(seen.value.id, number, old tx.now)
      and (number == 2 or (asked.no_reply_before else old tx.now) <= old tx.now)
      and (number == 2 or (old db).group_of(seen.value.id) is none)
      and seen.value.wording.text == asked.text
      and seen.value.wording.background == asked.background {
    succeeds
  }

  id = seen.value.id
  question = access.question_to_reply_to(db, user, tx.now, id, number)
  seen.check_unchanged(Subject(id, question))
  db.replies.insert((id, number), new_reply(db, user, tx.now, question, text))
  reply_mail.call_backers(db, edit tx, [id], number)
}

// The text becomes the first reply to each of the group's questions.
export mutation publish_to_group(
  user: User,
  edit db: State,
  edit tx: Tx,
  seen: Seen<Lineup>,
  text: ReplyText,
) {
  ids = access.group_to_reply_to(db, user, tx.now, seen.value.id)
  groups.check_lineup(db, user, seen)
  for id in ids {
    db.replies.insert((id, 1), new_reply(db, user, tx.now, access.question(db, user, id), text))
  }

  reply_mail.call_backers(db, edit tx, ids, 1)
}

fn new_reply(db: State, user: User, now: Moment, question: Question, text: ReplyText) -> Reply {
  period = access.meeting(db, user, question.meeting_id).judging_period
  Reply {
    text,
    author_id: user.id,
    author_name: db.names.get(user.id),
    written_at: now,
    judging_ends_at: now + period.length,
  }
}

// This replaces any verdict that the user has given on the same reply.
export mutation judge(
  user: User,
  edit db: State,
  edit tx: Tx,
  question_id: Text,
  number: Int,
  finding: Finding,
) {
  claim succeeds == access.may_judge(old db, user, old tx.now, question_id, number)
  claim if succeeds { access.own_finding(db, user, question_id, number) == finding }

  shares = access.shares_to_judge_with(db, user, tx.now, question_id, number)
  db.verdicts.put((question_id, number, user.id), Private(user.id, Verdict { finding, shares }))
}
