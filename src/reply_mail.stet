// The mail that asks a question's backers to judge a reply. Judging has a deadline, so they can't
// be left to come across it.
import error
import json { Json }
import smtp
import server/backend { Tx }
import server/jobs
import ./mail_settings
import ./mail_settings { Mailer }
import ./state { database, State }

data Call { question_id: Text, number: Int, backer_id: Text }

Call is Json { is_saved = true }

data Calls {}

Calls is jobs.Queue {
  name = "calls_to_judge"
  Value = Call
}

// Call this in the change that saves the reply, with the questions that it went to. Each backer
// gets one call, which names the first of them that they backed.
pub fn call_backers(db: State, edit tx: Tx, question_ids: [Text], number: Int) {
  var called = Set<Text>()
  for question_id in question_ids {
    for (_, backer_id) in db.backings.all().under(question_id).keys() {
      if called.has(backer_id) { continue }
      called.add(backer_id)
      Calls {}.add(edit tx, question_ids[0], Call { question_id, number, backer_id })
    }
  }
}

// Sends the mail until the server stops. account_mail.stet logs what's wrong with the settings.
pub fn send_calls() {
  (mailer, site_url) = (mail_settings.mailer(), mail_settings.site_url()) catch _ { return }
  Calls {}.run_calls(database, :one_peer, job => send(mailer, site_url, job.value))
}

// If this fails, it's called again later, by when there may be nothing left to judge.
fn send(mailer: Mailer, site_url: Href, call: Call) {
  db = database.state()
  now = Clock.now()
  is_needed = questions_for(db, call).any(id => {
    db.outcome(id, call.number, now) == some(:being_judged)
      and not db.verdicts.has((id, call.number, call.backer_id))
  })

  if not is_needed { return }
  backer = database.members().get(call.backer_id) else return
  if backer.disabled { return }

  address =
    smtp.Address.parse_international(backer.name) else fail jobs.give_up(error.other("bad address"))
  text = letter(db, site_url, call) else panic("a reply's question and meeting stay")
  mailer.send(address, "Did that answer it? The company has replied", text)
}

// The group that the reply went to. A second reply is always a question's own.
fn group_for(db: State, call: Call) -> Text? {
  if call.number == 1 { db.group_of(call.question_id) } else { none }
}

// The questions that the reply went to, and that this backer backed.
fn questions_for(db: State, call: Call) -> List<Text> {
  group_id = group_for(db, call) else return [call.question_id]
  db.questions_in(group_id).filter(id => db.backings.has((id, call.backer_id)))
}

fn letter(db: State, site_url: Href, call: Call) -> Text? {
  question = try db.questions.get(call.question_id)
  company = (try db.meetings.get(question.meeting_id)).company
  reply = try db.replies.get((call.question_id, call.number))
  deadline = in_utc(reply.judging_ends_at)
  if group_for(db, call) is some(group_id) {
    backed = questions_for(db, call).filter_map(id => db.questions.get(id)?.text)
    screen: Href = "{site_url}/meetings/{question.meeting_id}/groups/{group_id}"
    return """
      {company} has given one reply to a group of questions, under its heading "{(try db.groups.get(group_id)).heading}". Of those, you backed:

      {backed.map(text => "- {text}").join("\n")}

      Read the reply, and say whether it answered each question that you backed, by {deadline}:

      {screen}

      """
  }

  link: Href = "{site_url}/meetings/{question.meeting_id}/questions/{call.question_id}"
  again = if call.number == 1 { "" } else { " again" }
  """
    {company} has replied{again} to a question that you backed:

    {question.text}

    Read the reply, and say whether it answered the question, by {deadline}:

    {link}

    """
}

// The server doesn't know the reader's time zone.
fn in_utc(moment: Moment) -> Text {
  stamp = "{moment}"
  "{stamp[11..16]} UTC on {stamp[..10]}"
}
