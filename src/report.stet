// How well the company has answered a meeting's questions, on a screen and as a spreadsheet.
import csv
import error
import server/backend { Now, Request, User }
import server/http
import server/sheets
import ../share/judging { Tally }
import ./access
import ./board
import ./board { Card, ShownReply }
import ./state { database, State }

// `overall` adds up the verdicts on every reply whose judging is over. A first reply that failed
// stays in it, so that writing a second doesn't improve the figures by itself.
pub data Report { cards: List<Card> = [], judged_replies: Int = 0, overall: Tally = Tally {} }

export query summary(user: User, db: State, now: Now, meeting_id: Text) -> Report {
  var report = Report {}
  for (id, question) in access.questions(db, user, meeting_id) {
    report.cards.push(board.card(db, user, now, id, question))
    for number in 1..=2 {
      if db.outcome(id, number, now) is some(:passed | :failed) {
        report.judged_replies += 1
        report.overall = report.overall.plus(db.tally(id, number))
      }
    }
  }

  report
}

const question_headings: List<Text> = [
  "Question", "Asked by", "Status", "Backers", "Backing shares",
]

const reply_headings: List<Text> = [
  "Reply number",
  "Reply",
  "Result",
  "People satisfied",
  "People not satisfied",
  "Shares satisfied",
  "Shares not satisfied",
  "What was missing",
]

pub fn download(user: User, request: Request, now: Now, meeting_id: Str) -> http.Response {
  database.read(request, db => {
    sheet = spreadsheet(db, user, now, meeting_id) catch _ { fail error.not_found() }
    sheets.download("questions-and-replies.csv", sheet)
  })
}

// There's a row for each reply, and one for each question that has none. This fails only if the
// user may not see the meeting.
fn spreadsheet(db: State, user: User, now: Moment, meeting_id: Str) -> csv.Writer {
  var sheet = csv.Writer.for_people(',')
  sheet.write_row(question_headings + reply_headings + ["Group"])
  for (id, question) in access.questions(db, user, meeting_id) {
    thread = board.thread_of(db, user, now, id, question)
    var endings = thread.replies.map(reply => reply_cells(reply))
    if endings.is_empty() { endings.push(List.filled(reply_headings.size, "")) }
    heading = thread.card.group?.heading else ""
    for ending in take endings {
      sheet.write_row(question_cells(thread.card) + ending + [heading])
    }
  }

  sheet
}

fn question_cells(card: Card) -> List<Text> {
  [
    card.subject.wording.text,
    card.asker,
    card.status.label,
    "{card.backing.people}",
    "{card.backing.shares}",
  ]
}

fn reply_cells(reply: ShownReply) -> List<Text> {
  Tally { yes, no } = reply.standing.tally
  [
    "{reply.standing.number}",
    reply.text,
    reply.standing.outcome.label,
    "{yes.people}",
    "{no.people}",
    "{yes.shares}",
    "{no.shares}",
    reply.missing.join("\n"),
  ]
}
