// A meeting's questions, as each person is shown them.
import server/backend { Now, User }
import ../share/judging { Outcome, Status, Tally }
import ../share/weight { Weight }
import ./access
import ./account
import ./questions { Subject }
import ./state { Question, State }

// What the user has to do with a question.
pub type Stake = asker | backer | onlooker

// How the judging of one reply stands.
pub data Standing { number: Int, tally: Tally, outcome: Outcome, ends_at: Moment }

pub data Card {
  subject: Subject,
  asker: Text,
  asked_at: Moment,
  backing: Weight,
  status: Status,
  latest: Standing?,
  stake: Stake,
  may_back: Bool,
  may_change: Bool,
}

fn card(db: State, user: User, now: Moment, id: Str, question: Question) -> Card {
  Card {
    subject: Subject(id, question),
    asker: account.name_of(db, question.asker_id),
    asked_at: question.asked_at,
    backing: db.backing_weight(id),
    status: db.status(id, now),
    latest: standing(db, now, id, db.latest_reply(id)),
    stake: stake_in(db, user, id, question),
    may_back: access.may_back(db, user, id, question),
    may_change: access.change_refusal(db, user, id, question) is none,
  }
}

fn standing(db: State, now: Moment, id: Str, number: Int) -> Standing? {
  Standing {
    number,
    tally: db.tally(id, number),
    outcome: try db.outcome(id, number, now),
    ends_at: (try db.replies.get((id, number))).judging_ends_at,
  }
}

fn stake_in(db: State, user: User, id: Str, question: Question) -> Stake {
  if question.asker_id == user.id { return :asker }
  if db.backings.has((id, user.id)) { :backer } else { :onlooker }
}

// The oldest question comes first.
export query cards(user: User, db: State, now: Now, meeting_id: Text) -> List<Card> {
  access.questions(db, user, meeting_id).map(((id, question)) => card(db, user, now, id, question))
}
