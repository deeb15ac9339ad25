// A meeting's questions, as each person is shown them.
import server/backend { User }
import ../share/weight { Weight }
import ./access
import ./account
import ./questions { Subject }
import ./state { Question, State }

// What the user has to do with a question.
pub type Stake = asker | backer | onlooker

pub data Card {
  subject: Subject,
  asker: Text,
  asked_at: Moment,
  backing: Weight,
  stake: Stake,
  may_back: Bool,
  may_change: Bool,
}

fn card(db: State, user: User, id: Str, question: Question) -> Card {
  Card {
    subject: Subject(id, question),
    asker: account.name_of(db, question.asker_id),
    asked_at: question.asked_at,
    backing: db.backing_weight(id),
    stake: stake_in(db, user, id, question),
    may_back: access.may_back(db, user, question),
    may_change: access.change_refusal(db, user, id, question) is none,
  }
}

fn stake_in(db: State, user: User, id: Str, question: Question) -> Stake {
  if question.asker_id == user.id { return :asker }
  if db.backings.has((id, user.id)) { :backer } else { :onlooker }
}

// The oldest question comes first.
export query cards(user: User, db: State, meeting_id: Text) -> List<Card> {
  access.questions(db, user, meeting_id).map(((id, question)) => card(db, user, id, question))
}
