// How verdicts decide a reply, and how replies decide a question.
import ./weight { Weight }

// Those who said that a reply answered the question, and those who said that it didn't.
pub data Tally { yes: Weight = Weight {}, no: Weight = Weight {} }

pub fn Tally.judges(self) -> Int { @yes.people + @no.people }

pub fn Tally.plus(self, other: Tally) -> Tally {
  Tally { yes: @yes.plus(other.yes), no: @no.plus(other.no) }
}

pub fn Tally.passes_by_people(self) -> Bool {
  claim result == (2 * @yes.people > @yes.people + @no.people)

  @yes.people > @no.people
}

pub fn Tally.passes_by_shares(self) -> Bool {
  claim result == (2 * @yes.shares > @yes.shares + @no.shares)

  @yes.shares > @no.shares
}

pub table Outcome | label: Str {
  being_judged    | "Being judged"
  passed          | "Passed"
  failed          | "Failed"
}

// Judging ends at `ends_at`, or as soon as every backer has judged.
pub fn Tally.outcome(self, backers: Int, ends_at: Moment, now: Moment) -> Outcome {
  spec is_over = now >= ends_at or @yes.people + @no.people >= backers
  claim (result is :being_judged) == not is_over
  claim (result is :passed)
    == (is_over
      and 2 * @yes.people > @yes.people + @no.people
      and 2 * @yes.shares > @yes.shares + @no.shares)

  // One holder can't pass a reply over anyone's no, however many shares they have.
  claim if @yes.people == 1 and @no.people >= 1 { result is not :passed }

  // A crowd of small holders can't pass one that half of the shares have turned down.
  claim if @no.shares >= @yes.shares { result is not :passed }

  // Silence is never taken for approval.
  claim if identical(self, Tally {}) { result is not :passed }

  if now < ends_at and @judges() < backers { return :being_judged }
  if @passes_by_people() and @passes_by_shares() { :passed } else { :failed }
}

// Waiting never changes a result that's final.
pub proof fn results_last(tally: Tally, backers: Int, ends_at: Moment, now: Moment, later: Moment) {
  claim if tally.outcome(backers, ends_at, now) returns first {
    if tally.outcome(backers, ends_at, later) returns second {
      later < now or first is :being_judged or second == first
    }
  }
}

// The cases are in the order of the board, so a question that was dodged comes first.
pub table Status | label: Str {
  returned       | "Sent back"
  waiting        | "Waiting for a reply"
  being_judged   | "Being judged"
  unanswered     | "Not answered"
  answered       | "Answered"
}

// An outcome is none until that reply has been written.
pub table status(first: Outcome?, second: Outcome?) -> Status {
  none          | none          => :waiting
  some(:failed) | none          => :returned
  some(:passed) | none          => :answered
  _             | some(:passed) => :answered
  _             | some(:failed) => :unanswered
  _             | _             => :being_judged
}

// Which reply the secretary owes, if any.
pub table Status.reply_due(self) -> Int? {
  :waiting  => 1
  :returned => 2
  else      => none
}

// A question is answered just when its latest reply has passed, whatever became of an earlier one.
claim every first: Outcome? {
  every second: Outcome? {
    (status(first, second) is :answered)
      == ((if second is none { first } else { second }) == some(:passed))
  }
}

// It gets one more reply just when the first has failed, and never a third.
claim every first: Outcome? {
  every second: Outcome? {
    (status(first, second).reply_due() == some(2)) == (first == some(:failed) and second is none)
      and (second is none or status(first, second).reply_due() is none)
  }
}
