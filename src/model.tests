// Plays generated stories of one question on the real server, and on a slow, plain model of the
// spec. The two have to accept the same steps and give the same results. The model shares no code
// with the server on purpose.
import calls { Edit, Seen }
import server/scenarios { Reply, wait }
import ../share/judging { Status, Tally }
import ../share/weight { Weight }
import ./board
import ./cast { Cast }
import ./main { play }
import ./questions
import ./register { holder_named }
import ./replies

// Ann is 0, and asks the question.
type Who = Int where 0 <= it <= 3

// Holdings are corrected to whole hundreds, so that ties are common.
type Hundreds = Int where 1 <= it <= 4
type Step = back(Who, Bool) | reply | judge(Who, Bool) | correct(Who, Hundreds) | let_a_day_pass

const names: List<Text> = ["ann", "bo", "cy", "fund"]

// `final_shares` is the register as it was when judging ended.
data Round { said_yes: Map<Int, Bool> = Map(), final_shares: List<Int>? = none }

data Model {
  shares: List<Int> = [100, 200, 300, 4_400],
  backers: List<Int> = [0],
  rounds: List<Round> = [],
  days: Int = 0,
}

fn Model.side(self, round: Round, is_yes: Bool) -> Weight {
  judges = round.said_yes.keys().filter(who => round.said_yes.get(who) == is_yes)
  shares = round.final_shares else @shares
  Weight { people: judges.size, shares: judges.sum(who => shares[who]) }
}

fn Model.status(self) -> Status {
  round = @rounds.last() else return :waiting
  if round.final_shares is none { return :being_judged }
  (yes, no) = (@side(round, true), @side(round, false))
  if 2 * yes.people > yes.people + no.people and 2 * yes.shares > yes.shares + no.shares {
    return :answered
  }

  if @rounds.size == 1 { :returned } else { :unanswered }
}

fn Model.end_judging(edit self) {
  if @status() is :being_judged { @rounds[@rounds.size - 1].final_shares = copy @shares }
}

// Returns whether the step is allowed.
fn Model.apply(edit self, step: Step) -> Bool {
  match step {
    :back(who, is_backed) => {
      if who == 0 or not @rounds.is_empty() { return false }
      @backers.retain(other => other != who)
      if is_backed { @backers.push(who) }
    }
    :reply => {
      if @status() is not (:waiting | :returned) { return false }
      @rounds.push(Round {})
    }
    :judge(who, is_yes) => {
      if @status() is not :being_judged or not @backers.has(who) { return false }
      @rounds[@rounds.size - 1].said_yes[who] = is_yes
      if @rounds[@rounds.size - 1].said_yes.size == @backers.size { @end_judging() }
    }
    :correct(who, hundreds) => {
      if @days > 9 { return false }  // The meeting is nine days and an hour away.
      @shares[who] = 100 * hundreds
    }
    :let_a_day_pass => {
      @days += 1
      @end_judging()
    }
  }

  true
}

// Returns whether the server accepted the step.
fn perform(cast: Cast, id: Str, step: Step) -> Bool {
  (holders, card) = ([copy cast.ann, copy cast.bo, copy cast.cy, copy cast.fund], cast.card(id))
  (seen, written) = (Seen.of(card.subject), card.latest?.number else 0)
  sent = match step {
    :back(who, is_backed) => holders[who].post_call(Server.questions.set_backed(seen, is_backed))
    :reply => cast.sam.post_call(Server.replies.publish(seen, written + 1, "Because."))
    :judge(who, is_yes) => holders[who].post_call(
      Server.replies.judge(id, written, if is_yes { :answered } else { :missing("All.") })
    )
    :correct(who, hundreds) => correct(cast, names[who], 100 * hundreds)
    :let_a_day_pass => {
      wait(24h)
      return true
    }
  }

  expect sent.status() < 500
  sent.status() == 200
}

fn correct(cast: Cast, name: Str, shares: register.Shares) -> Reply {
  holder = holder_named(cast.ines, cast.meeting_id, name)
  cast.ines.post_call(
    Server.register.correct(cast.meeting_id, holder.id, Edit.of(holder.shares, shares))
  )
}

fn expect_same(cast: Cast, id: Str, model: Model) {
  thread = cast.sam.send(Server.board.thread(cast.meeting_id, id))
  expect thread.card.status == model.status()
  expect thread.card.backing
    == Weight { people: model.backers.size, shares: model.backers.sum(who => model.shares[who]) }
  expect thread.replies.map(reply => reply.standing.tally) == model.rounds.map(round => Tally {
    yes: model.side(round, true),
    no: model.side(round, false),
  })
}

test "the server agrees with a plain model of the spec" (parts: [[Step; 6]; 3]) with scenarios {
  set_time_limit(5m)
  play(() => {
    cast = Cast()
    id = cast.ask(cast.ann, "Why?")
    var model = Model {}
    for step in story(parts) {
      expect perform(cast, id, step) == model.apply(step)
      expect_same(cast, id, model)
    }
  })
}

// Few random stories would get as far as a second reply, so this steers one there between its
// parts.
fn story(parts: [[Step; 6]; 3]) -> List<Step> {
  var steps: List<Step> = [:back(1, true), :back(2, true)]
  steps.extend(parts[0])
  steps.push(:reply)
  steps.extend(parts[1])
  steps.extend([Step.let_a_day_pass, Step.reply])
  steps.extend(parts[2])
  steps.push(:let_a_day_pass)
  steps
}
