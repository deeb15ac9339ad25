// The meetings that several files of scenes start from.
import calls { Edit }
import server/scenarios { TestClient, wait }
import ../share/weight { Weight }
import ./cast { Cast }
import ./groups { Heading }
import ./meetings { BackingPeriod }

// Puts a question in each status, asked in an order that's unlike the board's.
pub fn ask_one_of_each(cast: Cast) {
  answered = cast.ask(cast.ann, "Dividend?", backers: [cast.bo, cast.cy, cast.fund])
  unanswered = cast.ask(cast.bo, "Auditor?", backers: [cast.ann])
  judging = cast.ask(cast.cy, "Debt?", backers: [cast.ann, cast.bo])
  _ = cast.ask(cast.fund, "Buyback?")
  wait(1s)
  _ = cast.ask(cast.cy, "Climate?", backers: [cast.ann])
  wait(1s)
  _ = cast.ask(cast.ann, "Wages?", backers: [cast.bo])
  returned = cast.ask(cast.ann, "Bonus?", backers: [cast.bo, cast.fund])
  for id in [copy answered, copy unanswered, copy judging, copy returned] { cast.reply(id) }
  cast.judge(answered, yes: [cast.ann, cast.bo, cast.fund], no: [cast.cy])
  cast.judge(judging, yes: [cast.cy])
  cast.judge(returned, yes: [cast.ann, cast.bo], no: [cast.fund])
  cast.judge(unanswered, no: [cast.ann, cast.bo])
  cast.reply(unanswered)
  cast.judge(unanswered, yes: [cast.bo], no: [cast.ann])
}

// ## A group

// Ann's "Bonus?" and Cy's "Pay?", which Bo backs, are under "Executive pay". The fund's "Debt?",
// which Cy backs, is by itself. They were asked at 10:00, 15:00 and 12:00 on 1 March.
pub data Story { cast: Cast, bonus: Text, debt: Text, pay: Text, group: Text }

pub fn Story.new(time_to_back: BackingPeriod = :no_time) -> Story {
  cast = Cast()
  cast.set_time_to_back(time_to_back)
  wait(1h)
  bonus = cast.ask(cast.ann, "Bonus?", backers: [cast.bo])
  wait(2h)
  debt = cast.ask(cast.fund, "Debt?", backers: [cast.cy])
  wait(3h)
  pay = cast.ask(cast.cy, "Pay?", backers: [cast.bo])
  group = cast.group("Executive pay", [bonus, pay])
  Story { cast, bonus, debt, pay, group }
}

// Each question on the board, oldest first, with any heading that it's under.
pub fn Story.outline(self) -> List<Text> {
  @cast.cards().map(card => {
    text = card.subject.wording.text
    if card.group is some(label) { "{label.heading}: {text}" } else { copy text }
  })
}

// The replies to "Bonus?", "Debt?" and "Pay?".
pub fn Story.replies(self) -> List<Text> {
  [copy @bonus, copy @debt, copy @pay].map(id => @cast.replies_to(id).join(", "))
}

pub fn Story.add(self, id: Str) { @cast.sam.send(Server.groups.add(@group, [id])) }

pub fn Story.take_out(self, who: TestClient, id: Str) {
  who.send(Server.groups.take_out(@group, id))
}

pub fn Story.rename(self, who: TestClient, heading: Heading) {
  _ = who.send(Server.groups.rename(@group, Edit.of("Executive pay", heading)))
}

pub const as_grouped: List<Text> = ["Executive pay: Bonus?", "Debt?", "Executive pay: Pay?"]
pub const ungrouped: List<Text> = ["Bonus?", "Debt?", "Pay?"]

// ## A backer of two questions

// Bo and Cy back Ann's "Bonus?", and Bo backs the fund's "Debt?".
pub data Backed { cast: Cast, bonus: Text, debt: Text }

pub fn Backed.new() -> Backed {
  cast = Cast()
  bonus = cast.ask(cast.ann, "Bonus?", backers: [cast.bo, cast.cy])
  debt = cast.ask(cast.fund, "Debt?", backers: [cast.bo])
  Backed { cast, bonus, debt }
}

// The people and the shares on the register, and then behind each question.
pub fn totals(cast: Cast) -> List<(Int, Int)> {
  var weights: List<Weight> = [cast.sam.send(Server.meetings.one(cast.meeting_id)).register]
  weights.extend(cast.cards().map(card => card.backing))
  weights.map(weight => (weight.people, weight.shares))
}

pub const with_bo: List<(Int, Int)> = [(4, 5_000), (3, 600), (2, 4_600)]
pub const without_bo: List<(Int, Int)> = [(3, 4_800), (2, 400), (1, 4_400)]
