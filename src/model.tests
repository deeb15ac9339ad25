// Plays generated stories on the real server, and on a slow, plain model of the spec. The two have
// to accept the same steps and give the same results. The model shares no code with the server on
// purpose.
import calls { Edit, Seen }
import server/scenarios { TestClient, wait }
import ../share/judging { Status, Tally }
import ../share/weight { Weight }
import ./board { Desk }
import ./cast { Cast }
import ./groups
import ./main { play }
import ./meetings { annual_meeting, BackingPeriod, Details }
import ./questions { Wording }
import ./register { entry }
import ./replies
import ./report

type Who = Int where 0 <= it <= 3

const names: List<Text> = ["ann", "bo", "cy", "fund"]

// A register is open through its `last_day`, since each meeting starts an hour after that.
table Event | days_to_judge: Int | last_day: Int {
  annual    | 1                  | 9
  special   | 3                  | 2
}

const last_day_to_ask = 9

table Topic | event: Event | asker: Who {
  pay       | :annual      | 0
  debt      | :annual      | 1
  merger    | :special     | 1
  fees      | :annual      | 2
}

// Holdings are corrected to whole hundreds, so that ties are common.
type Hundreds = Int where 1 <= it <= 4

// The model counts in days, so it leaves out the choice of an hour.
table TimeToBack | days: Int | setting: BackingPeriod {
  instant        | 0         | :no_time
  short          | 1         | :day
  long           | 3         | :three_days
}

// `group_with` adds that question to this one's group, or makes a group of the two.
type Step =
  | back(Who, Bool)
  | reply
  | judge(Who, Bool)
  | correct(Who, Hundreds)
  | let_a_day_pass
  | reword
  | set_time_to_back(TimeToBack)
  | take_off(Who)
  | enter(Who, Hundreds)
  | group_with(Topic)
  | take_out(by_asker: Bool)
  | dissolve
  | reply_to_group

// `final_shares` is the register as it was when judging ended.
data Round { ends_on: Int, said_yes: Map<Int, Bool> = Map(), final_shares: List<Int>? = none }

data Asked {
  backers: List<Int>,
  rounds: List<Round> = [],
  first_reply_day: Int = 0,
  was_taken_out: Bool = false,
}

// 0 shares means that they aren't on that register, as the fund isn't for the special meeting.
data Model {
  registers: List<List<Int>> = [[100, 200, 300, 4_400], [400, 100, 300, 0]],
  questions: List<Asked> = Topic.all.map(topic => Asked { backers: [topic.asker] }),
  groups: List<List<Topic>> = [],
  days_to_back: List<Int> = [0, 0],
  days: Int = 0,
}

fn Model.register(self, event: Event) -> List<Int> { @registers[Int(event)] }
fn Model.rounds(self, topic: Topic) -> List<Round> { @questions[Int(topic)].rounds }

fn weigh(group: [Int], shares: [Int]) -> Weight {
  Weight { people: group.size, shares: group.sum(who => shares[who]) }
}

fn Model.tally(self, topic: Topic, round: Round) -> Tally {
  shares = round.final_shares else @register(topic.event)
  judges = round.said_yes.keys()
  Tally {
    yes: weigh(judges.filter(who => round.said_yes.get(who) == true), shares),
    no: weigh(judges.filter(who => round.said_yes.get(who) == false), shares),
  }
}

fn Model.status(self, topic: Topic) -> Status {
  rounds = @rounds(topic)
  round = rounds.last() else return :waiting
  if round.final_shares is none { return :being_judged }
  Tally { yes, no } = @tally(topic, round)
  if 2 * yes.people > yes.people + no.people and 2 * yes.shares > yes.shares + no.shares {
    return :answered
  }

  if rounds.size == 1 { :returned } else { :unanswered }
}

fn Model.end_judging(edit self) {
  for topic in Topic.all {
    (shares, backers) = (@register(topic.event), @questions[Int(topic)].backers.size)
    for edit round in @questions[Int(topic)].rounds {
      is_over = @days >= round.ends_on or round.said_yes.size == backers
      if is_over and round.final_shares is none { round.final_shares = copy shares }
    }
  }
}

// Returns whether the step is allowed. A setting, or a change to a register, is for the topic's
// meeting.
fn Model.apply(edit self, topic: Topic, step: Step) -> Bool {
  (event, status, shares) = (topic.event, @status(topic), @register(topic.event))
  group = @group(topic)
  is_grouped = not group.is_empty()
  is_group_open = is_grouped and status is :waiting
  edit asked = @questions[Int(topic)]
  match step {
    :back(who, is_backed) => {
      if shares[who] == 0 or who == topic.asker or status is not :waiting { return false }
      asked.backers.retain(other => other != who)
      if is_backed { asked.backers.push(who) }
    }
    :reply => {
      if status is not (:waiting | :returned) { return false }
      if status is :waiting and (is_grouped or @days < asked.first_reply_day) { return false }
      asked.rounds.push(Round { ends_on: @days + event.days_to_judge })
    }
    :judge(who, is_yes) => {
      if status is not :being_judged or not asked.backers.has(who) { return false }
      asked.rounds[asked.rounds.size - 1].said_yes[who] = is_yes
    }
    :correct(who, hundreds) => {
      if shares[who] == 0 or @days > event.last_day { return false }
      @registers[Int(event)][who] = 100 * hundreds
    }
    :let_a_day_pass => @days += 1
    :reword => {
      if status is not :waiting or asked.backers.size > 1 or @days > last_day_to_ask {
        return false
      }

      asked.first_reply_day = @days + @days_to_back[Int(event)]
      @leave([topic])
    }
    :set_time_to_back(time) => @days_to_back[Int(event)] = time.days
    :take_off(who) => {
      if shares[who] == 0 or @days > event.last_day or @must_stay(event, who) { return false }
      @registers[Int(event)][who] = 0
      for other in Topic.all {
        if other.event == event { @questions[Int(other)].backers.retain(it => it != who) }
      }
    }
    :enter(who, hundreds) => {
      if shares[who] > 0 or @days > event.last_day { return false }
      @registers[Int(event)][who] = 100 * hundreds
    }
    :group_with(other) => {
      if other == topic or other.event != event or not @is_free(other) { return false }
      if not is_group_open and not @is_free(topic) { return false }
      @leave(group)
      @groups.push(Topic.all.filter(it => it == topic or it == other or group.has(it)))
    }
    :take_out(by_asker) => {
      if not is_group_open { return false }
      asked.was_taken_out = by_asker
      @leave([topic])
    }
    :dissolve => {
      if not is_group_open { return false }
      @leave(group)
    }
    :reply_to_group => {
      if not is_group_open { return false }
      if group.any(it => @days < @questions[Int(it)].first_reply_day) { return false }
      for member in group {
        @questions[Int(member)].rounds.push(Round { ends_on: @days + event.days_to_judge })
      }
    }
  }

  @end_judging()
  true
}

fn Model.must_stay(self, event: Event, who: Who) -> Bool {
  Topic.all.filter(topic => topic.event == event).any(topic => {
    asked = @questions[Int(topic)]
    topic.asker == who or (asked.backers.has(who) and not asked.rounds.is_empty())
  })
}

// The questions in this one's group, oldest first, if it has a group.
fn Model.group(self, topic: Topic) -> List<Topic> {
  Topic.all.filter(other => @groups.any(group => group.has(topic) and group.has(other)))
}

fn Model.leave(edit self, leavers: [Topic]) {
  @groups = @groups.map(group => group.filter(it => not leavers.has(it))).filter(it => it.size >= 2)
}

fn Model.is_free(self, topic: Topic) -> Bool {
  @status(topic) is :waiting
    and @group(topic).is_empty()
    and not @questions[Int(topic)].was_taken_out
}

// ## The real server

// The same people at each meeting, and the ids of the questions and of the shareholders.
data Stage { casts: List<Cast>, ids: List<Text>, holder_ids: List<Text> }

fn holder(cast: Cast, who: Who) -> TestClient {
  [copy cast.ann, copy cast.bo, copy cast.cy, copy cast.fund][who]
}

fn Stage.new() -> Stage {
  annual = Cast()
  starts_at = annual_meeting().starts_at - 7 * 24h
  details = Details { ..annual_meeting(), starts_at, judging_period: :three_days }
  special = annual.at_another_meeting([("ann", 400), ("bo", 100), ("cy", 300)], details)
  holder_ids = names.map(name => annual.holder(name).id)
  casts: List<Cast> = [annual, special]
  ids = Topic.all.map(topic => {
    cast = casts[Int(topic.event)]
    cast.ask(holder(cast, topic.asker), topic.name)
  })

  Stage { casts, ids, holder_ids }
}

// Returns whether the server accepted the step.
fn Stage.perform(self, topic: Topic, step: Step) -> Bool {
  (cast, id) = (@casts[Int(topic.event)], @ids[Int(topic)])
  card = cast.card(id)
  (seen, written) = (Seen.of(card.subject), card.latest?.number else 0)
  group = card.group?.id else "none"
  sent = match step {
    :back(who, is_backed) =>
      holder(cast, who).post_call(Server.questions.set_backed(seen, is_backed))
    :reply => cast.sam.post_call(Server.replies.publish(seen, written + 1, "Because."))
    :judge(who, is_yes) => holder(cast, who).post_call(
      Server.replies.judge(id, written, if is_yes { :answered } else { :missing("All.") })
    )
    :correct(who, hundreds) => {
      change = Edit.of(listed_shares(cast, @holder_ids[who]), register.Shares(100 * hundreds))
      cast.ines.post_call(Server.register.correct(cast.meeting_id, @holder_ids[who], change))
    }
    :take_off(who) => {
      shown = Seen.of(listed_shares(cast, @holder_ids[who]))
      cast.ines.post_call(Server.register.remove(cast.meeting_id, @holder_ids[who], shown))
    }
    :enter(who, hundreds) =>
      cast.ines.post_call(Server.register.enter(cast.meeting_id, entry(names[who], 100 * hundreds)))
    :let_a_day_pass => {
      wait(24h)
      return true
    }
    :reword => {
      wording = card.subject.wording
      change = Edit.of(wording, Wording { ..wording, background: "{wording.background}?" })
      holder(cast, topic.asker).post_call(Server.questions.reword(id, change))
    }
    :set_time_to_back(time) => {
      cast.set_time_to_back(time.setting)
      return true
    }
    :group_with(other) if card.group is none =>
      cast.sam.post_call(Server.groups.make(cast.meeting_id, "Money", [id, @ids[Int(other)]]))
    :group_with(other) => cast.sam.post_call(Server.groups.add(group, [@ids[Int(other)]]))
    :take_out(true) => holder(cast, topic.asker).post_call(Server.groups.take_out(group, id))
    :take_out(false) => cast.sam.post_call(Server.groups.take_out(group, id))
    :dissolve => cast.sam.post_call(Server.groups.dissolve(cast.lineup(group)))
    :reply_to_group =>
      cast.sam.post_call(Server.replies.publish_to_group(cast.lineup(group), "Because."))
  }

  expect sent.status() < 500
  sent.status() == 200
}

// Any number will do for someone who isn't on the register.
fn listed_shares(cast: Cast, holder_id: Str) -> register.Shares {
  holders = cast.ines.send(Server.register.list(cast.meeting_id)).holders
  holders.first_where(it => it.id == holder_id)?.shares else 1
}

fn Stage.expect_question(self, model: Model, topic: Topic) {
  cast = @casts[Int(topic.event)]
  thread = cast.sam.send(Server.board.thread(cast.meeting_id, @ids[Int(topic)]))
  expect thread.card.status == model.status(topic)
  expect (thread.card.waits_until is not none)
    == (model.status(topic) is :waiting
      and model.days < model.questions[Int(topic)].first_reply_day)
  expect thread.card.backing
    == weigh(model.questions[Int(topic)].backers, model.register(topic.event))
  expect thread.replies.map(reply => reply.standing.tally)
    == model.rounds(topic).map(round => model.tally(topic, round))
}

fn Stage.expect_groups(self, model: Model, event: Event, desk: Desk) {
  cards = desk.threads.map(thread => thread.card).filter(card => card.status is :waiting)
  waiting = Topic.all.filter(topic => topic.event == event and model.status(topic) is :waiting)
  expect desk.groups.size == model.groups.count(group => waiting.has(group[0]))
  for i, topic in waiting {
    members = model.group(topic)
    expect cards[i].can_join_group == model.is_free(topic)
    expect (cards[i].group is none) == members.is_empty()
    label = cards[i].group else continue
    expect cards.filter(card => card.group == label).map(card => card.subject.id)
      == members.map(it => @ids[Int(it)])

    asked = members.map(it => model.questions[Int(it)])
    backers = [0, 1, 2, 3].filter(who => asked.any(it => it.backers.has(who)))
    expect desk.groups.get(label.id)?.backing == weigh(backers, model.register(event))
    expect (desk.groups.get(label.id)?.waits_until is not none)
      == asked.any(it => model.days < it.first_reply_day)
  }
}

fn Stage.expect_meeting(self, model: Model, event: Event) {
  (cast, shares) = (@casts[Int(event)], model.register(event))
  expect cast.sam.send(Server.meetings.one(cast.meeting_id)).register
    == Weight { people: shares.count(it => it > 0), shares: shares.sum() }

  topics = Topic.all.filter(topic => topic.event == event)
  desk = cast.sam.send(Server.board.desk(cast.meeting_id))
  @expect_groups(model, event, desk)
  expect desk.threads.map(it => it.card.subject.id)
    == topics.filter(it => model.status(it) is (:waiting | :returned)).map(it => @ids[Int(it)])

  final = topics.flat_map(topic => {
    model.rounds(topic).filter(it => it.final_shares is not none).map(it => model.tally(topic, it))
  })

  summary = cast.sam.send(Server.report.summary(cast.meeting_id))
  expect summary.cards.map(card => card.status) == topics.map(topic => model.status(topic))
  expect summary.judged_replies == final.size
  expect summary.overall == Tally {
    yes: Weight { people: final.sum(it => it.yes.people), shares: final.sum(it => it.yes.shares) },
    no: Weight { people: final.sum(it => it.no.people), shares: final.sum(it => it.no.shares) },
  }
}

// ## Stories
// Few random stories would get as far as a second reply, so these are steered there between their
// parts.

// Each story draws the kinds of step that it's about, so that the others don't crowd them out.
type PlainStep = Step where not it.is_about_groups()
type GroupStep = Step where it.is_about_groups()

fn Step.is_about_groups(self) -> Bool {
  self is (:group_with(_) | :take_out(_) | :dissolve | :reply_to_group)
}

type OneInFive = Int where 1 <= it <= 5
data MostlyGroups { topic: Topic, roll: OneInFive, usual: GroupStep, rare: PlainStep }

fn MostlyGroups.step(self) -> (Topic, Step) {
  (@topic, if @roll == 5 { @rare } else { @usual })
}

// Everything is compared after each step, since a step mustn't touch another question or meeting.
fn play_story(story: [(Topic, Step)]) {
  play(() => {
    stage = Stage()
    var model = Model {}
    for (topic, step) in story {
      expect stage.perform(topic, step) == model.apply(topic, step)
      for other in Topic.all { stage.expect_question(model, other) }
      for event in Event.all { stage.expect_meeting(model, event) }
    }
  })
}

test "the server agrees with a plain model of one question" (parts: [[PlainStep; 8]; 3])
    with scenarios {
  set_time_limit(5m)
  var steps: List<Step> = [:back(1, true), :back(2, true)]
  steps.extend(parts[0])
  steps.push(:reply)
  steps.extend(parts[1])
  steps.extend([Step.let_a_day_pass, Step.reply])
  steps.extend(parts[2])
  steps.push(:let_a_day_pass)
  play_story(steps.map(step => (Topic.pay, step)))
}

// Each question is reworded under a time to back of its own. Every day, the secretary then tries to
// reply to them all, whatever has been changed meanwhile.
test "the server agrees with a plain model of the time to back" (
  times: [TimeToBack; 4],
  days: [[(Topic, PlainStep); 3]; 4],
) with scenarios {
  set_time_limit(5m)
  var story = List<(Topic, Step)>()
  for topic in Topic.all {
    story.extend([(topic, Step.set_time_to_back(times[Int(topic)])), (topic, Step.reword)])
  }

  for steps in days {
    for (topic, step) in steps { story.push((topic, step)) }
    for topic in Topic.all { story.push((topic, :reply)) }
    story.push((:pay, :let_a_day_pass))
  }

  play_story(story)
}

// In each round, one shareholder judges every reply and then has a holding corrected. That has to
// reach their open verdicts at that meeting, and none at the other.
data Turn {
  judge: Who,
  said_yes: [Bool; 4],
  at: Topic,
  hundreds: Hundreds,
  then: [(Topic, PlainStep); 8],
}

test "the server agrees with a plain model of four questions at two meetings" (
  opening: [(Topic, PlainStep); 6],
  turns: [Turn; 2],
) with scenarios {
  set_time_limit(5m)
  var story = List<(Topic, Step)>()
  for topic in Topic.all {
    for who in 0..3 { story.push((topic, :back(who, true))) }
  }

  for (topic, step) in opening { story.push((topic, step)) }
  for turn in turns {
    for topic in Topic.all {
      story.extend([
        (topic, Step.reply),
        (topic, Step.judge(turn.judge, turn.said_yes[Int(topic)])),
      ])
    }

    story.push((turn.at, :correct(turn.judge, turn.hundreds)))
    for (topic, step) in turn.then { story.push((topic, step)) }
    story.push((:pay, :let_a_day_pass))
  }

  // This outlasts the special meeting's time to judge, and its register.
  story.extend([
    (Topic.pay, Step.let_a_day_pass),
    (Topic.merger, Step.correct(1, 4)),
    (Topic.merger, Step.reply),
  ])
  play_story(story)
}

// The questions get backers and times to back. Each day, the secretary tries to group three of
// them, and then to reply to whatever has become of that group.
data Day { grouped: [Topic; 2], then: [MostlyGroups; 5] }

test "the server agrees with a plain model of groups" (
  time: TimeToBack,
  reworded: Topic,
  backings: [(Topic, Who); 4],
  days: [Day; 3],
) with scenarios {
  set_time_limit(5m)
  var story: List<(Topic, Step)> = [(:pay, :set_time_to_back(time)), (reworded, :reword)]
  for (topic, who) in backings { story.push((topic, :back(who, true))) }
  story.push((:pay, :group_with(:fees)))
  for day in days {
    for other in day.grouped { story.push((:pay, :group_with(other))) }
    story.extend(day.then.map(it => it.step()))
    story.extend([(Topic.pay, Step.reply_to_group), (Topic.debt, Step.reply_to_group)])
    for topic in Topic.all { story.push((topic, :judge(topic.asker, topic is :pay))) }

    story.push((:pay, :let_a_day_pass))
  }

  play_story(story)
}

// Each day, someone backs all that they can, and one question may get a reply. The inspector then
// tries to take them off both registers, and to enter them again on one.
data Departure { who: Who, replied: Topic?, then: [MostlyGroups; 3], returns_to: Topic }

test "the server agrees with a plain model of taking backers off" (
  grouped: Topic,
  days: [Departure; 2],
) with scenarios {
  set_time_limit(5m)
  var story: List<(Topic, Step)> = [(:pay, :group_with(grouped))]
  for day in days {
    // The fund is the only one who has asked nothing at the annual meeting.
    leavers = [day.who, 3]
    for topic in Topic.all {
      for who in leavers { story.push((topic, :back(who, true))) }
    }

    if day.replied is some(topic) {
      story.extend([(topic, Step.reply), (topic, Step.reply_to_group)])
    }

    story.extend(day.then.map(it => it.step()))
    for who in leavers {
      for topic in [Topic.pay, Topic.merger] { story.push((topic, :take_off(who))) }
      story.push((day.returns_to, :enter(who, 2)))
    }

    story.extend([(Topic.debt, Step.reword), (Topic.pay, Step.let_a_day_pass)])
  }

  play_story(story)
}
