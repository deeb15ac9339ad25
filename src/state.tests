// These tests break each rule on purpose. The mutations never do, so nothing else would notice if a
// rule were weakened or removed.

// The sample meeting starts on day 10, and takes questions until day 11.
fn day(number: Int) -> Moment { Moment.epoch() + 24h * number }

fn sample_meeting() -> Meeting {
  Meeting {
    company: "Tern",
    title: "AGM",
    starts_at: day(10),
    questions_close_at: day(11),
    judging_period: :day,
  }
}

fn sample_state() -> State {
  var sample = State {}
  sample.meetings.insert("agm", sample_meeting())
  for id in ["ann", "bo", "cy", "sam"] { set_shares(edit sample, id, 100) }

  // Ann has asked two questions, and Bo has backed one of them.
  for id in ["lone", "popular"] { ask(edit sample, id, "ann") }
  back(edit sample, "popular", "bo")

  // Ann and Bo back these too. Both replies are being judged until day 2, and Bo has judged both.
  // Ann has judged the second as well, which settles it.
  for id in ["open", "dodged"] {
    ask(edit sample, id, "ann")
    back(edit sample, id, "bo")
    reply(edit sample, id, 1)
    judge(edit sample, id, "bo", :answered)
  }

  judge(edit sample, "dodged", "ann", :missing("All of it."))
  sample
}

fn set_shares(edit db: State, id: Str, shares: Shares, meeting_id: Str = "agm") {
  db.holdings.put((meeting_id, id), Private(id, Holding {
    shares,
    verified_by: "ines",
    verified_at: day(0),
  }))
}

fn ask(edit db: State, id: Str, asker_id: Str) {
  question = Question {
    meeting_id: "agm",
    asker_id,
    text: "Why?",
    background: "",
    asked_at: day(0),
  }

  db.questions.put(id, question)
  back(edit db, id, asker_id)
}

fn reword(edit db: State, id: Str) {
  _ = db.questions.update(id, it => { it.text = "How?" })
}

fn withdraw(edit db: State, id: Str, asker_id: Str) {
  db.backings.remove((id, asker_id))
  db.questions.remove(id)
}

fn back(edit db: State, question_id: Str, id: Str, shares: Shares = 100) {
  db.backings.put((question_id, id), Private(id, Backing { shares }))
}

fn reply(
  edit db: State,
  question_id: Str,
  number: Int,
  text: Str = "Because.",
  author_id: Str = "sam",
) {
  written = Reply { text, author_id, written_at: day(1), judging_ends_at: day(2) }
  db.replies.put((question_id, number), written)
}

fn judge(
  edit db: State,
  question_id: Str,
  id: Str,
  finding: Finding,
  shares: Shares = 100,
  number: Int = 1,
) {
  db.verdicts.put((question_id, number, id), Private(id, Verdict { finding, shares }))
}

table role_of(user_id: Str) -> Role {
  "sam"   => :secretary
  "ines"  => :inspector
  "admin" => :admin
  else    => :shareholder
}

// Returns the name of the first rule that this edit of the sample breaks, or "" if it breaks none.
fn broken_by(
  user_id: Str,
  on_day: Int = 1,
  before: State = sample_state(),
  make_edit: fn(edit State),
) -> Text {
  var after = copy before, tx = saved_state.fake_tx(user_id, day(on_day), role_of(user_id).rank())
  make_edit(edit after)
  saved_state.run_rules(before, after, edit tx)
  tx.broken_rule.map(rule => "{rule.text()}") else ""
}

test "only an inspector or an admin sets someone else's name" {
  expect broken_by(each("ann", "ines", "admin"), db => db.names.put("ann", "Ann")) == ""
  expect broken_by(each("bo", "sam"), db => db.names.put("ann", "Ann")).contains("else's name")
}

test "the account of someone on a register isn't renamed" {
  rule = "the account of someone on a register isn't renamed"
  var before = sample_state()
  for id in ["bo", "di"] { before.names.put(id, "A name") }
  expect broken_by("ines", before: before, db => db.names.put("di", "Di")) == ""
  expect broken_by(each("bo", "ines", "admin"), before: before, db => db.names.put("bo", "Bo"))
    == rule
  expect broken_by("admin", before: before, db => db.names.remove("bo")) == rule
}

test "an invitation is renewed for someone on a register, once in ten minutes" {
  rule = "an invitation is renewed for someone on a register, once in ten minutes"
  var before = sample_state()
  before.renewals.put("ann", day(1) - 10m)
  before.renewals.put("bo", day(1) - 10m + 1ms)
  expect broken_by("", before: before, db => db.renewals.put(each("ann", "cy"), day(1))) == ""
  expect broken_by("", before: before, db => db.renewals.put(each("bo", "di"), day(1))) == rule
  expect broken_by("", before: before, db => db.renewals.put("cy", day(0))) == rule
  expect broken_by("", before: before, db => db.renewals.remove("bo")) == rule
}

test "only an inspector or an admin sets up a meeting" {
  expect broken_by(each("ines", "admin"), db => db.meetings.put("next", sample_meeting())) == ""
  expect broken_by(each("ann", "sam"), db => db.meetings.put("next", sample_meeting()))
    .contains("sets up a meeting")
}

test "once a meeting has started, its start isn't moved" {
  later = Meeting { ..sample_meeting(), starts_at: day(20) }
  expect broken_by("ines", on_day: 9, db => db.meetings.put("agm", later)) == ""
  expect broken_by("ines", on_day: 10, db => db.meetings.put("agm", later)).contains("isn't moved")
}

test "no meeting is deleted" {
  expect broken_by(each("ines", "admin"), db => db.meetings.remove("agm"))
    == "no meeting is deleted"
}

test "only an inspector changes a register, and only before its meeting" {
  rule = "only an inspector changes a register, and only before its meeting"
  expect broken_by("ines", on_day: 9, db => set_shares(edit db, each("cy", "di"), 5)) == ""
  expect broken_by("ines", on_day: 10, db => set_shares(edit db, "cy", 5)) == rule
  expect broken_by("ines", on_day: 10, db => db.holdings.remove(("agm", "cy"))) == rule
  expect broken_by(each("cy", "sam", "admin"), db => set_shares(edit db, "cy", 5)) == rule
}

test "nobody changes a register that they're on" {
  rule = "nobody changes a register that they're on"
  var before = sample_state()
  before.meetings.put("next", sample_meeting())
  set_shares(edit before, "ines", 100)
  holder = each("ines", "cy", "di")
  expect broken_by("ines", before: before, db => set_shares(edit db, holder, 5)) == rule
  expect broken_by("ines", before: before, db => db.holdings.remove(("agm", each("ines", "cy"))))
    == rule
  expect broken_by("ines", before: before, db => set_shares(edit db, "cy", 5, meeting_id: "next"))
    == ""
}

test "a register has no more shares than can be added up" {
  rule = "a register has no more shares than can be added up"

  // With the sample's 400 shares, this leaves room for five more.
  var before = sample_state()
  for number in 1..1_000 { set_shares(edit before, "{number}", 1_000_000_000_000) }
  set_shares(edit before, "fund", 1_000_000_000_000 - 405)
  (id, held) = each(("di", 0), ("cy", 100))
  expect broken_by("ines", before: before, db => set_shares(edit db, id, held + 5)) == ""
  expect broken_by("ines", before: before, db => set_shares(edit db, id, held + 6)) == rule

  set_shares(edit before, "ed", 1_000)
  expect broken_by("ines", before: before, db => set_shares(edit db, "ed", 999)) == ""
  expect broken_by("ines", before: before, db => set_shares(edit db, "ed", 1_001)) == rule
}

test "only a shareholder asks, in their own name and in time" {
  rule = "only a shareholder asks, in their own name and in time"
  expect broken_by("bo", on_day: 10, db => ask(edit db, "new", "bo")) == ""
  expect broken_by("bo", on_day: 11, db => ask(edit db, "new", "bo")) == rule
  expect broken_by("ann", on_day: 11, db => reword(edit db, "lone")) == rule
  expect broken_by("bo", db => ask(edit db, "new", "cy")) == rule

  // Sam is on the register but is the secretary, and Di isn't on it.
  outsider = each("sam", "di")
  expect broken_by(outsider, db => ask(edit db, "new", outsider)) == rule
}

test "no shareholder fills the board" {
  (already, expected) = each(
    (199, ""),
    (200, "no shareholder fills the board"),
    (250, "no shareholder fills the board"),
  )
  var before = sample_state()
  for number in 0..already { ask(edit before, "{number}", "cy") }
  expect broken_by("cy", before: before, db => ask(edit db, "new", "cy")) == expected
  expect broken_by("cy", before: before, db => reword(edit db, "0")) == ""
  expect broken_by("cy", before: before, db => withdraw(edit db, "0", "cy")) == ""
  expect broken_by("bo", before: before, db => ask(edit db, "new", "bo")) == ""
}

test "only its asker changes a question, and only until others rely on it" {
  rule = "only its asker changes a question, and only until others rely on it"
  expect broken_by("ann", db => reword(edit db, "lone")) == ""
  expect broken_by("ann", db => reword(edit db, "popular")) == rule
  expect broken_by("ann", db => db.questions.remove("popular")) == rule
  expect broken_by(each("bo", "sam", "admin"), db => db.questions.remove("lone")) == rule
}

test "a question keeps its meeting and its time of asking" {
  rule = "a question keeps its meeting and its time of asking"
  var before = sample_state()
  before.meetings.put("next", sample_meeting())
  set_shares(edit before, "ann", 5, meeting_id: "next")
  lone = before.questions.get("lone") else panic("it's in the sample")
  moved = each(Question { ..lone, meeting_id: "next" }, Question { ..lone, asked_at: day(1) })
  expect broken_by("ann", before: before, db => db.questions.put("lone", moved)) == rule
}

fn set_wait(edit db: State, id: Str, until: Moment?) {
  _ = db.questions.update(id, it => { it.no_reply_before = until })
}

test "each wording gets its meeting's time to back" {
  rule = "each wording gets its meeting's time to back"
  (period, hours) = each((BackingPeriod.hour, 1), (:day, 24), (:three_days, 72))
  var before = sample_state()
  before.meetings.put("agm", Meeting { ..sample_meeting(), backing_period: period })
  fair = day(1) + 1h * hours
  (until, is_new) = (each(some(fair), some(fair - 1ms), some(fair + 1ms), none), each(false, true))
  expect broken_by("ann", before: before, db => {
    if is_new { ask(edit db, "new", "ann") } else { reword(edit db, "lone") }
    set_wait(edit db, if is_new { "new" } else { "lone" }, until)
  }) == if until == fair { "" } else { rule }

  // Without a new wording, the time stays as it is.
  set_wait(edit before, "lone", day(9))
  expect broken_by("ann", before: before, db => set_wait(edit db, "lone", until)) == rule
}

test "whoever asks a question backs it" {
  rule = "whoever asks a question backs it"

  // With only Bo's backing left, Ann could go on to reword what he had backed.
  expect broken_by("ann", db => db.backings.remove((each("lone", "popular"), "ann"))) == rule
  expect broken_by("bo", db => db.backings.remove(("popular", "bo"))) == ""
  expect broken_by("ann", db => withdraw(edit db, "lone", "ann")) == ""
  expect broken_by("bo", db => {
    ask(edit db, "new", "bo")
    db.backings.remove(("new", "bo"))
  }) == rule
}

test "only a shareholder backs a question, in their own name" {
  rule = "only a shareholder backs a question, in their own name"
  expect broken_by("cy", db => back(edit db, "lone", "cy")) == ""
  expect broken_by("bo", db => back(edit db, "lone", "cy")) == rule
  expect broken_by("ann", db => db.backings.remove(("popular", "bo"))) == rule
  outsider = each("sam", "di")
  expect broken_by(outsider, db => back(edit db, "lone", outsider)) == rule
}

fn take_off(edit db: State, id: Str, backed: [Str]) {
  db.holdings.remove(("agm", id))
  for question_id in backed { db.backings.remove((question_id, id)) }
}

test "a removal takes all of that person's backings at the meeting, and no others" {
  rule = "only a shareholder backs a question, in their own name"
  var before = sample_state()
  for id in ["lone", "popular"] { back(edit before, id, "cy") }
  before.meetings.put("next", sample_meeting())
  for id in ["ann", "cy"] { set_shares(edit before, id, 100, meeting_id: "next") }
  ask(edit before, "later", "ann")
  _ = before.questions.update("later", it => { it.meeting_id = "next" })
  back(edit before, "later", "cy")

  expect broken_by("ines", before: before, db => take_off(edit db, "cy", ["lone", "popular"])) == ""
  expect broken_by("ines", before: before, db => take_off(edit db, "cy", ["lone"]))
    == "a backing follows a change to the register"
  expect broken_by("ines", before: before, db => db.backings.remove(("lone", "cy"))) == rule
  for other in [("popular", "bo"), ("later", "cy")] {
    expect broken_by("ines", before: before, db => {
      take_off(edit db, "cy", ["lone", "popular"])
      db.backings.remove(other)
    }) == rule
  }
}

test "a removal takes no backing from a question that's their own, or that has a reply" {
  var before = sample_state()
  ask(edit before, "third", "cy")
  expect broken_by("ines", before: before, db => take_off(edit db, "cy", ["third"]))
    == "whoever asks a question backs it"
  expect broken_by("ines", db => take_off(edit db, "bo", ["popular", "open", "dodged"]))
    == "a question's backers don't change once it has a reply"
}

test "no backing is left without its question" {
  expect broken_by("ann", db => db.questions.remove("lone"))
    == "no backing is left without its question"
}

test "a backing weighs what the register says" {
  rule = "a backing weighs what the register says"
  expect broken_by("bo", db => back(edit db, each("lone", "popular"), "bo", shares: 101)) == rule
}

test "a backing follows a change to the register" {
  rule = "a backing follows a change to the register"

  // Bo's verdicts are final by day 2, so these break no other rule.
  expect broken_by("ines", on_day: 2, db => set_shares(edit db, "bo", 5)) == rule
  expect broken_by("ines", on_day: 2, db => db.holdings.remove(("agm", "bo"))) == rule
}

test "a question's backers don't change once it has a reply" {
  rule = "a question's backers don't change once it has a reply"
  expect broken_by("cy", db => back(edit db, each("open", "dodged"), "cy")) == rule
  expect broken_by("bo", db => db.backings.remove(("open", "bo"))) == rule
}

test "only the secretary replies, and a reply is never changed" {
  rule = "only the secretary replies, and a reply is never changed"
  expect broken_by("sam", db => reply(edit db, "lone", 1)) == ""
  expect broken_by("sam", db => reply(edit db, "open", 1, text: "Or rather…")) == rule
  expect broken_by("sam", db => db.replies.remove(("open", 1))) == rule
  other = each("ann", "ines", "admin")
  expect broken_by(other, db => reply(edit db, "lone", 1, author_id: other)) == rule
}

test "a reply is published under its author's name" {
  rule = "a reply is published under its author's name"
  var before = sample_state()
  before.names.put("sam", "Sam")
  (name, expected) = each<(Name?, Str)>(("Sam", ""), ("Ann", rule), (none, rule))
  expect broken_by("sam", before: before, db => {
    reply(edit db, "lone", 1)
    _ = db.replies.update(("lone", 1), it => { it.author_name = name })
  }) == expected
}

test "an unsigned reply keeps the name that it shows" {
  rule = "an unsigned reply keeps the name that it shows"
  var db = sample_state()
  db.names.put("dep", "Dep")
  reply(edit db, "lone", 1, author_id: "dep")
  expect broken_by("ines", before: db, it => it.names.put("dep", "Northgate")) == rule
  expect broken_by("ines", before: db, it => it.names.remove("dep")) == rule
  expect broken_by("ines", before: db, it => it.former_names.put("dep", "Northgate")) == rule

  for name in [some(Name("Northgate")), none, some("Southgate")] {
    expect broken_by("ines", before: db, it => it.set_name("dep", name)) == ""
    db.set_name("dep", name)
    expect db.names.get("dep") == name
    expect db.replies.get(("lone", 1)) is some(unsigned) and db.name_on(unsigned) == "Dep"
  }

  expect broken_by("ines", before: db, it => it.former_names.remove("dep")) == rule
}

test "only a reply that has failed gets one more" {
  rule = "only a reply that has failed gets one more"
  expect broken_by("sam", db => reply(edit db, "dodged", 2)) == ""
  expect broken_by("sam", db => reply(edit db, "dodged", 3)) == rule

  // On day 1 "open" is being judged, and by day 2 it has passed.
  expect broken_by("sam", on_day: each(1, 2), db => reply(edit db, each("lone", "open"), 2)) == rule
}

test "a first reply waits for the time to back" {
  (until, expected) = each((day(1), ""), (day(1) + 1ms, "a first reply waits for the time to back"))
  var before = sample_state()
  for id in ["lone", "dodged"] { set_wait(edit before, id, until) }
  expect broken_by("sam", before: before, db => reply(edit db, "lone", 1)) == expected
  expect broken_by("sam", before: before, db => reply(edit db, "dodged", 2)) == ""
}

test "a reply is judged for as long as its meeting says" {
  rule = "a reply is judged for as long as its meeting says"
  (period, hours) = each((JudgingPeriod.hour, 1), (:day, 24), (:three_days, 72), (:week, 168))
  var before = sample_state()
  before.meetings.put("agm", Meeting { ..sample_meeting(), judging_period: period })
  key = each(("lone", 1), ("dodged", 2))
  ends_at = day(1) + 1h * hours
  fair = Reply { text: "Because.", author_id: "sam", written_at: day(1), judging_ends_at: ends_at }
  expect broken_by("sam", before: before, db => db.replies.put(key, fair)) == ""
  for unfair in [
    Reply { ..fair, judging_ends_at: day(1) },
    Reply { ..fair, judging_ends_at: ends_at - 1ms },
    Reply { ..fair, judging_ends_at: ends_at + 1ms },
    Reply { ..fair, written_at: day(0) },
    Reply { ..fair, written_at: day(1) - 1h * hours, judging_ends_at: day(1) },
  ] {
    expect broken_by("sam", before: before, db => db.replies.put(key, unfair)) == rule
  }
}

test "a new reply is open for judging, and has no verdicts yet" {
  var before = sample_state()
  judge(edit before, "popular", "bo", :answered)
  expect broken_by("sam", before: before, db => reply(edit db, "popular", 1))
    == "a new reply is open for judging, and has no verdicts yet"
}

test "only a question's backers judge, each for themselves" {
  rule = "only a question's backers judge, each for themselves"
  expect broken_by("ann", db => judge(edit db, "open", "ann", :answered)) == ""
  expect broken_by("cy", db => judge(edit db, "open", "cy", :answered)) == rule
  expect broken_by("bo", db => judge(edit db, "open", "ann", :answered)) == rule
  expect broken_by("bo", db => db.verdicts.remove(("open", 1, "bo"))) == rule
  expect broken_by(each("ann", "ines"), db => judge(edit db, "open", "bo", :missing("?"))) == rule
}

test "no verdict changes once judging is over" {
  rule = "no verdict changes once judging is over"
  expect broken_by("ann", on_day: 2, db => judge(edit db, "open", "ann", :answered)) == rule
  expect broken_by("ann", db => judge(edit db, "dodged", "ann", :answered)) == rule
}

test "a verdict weighs what the register says, until judging is over" {
  rule = "a verdict weighs what the register says, until judging is over"
  expect broken_by("ann", db => judge(edit db, "open", "ann", :answered, shares: 101)) == rule
  expect broken_by("ines", db => judge(edit db, "open", "bo", :answered, shares: 1)) == rule

  // This correction leaves Bo's verdicts alone, which is right only once they're final.
  on_day = each(1, 2)
  broken = broken_by("ines", on_day: on_day, db => {
    set_shares(edit db, "bo", 5)
    for id in ["popular", "open", "dodged"] { back(edit db, id, "bo", shares: 5) }
  })

  expect broken == if on_day == 1 { rule } else { "" }
}

test "a correction has to reach a verdict on a second reply, and leave the first alone" {
  var before = sample_state()
  reply(edit before, "dodged", 2)
  judge(edit before, "dodged", "ann", :answered, number: 2)
  (numbers, expected) = each(
    (List<Int>(), "a verdict weighs what the register says, until judging is over"),
    ([2], ""),
    ([1, 2], "no verdict changes once judging is over"),
  )
  broken = broken_by("ines", before: before, db => {
    set_shares(edit db, "ann", 5)
    for id in ["lone", "popular", "open", "dodged"] { back(edit db, id, "ann", shares: 5) }
    if numbers.has(1) {
      judge(edit db, "dodged", "ann", :missing("All of it."), shares: 5)
    }

    if numbers.has(2) {
      judge(edit db, "dodged", "ann", :answered, shares: 5, number: 2)
    }
  })

  expect broken == expected
}

test "a reply fixes its question, and can't be judged by its author" {
  var replied = sample_state()
  reply(edit replied, "lone", 1, author_id: "ann")
  expect broken_by("ann", before: replied, db => reword(edit db, "lone"))
    .contains("until others rely on it")
  expect broken_by("ann", before: replied, db => judge(edit db, "lone", "ann", :answered))
    .contains("only a question's backers judge")
}

// ## Groups

fn group(edit db: State, group_id: Str, ids: [Str]) {
  db.groups.put(group_id, Group { meeting_id: "agm", heading: "Pay" })
  for id in ids { db.placements.put(id, :in_group(group_id)) }
}

// Ann's "lone" and Cy's "third" are a pair, and "popular" is free.
fn with_pair() -> State {
  var sample = sample_state()
  ask(edit sample, "third", "cy")
  group(edit sample, "pair", ["lone", "third"])
  sample
}

fn rename(edit db: State, group_id: Str) {
  _ = db.groups.update(group_id, it => { it.heading = "Wages" })
}

const whole = "a group has 2 to 20 questions of its meeting, with one first reply"

test "only the secretary changes a group, unless an asker leaves it" {
  rule = "only the secretary changes a group, unless an asker leaves it"
  (who, expected) = each(("sam", ""), ("bo", rule), ("ines", rule), ("admin", rule))
  expect broken_by(who, db => group(edit db, "pair", ["lone", "popular"])) == expected
  expect broken_by(who, before: with_pair(), db => rename(edit db, "pair")) == expected
  expect broken_by(who, before: with_pair(), db => db.dissolve("pair")) == expected
  expect broken_by("ann", before: with_pair(), db => group(edit db, "pair", ["popular"])) == rule

  // Cy can end a group of two by leaving it, but not one of three.
  var before = with_pair()
  for outcome in ["", rule] {
    expect broken_by("cy", before: before, db => {
      reword(edit db, "third")
      db.dissolve("pair")
    }) == outcome

    group(edit before, "pair", ["popular"])
  }
}

test "no grouping changes once there's a reply" {
  rule = "no grouping changes once there's a reply"
  expect broken_by("sam", db => group(edit db, "pair", ["open", "dodged"])) == rule
  var before = with_pair()
  for id in ["lone", "third"] { reply(edit before, id, 1) }
  expect broken_by("sam", before: before, db => rename(edit db, "pair")) == rule
  expect broken_by("sam", before: before, db => db.dissolve("pair")) == rule
  expect broken_by("sam", before: before, db => group(edit db, "pair", ["popular"])) == whole
}

test "a question that's reworded or withdrawn leaves its group" {
  rule = "a question that's reworded or withdrawn leaves its group"
  expect broken_by("cy", before: with_pair(), db => reword(edit db, "third")) == rule
  expect broken_by("cy", before: with_pair(), db => withdraw(edit db, "third", "cy")) == rule
}

test "a question that its asker took out of a group stays out" {
  rule = "a question that its asker took out of a group stays out"
  for (who, expected) in [("ann", ""), ("sam", rule)] {
    expect broken_by(who, before: with_pair(), db => {
      db.leave_group("lone")
      db.placements.put("lone", :taken_out)
    }) == expected
  }

  var before = with_pair()
  before.placements.put("popular", :taken_out)
  expect broken_by("sam", before: before, db => group(edit db, "pair", ["popular"])) == rule
  expect broken_by(each("ann", "sam"), before: before, db => db.placements.remove("popular"))
    == rule
}

test "a group has 2 to 20 questions of its meeting" {
  var before = with_pair()
  ids = List.filled_by(21, i => "{i}")
  for id in ids { ask(edit before, id, "cy") }
  for (size, expected) in [(0, whole), (1, whole), (2, ""), (20, ""), (21, whole)] {
    expect broken_by(
      "sam",
      before: before,
      db => group(edit db, "new", ids[..size].map(it => it[..])),
    ) == expected
  }

  expect broken_by("sam", before: before, db => db.placements.remove("lone")) == whole
  expect broken_by("sam", before: before, db => db.groups.remove("pair")) == whole
  expect broken_by("sam", before: before, db => group(edit db, "pair", ["unasked"])) == whole
  elsewhere = Group { meeting_id: "next", heading: "Pay" }
  expect broken_by("sam", before: before, db => db.groups.put("pair", elsewhere)) == whole
}

test "a group's questions get the same first reply, or none does" {
  (other, expected) = each<(Str?, Str)>(("Because.", ""), ("No.", whole), (none, whole))
  expect broken_by("sam", before: with_pair(), db => {
    reply(edit db, "lone", 1)
    if other is some(text) { reply(edit db, "third", 1, text: text) }
  }) == expected
}

// ## The rows that a release starts with
// `State.rules` would refuse these edits first, so they're tested as a start would find them.

fn fits_together(make_edit: fn(edit State)) -> Bool {
  var rows = sample_state()
  make_edit(edit rows)
  askers_back(State {}, rows)
    and backings_match_register(State {}, rows)
    and replies_have_a_place(State {}, rows)
    and verdicts_have_a_place(State {}, rows)
    and groups_fit_together(State {}, rows)
}

test "saved rows that don't fit together are found" {
  expect fits_together(_ => {})
  expect not fits_together(db => db.backings.remove(("popular", "ann")))
  expect not fits_together(db => set_shares(edit db, "bo", 5))
  expect not fits_together(db => reply(edit db, "unasked", 1))
  expect not fits_together(db => reply(edit db, "lone", 2))
  expect not fits_together(db => judge(edit db, "popular", "bo", :answered))
  expect not fits_together(db => judge(edit db, "open", "cy", :answered))
  expect not fits_together(db => group(edit db, "pair", ["lone", "open"]))
  forged = Private("bo", Verdict { finding: :answered, shares: 100 })
  expect not fits_together(db => db.verdicts.put(("open", 1, "ann"), forged))
}

// ## Adding up

// One id begins with the other, so a total that went by a prefix would take in both.
type Parent = q | q1
type Person = ann | bo | cy
type ReplyNumber = Int where 1 <= it <= 2

type Kind = holding | backing | verdict(ReplyNumber)

// This sets a row, or removes it if there are no shares. Only a verdict has a use for `is_yes`.
data RowEdit { kind: Kind, parent: Parent, who: Person, shares: Shares?, is_yes: Bool }

fn apply(edit db: State, row: RowEdit) {
  (parent, who) = (row.parent.name, row.who.name)
  finding: Finding = if row.is_yes { :answered } else { :missing("All.") }
  match (row.kind, row.shares) {
    (:holding, some(shares)) => set_shares(edit db, who, shares, meeting_id: parent)
    (:holding, none) => db.holdings.remove((parent, who))
    (:backing, some(shares)) => back(edit db, parent, who, shares: shares)
    (:backing, none) => db.backings.remove((parent, who))
    (:verdict(number), some(shares)) =>
      judge(edit db, parent, who, finding, shares: shares, number: number)
    (:verdict(number), none) => db.verdicts.remove((parent, number, who))
  }
}

fn plain_weight(rows: [RowEdit]) -> Weight {
  Weight { people: rows.size, shares: rows.sum(row => row.shares else panic("it was removed")) }
}

test "every total is the sum of its rows, however they were edited" (edits: List<RowEdit>) {
  var db = State {}, rows = List<RowEdit>()
  for next in edits {
    apply(edit db, next)
    rows.retain(row => (row.kind, row.parent, row.who) != (next.kind, next.parent, next.who))
    if next.shares is not none { rows.push(next) }
    for parent in Parent.all {
      own = rows.filter(row => row.parent == parent)
      expect db.register_weight(parent.name)
        == plain_weight(own.filter(row => row.kind is :holding))
      expect db.backing_weight(parent.name) == plain_weight(own.filter(row => row.kind is :backing))
      for number in 1..=2 {
        verdicts = own.filter(row => row.kind == :verdict(number))
        expect db.tally(parent.name, number) == Tally {
          yes: plain_weight(verdicts.filter(row => row.is_yes)),
          no: plain_weight(verdicts.filter(row => not row.is_yes)),
        }
      }
    }
  }
}

test "one share decides a reply, among a thousand of the largest holdings" {
  var db = State {}
  reply(edit db, "q", 1)
  for i in 0..1_000 {
    finding: Finding = if i < 500 { :answered } else { :missing("All.") }
    judge(edit db, "q", "{i}", finding, shares: 1_000_000_000_000)
  }

  // The headcount is 502 to 501.
  (against, status) = each((1, Status.answered), (2, Status.returned))
  for id in ["ann", "bo"] { judge(edit db, "q", id, :answered, shares: 1) }
  judge(edit db, "q", "cy", :missing("All."), shares: against)
  expect db.tally("q", 1).yes == Weight { people: 502, shares: 500_000_000_000_002 }
  expect db.status("q", day(2)) == status
}
