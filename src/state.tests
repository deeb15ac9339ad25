// These tests break each rule on purpose. The mutations never do, so nothing else would notice if a
// rule were weakened or removed.

// The sample meeting starts on day 10, and takes questions until day 11.
fn day(number: Int) -> Moment { Moment.epoch() + 24h * number }

fn sample_meeting() -> Meeting {
  Meeting {
    company: "Tern",
    title: "AGM",
    starts_at: day(10),
    questions_close_at: day(11),
    judging_period: :day,
  }
}

fn sample_state() -> State {
  var sample = State {}
  sample.meetings.insert("agm", sample_meeting())
  for id in ["ann", "bo", "cy"] { set_shares(edit sample, id, 100) }
  sample
}

fn set_shares(edit db: State, id: Str, shares: Shares) {
  db.holdings.put(("agm", id), Private(id, Holding {
    shares,
    verified_by: "ines",
    verified_at: day(0),
  }))
}

table role_of(user_id: Str) -> Role {
  "sam"   => :secretary
  "ines"  => :inspector
  "admin" => :admin
  else    => :shareholder
}

// Returns the name of the first rule that this edit of the sample breaks, or "" if it breaks none.
fn broken_by(user_id: Str, on_day: Int = 1, make_edit: fn(edit State)) -> Text {
  before = sample_state()
  var after = copy before, tx = saved_state.fake_tx(user_id, day(on_day), role_of(user_id).rank())
  make_edit(edit after)
  saved_state.run_rules(before, after, edit tx)
  tx.broken_rule.map(rule => "{rule.text()}") else ""
}

test "only an inspector or an admin sets someone else's name" {
  expect broken_by(each("ann", "ines", "admin"), db => db.names.put("ann", "Ann")) == ""
  expect broken_by(each("bo", "sam"), db => db.names.put("ann", "Ann")).contains("else's name")
}

test "only an inspector or an admin sets up a meeting" {
  expect broken_by(each("ines", "admin"), db => db.meetings.put("next", sample_meeting())) == ""
  expect broken_by(each("ann", "sam"), db => db.meetings.put("next", sample_meeting()))
    .contains("sets up a meeting")
}

test "once a meeting has started, its start isn't moved" {
  later = Meeting { ..sample_meeting(), starts_at: day(20) }
  expect broken_by("ines", on_day: 9, db => db.meetings.put("agm", later)) == ""
  expect broken_by("ines", on_day: 10, db => db.meetings.put("agm", later)).contains("isn't moved")
}

test "only an inspector changes a register, and only before its meeting" {
  rule = "only an inspector changes a register, and only before its meeting"
  expect broken_by("ines", on_day: 9, db => set_shares(edit db, each("cy", "di"), 5)) == ""
  expect broken_by("ines", on_day: 10, db => set_shares(edit db, "cy", 5)) == rule
  expect broken_by("ines", on_day: 10, db => db.holdings.remove(("agm", "cy"))) == rule
  expect broken_by(each("cy", "sam", "admin"), db => set_shares(edit db, "cy", 5)) == rule
}
