const start = Moment.epoch()

// Each list has the shares of those who said so.
fn tally(yes: [Int], no: [Int]) -> Tally {
  Tally {
    yes: Weight { people: yes.size, shares: yes.sum() },
    no: Weight { people: no.size, shares: no.sum() },
  }
}

fn final_outcome(yes: [Int], no: [Int]) -> Outcome { tally(yes, no).outcome(10, start, start) }

test "a reply has to pass both tests, and exactly half fails either" {
  expect final_outcome([5, 5], [9]) is :passed
  expect final_outcome([5, 5], [10]) is :failed
  expect final_outcome([900], [1]) is :failed
  expect final_outcome([900], [1, 1]) is :failed
  expect final_outcome([1, 1, 1], [900]) is :failed
}

test "those who don't judge count for nothing" {
  expect final_outcome([1], []) is :passed
  expect final_outcome([], []) is :failed
}

test "judging goes on until its deadline, unless every backer has judged" {
  ends_at = start + 1h
  expect tally([5, 5], []).outcome(3, ends_at, ends_at - 1ms) is :being_judged
  expect tally([5, 5], []).outcome(3, ends_at, ends_at) is :passed
  expect tally([5, 5], [1]).outcome(3, ends_at, start) is :passed
}

test "a question's status follows its replies" {
  expect status(none, none) is :waiting
  expect status(:being_judged, none) is :being_judged
  expect status(:failed, none) is :returned
  expect status(:failed, :being_judged) is :being_judged
  expect status(:failed, :failed) is :unanswered
}
