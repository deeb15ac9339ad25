// Percentages that never contradict a result. Plain rounding would show 50.01% as 50%, beside a
// reply that has passed.

// Returns `part` in thousandths of `whole`, or 0 if there's no whole.
pub fn thousandths(part: Int, whole: Int) -> Int {
  require 0 <= part <= whole

  // It's none, half or all only if it's exactly that, and it's on the right side of half.
  claim if whole > 0 {
    (result == 0) == (part == 0)
      and (result == 500) == (2 * part == whole)
      and (result > 500) == (2 * part > whole)
      and (result == 1_000) == (part == whole)
  }

  // It's out by less than a thousandth.
  claim if whole > 0 { (result - 1) * whole < 1_000 * part < (result + 1) * whole }

  if part == 0 { return 0 }
  if part == whole { return 1_000 }
  rest = whole - part
  if part == rest { return 500 }
  nearest = Int((i128(part) * 2_000 + whole) / (i128(whole) * 2))
  if part > rest { nearest.clamp(501, 999) } else { nearest.clamp(1, 499) }
}

// Gives "66.7%" or "50%".
pub fn percent(part: Int, whole: Int) -> Text {
  share = thousandths(part, whole)
  if share % 10 == 0 { "{share / 10}%" } else { "{share / 10}.{share % 10}%" }
}

expect percent(2, 3) == "66.7%" and percent(1, 2) == "50%" and percent(0, 0) == "0%"
expect percent(50_001, 100_000) == "50.1%" and percent(49_999, 100_000) == "49.9%"
expect percent(1, 1_000_000) == "0.1%" and percent(999_999, 1_000_000) == "99.9%"
