// A group of shareholders, measured in both of the ways that count.
pub data Weight { people: Int = 0, shares: Int = 0 }

pub fn Weight.plus(self, other: Weight) -> Weight {
  Weight { people: @people + other.people, shares: @shares + other.shares }
}
