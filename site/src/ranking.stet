// The order of the board, and of the secretary's list.
import ../../src/board { Card, Groups, Thread }

pub table Order | label: Str {
  people        | "Most backers"
  shares        | "Most shares"
  newest        | "Newest"
}

pub fn board_order(cards: [Card], groups: Groups, order: Order) -> List<Card> {
  claim is_permutation(result, cards)
  claim every i, upper in result {
    every j, lower in result { j <= i or may_be_above(upper, lower, groups, order) }
  }

  cards.sorted_by(card => rank(card, groups, order))
}

pub fn desk_order(threads: [Thread], groups: Groups, order: Order) -> List<Thread> {
  claim is_permutation(result, threads)
  claim every i, upper in result {
    every j, lower in result {
      j <= i or may_be_above(upper.card, lower.card, groups, order)
    }
  }

  threads.sorted_by(thread => rank(thread.card, groups, order))
}

// Nothing is above a dodged question but another, and those of one status are in the chosen order.
spec fn may_be_above(upper: Card, lower: Card, groups: Groups, order: Order) -> Bool {
  if upper.status != lower.status { return lower.status is not :returned }
  score(upper, groups, order) >= score(lower, groups, order)
}

// A question in a waiting group goes by the group's figures.
spec fn score(card: Card, groups: Groups, order: Order) -> Int {
  group = if card.group is some(label) { groups.get(label.id) } else { none }
  match order {
    :people => group?.backing.people else card.backing.people
    :shares => group?.backing.shares else card.backing.shares
    :newest => (group?.asked_at else card.asked_at).ms()
  }
}

// A key to sort by. It begins with the status, so a question that was sent back comes first in any
// order. The server sends the oldest first, which settles ties.
fn rank(card: Card, groups: Groups, order: Order) -> (Int, Int, Int) {
  group = if card.group is some(label) { groups.get(label.id) } else { none }
  backing = group?.backing else card.backing
  (people, shares) = (backing.people, backing.shares)
  match order {
    :people => (Int(card.status), -people, -shares)
    :shares => (Int(card.status), -shares, -people)
    :newest => (Int(card.status), -(group?.asked_at else card.asked_at).ms(), 0)
  }
}

// A waiting group's questions share an entry, under its id. Any other question has its own.
pub fn entry_id(card: Card, groups: Groups) -> Text {
  if card.group is some(label) and groups.has(label.id) { label.id } else { card.subject.id }
}

// Gathers a sorted list into its entries, in the same order.
pub fn entries<T: Copy + Owned>(items: [T], id_of: fn(T) -> Text) -> Map<Text, List<T>> {
  var gathered = Map<Text, List<T>>()
  for item in items { gathered.get_or_insert(id_of(item), []).push(item) }
  gathered
}

pub view OrderSelect(edit order: Order) {
  <select aria-label="Order" value={edit @order}>
    for choice in Order.all { <option value={choice.name}>{choice.label}</option> }
  </select>
}
