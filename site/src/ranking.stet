// The order of the board, and of the secretary's list.
import ../../src/board { Card, Thread }

pub table Order | label: Str {
  people        | "Most backers"
  shares        | "Most shares"
  newest        | "Newest"
}

pub fn board_order(cards: [Card], order: Order) -> List<Card> {
  claim is_permutation(result, cards)
  claim every i, upper in result {
    every j, lower in result { j <= i or may_be_above(upper, lower, order) }
  }

  cards.sorted_by(card => rank(card, order))
}

pub fn desk_order(threads: [Thread], order: Order) -> List<Thread> {
  claim is_permutation(result, threads)
  claim every i, upper in result {
    every j, lower in result { j <= i or may_be_above(upper.card, lower.card, order) }
  }

  threads.sorted_by(thread => rank(thread.card, order))
}

// Nothing is above a dodged question but another, and those of one status are in the chosen order.
spec fn may_be_above(upper: Card, lower: Card, order: Order) -> Bool {
  if upper.status != lower.status { return lower.status is not :returned }
  match order {
    :people => upper.backing.people >= lower.backing.people
    :shares => upper.backing.shares >= lower.backing.shares
    :newest => upper.asked_at.ms() >= lower.asked_at.ms()
  }
}

// A key to sort by. It begins with the status, so a question that was sent back comes first in any
// order. The server sends the oldest first, which settles ties.
fn rank(card: Card, order: Order) -> (Int, Int, Int) {
  (people, shares) = (card.backing.people, card.backing.shares)
  match order {
    :people => (Int(card.status), -people, -shares)
    :shares => (Int(card.status), -shares, -people)
    :newest => (Int(card.status), -card.asked_at.ms(), 0)
  }
}

pub view OrderSelect(edit order: Order) {
  <select aria-label="Order" value={edit @order}>
    for choice in Order.all { <option value={choice.name}>{choice.label}</option> }
  </select>
}
