// The order of the board, and of the secretary's list.
import ../../src/board { Card }

pub table Order | label: Str {
  people        | "Most backers"
  shares        | "Most shares"
  newest        | "Newest"
}

// A key to sort by. It begins with the status, so a question that was sent back comes first in any
// order. The server sends the oldest first, which settles ties.
pub fn rank(card: Card, order: Order) -> (Int, Int, Int) {
  (people, shares) = (card.backing.people, card.backing.shares)
  match order {
    :people => (Int(card.status), -people, -shares)
    :shares => (Int(card.status), -shares, -people)
    :newest => (Int(card.status), -card.asked_at.ms(), 0)
  }
}

pub view OrderSelect(edit order: Order) {
  <select aria-label="Order" value={edit @order}>
    for choice in Order.all { <option value={choice.name}>{choice.label}</option> }
  </select>
}
