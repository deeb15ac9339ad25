// The order of the board, and of the secretary's list.
import ../../src/board { Card }

pub table Order | label: Str {
  people        | "Most backers"
  shares        | "Most shares"
  newest        | "Newest"
}

// Whatever the order, the cards are grouped by status, so those that were sent back come first. Of
// two that tie, the older comes first.
pub fn ranked(cards: [Card], order: Order) -> List<Card> {
  cards.sorted_by(card => {
    (people, shares) = (card.backing.people, card.backing.shares)
    match order {
      :people => (Int(card.status), -people, -shares)
      :shares => (Int(card.status), -shares, -people)
      :newest => (Int(card.status), -card.asked_at.ms(), 0)
    }
  })
}
