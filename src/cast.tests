// The people of most scenes, and what they do. The holdings are uneven, so that a count by people
// and a count by shares give different answers.
import calls { Seen }
import server/scenarios { TestClient }
import ./account { joined }
import ./board { Card }
import ./people { invited }
import ./questions { Wording }
import ./register { entry, new_meeting }

pub data Cast {
  meeting_id: Text,
  ines: TestClient,  // the inspector
  sam: TestClient,   // the company secretary
  ann: TestClient,   // 100 shares
  bo: TestClient,    // 200 shares
  cy: TestClient,    // 300 shares
  fund: TestClient,  // 4,400 shares
}

pub fn Cast.new() -> Cast {
  ((ines, meeting_id), (sam, _)) = (new_meeting(), invited("sam", :secretary))
  (ann, bo, cy, fund) = (joined("ann"), joined("bo"), joined("cy"), joined("fund"))
  for (name, shares) in [("ann", 100), ("bo", 200), ("cy", 300), ("fund", 4_400)] {
    ines.send(Server.register.enter(meeting_id, entry(name, shares)))
  }

  Cast { meeting_id, ines, sam, ann, bo, cy, fund }
}

// Returns the new question's id.
pub fn Cast.ask(self, asker: TestClient, text: Str, backers: [TestClient] = []) -> Text {
  id = asker.send(Server.questions.ask(@meeting_id, Wording { text }))
  for backer in backers { @back(backer, id) }
  id
}

pub fn Cast.back(self, backer: TestClient, id: Str, is_backed: Bool = true) {
  backer.send(Server.questions.set_backed(Seen.of(@card(id).subject), is_backed))
}

// A question as the secretary is shown it.
pub fn Cast.card(self, id: Str) -> Card { @card_for(@sam, id) }

pub fn Cast.card_for(self, viewer: TestClient, id: Str) -> Card {
  cards = viewer.send(Server.board.cards(@meeting_id))
  copy (cards.first_where(card => card.subject.id == id) else panic("it isn't on the board"))
}
