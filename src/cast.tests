// The people of most scenes, and what they do. The holdings are uneven, so that a count by people
// and a count by shares give different answers.
import calls { Edit, Seen }
import server/scenarios { TestClient }
import ./account { joined }
import ./board { Card }
import ./groups { Heading, Lineup }
import ./meetings { annual_meeting, BackingPeriod, Details }
import ./people { invited }
import ./questions { Wording }
import ./register { entry, Holder, holder_named, new_meeting, Shares }
import ./replies

pub data Cast {
  meeting_id: Text,
  ines: TestClient,  // the inspector
  sam: TestClient,   // the company secretary
  ann: TestClient,   // 100 shares
  bo: TestClient,    // 200 shares
  cy: TestClient,    // 300 shares
  fund: TestClient,  // 4,400 shares
}

pub fn Cast.new() -> Cast {
  ((ines, meeting_id), (sam, _)) = (new_meeting(), invited("sam", :secretary))
  (ann, bo, cy, fund) = (joined("ann"), joined("bo"), joined("cy"), joined("fund"))
  cast = Cast { meeting_id, ines, sam, ann, bo, cy, fund }
  for (name, shares) in [("ann", 100), ("bo", 200), ("cy", 300), ("fund", 4_400)] {
    cast.enter(name, shares)
  }

  cast
}

// The same people at a new meeting, whose register has just these holdings.
pub fn Cast.at_another_meeting(
  self,
  holdings: [(Str, Shares)] = [],
  details: Details = annual_meeting(),
) -> Cast {
  other = Cast { ..self, meeting_id: @ines.send(Server.meetings.add(details)) }
  for (name, shares) in holdings { other.enter(name, shares) }
  other
}

pub fn Cast.set_time_to_back(self, backing_period: BackingPeriod) {
  saved = @ines.send(Server.meetings.one(@meeting_id)).details
  change = Edit.of(saved, Details { ..saved, backing_period })
  _ = @ines.send(Server.meetings.update(@meeting_id, change))
}

pub fn Cast.enter(self, name: Str, shares: Shares) {
  @ines.send(Server.register.enter(@meeting_id, entry(name, shares)))
}

// Their line on the register.
pub fn Cast.holder(self, name: Str) -> Holder { holder_named(@ines, @meeting_id, name) }

pub fn Cast.correct(self, name: Str, shares: Shares) {
  holder = @holder(name)
  _ = @ines.send(Server.register.correct(@meeting_id, holder.id, Edit.of(holder.shares, shares)))
}

// Takes someone off the register, in a call from `who`.
pub fn Cast.take_off(self, who: TestClient, name: Str) {
  holder = @holder(name)
  who.send(Server.register.remove(@meeting_id, holder.id, Seen.of(holder.shares)))
}

// Returns the new question's id.
pub fn Cast.ask(self, asker: TestClient, text: Str, backers: [TestClient] = []) -> Text {
  id = asker.send(Server.questions.ask(@meeting_id, Wording { text }))
  for backer in backers { @back(backer, id) }
  id
}

pub fn Cast.reword(self, asker: TestClient, id: Str, wording: Wording) {
  _ = asker.send(Server.questions.reword(id, Edit.of(@card(id).subject.wording, wording)))
}

pub fn Cast.withdraw(self, asker: TestClient, id: Str) {
  asker.send(Server.questions.withdraw(Seen.of(@card(id).subject)))
}

pub fn Cast.back(self, backer: TestClient, id: Str, is_backed: Bool = true) {
  backer.send(Server.questions.set_backed(Seen.of(@card(id).subject), is_backed))
}

// Returns the new group's id.
pub fn Cast.group(self, heading: Heading, ids: [Text]) -> Text {
  @sam.send(Server.groups.make(@meeting_id, heading, ids))
}

// A group's questions, as the secretary is shown them now.
pub fn Cast.lineup(self, id: Str) -> Seen<Lineup> {
  subjects = @cards().filter(card => card.group?.id == id).map(card => card.subject)
  Seen.of(Lineup { id, subjects })
}

pub fn Cast.dissolve(self, id: Str) { @sam.send(Server.groups.dissolve(@lineup(id))) }

// Writes the reply that's due.
pub fn Cast.reply(self, id: Str, text: Str = "Because.") {
  card = @card(id)
  @sam.send(Server.replies.publish(Seen.of(card.subject), card.status.reply_due() else 0, text))
}

pub fn Cast.reply_to_group(self, id: Str, text: Str = "Because.") {
  @sam.send(Server.replies.publish_to_group(@lineup(id), text))
}

// Gives verdicts on the latest reply.
pub fn Cast.judge(self, id: Str, yes: [TestClient] = [], no: [TestClient] = []) {
  number = @card(id).latest?.number else 1
  for judge in yes { judge.send(Server.replies.judge(id, number, :answered)) }
  for judge in no {
    judge.send(Server.replies.judge(id, number, :missing("The figures.")))
  }
}

pub fn Cast.cards(self) -> List<Card> { @sam.send(Server.board.listing(@meeting_id)).cards }

// A question as the secretary is shown it.
pub fn Cast.card(self, id: Str) -> Card { @card_for(@sam, id) }

pub fn Cast.card_for(self, viewer: TestClient, id: Str) -> Card {
  cards = viewer.send(Server.board.listing(@meeting_id)).cards
  copy (cards.first_where(card => card.subject.id == id) else panic("it isn't on the board"))
}

// The texts of a question's replies, as Ann is shown them.
pub fn Cast.replies_to(self, id: Str) -> List<Text> {
  @ann.send(Server.board.thread(@meeting_id, id)).replies.map(reply => reply.text)
}

pub fn Cast.address_of(self, id: Str) -> Text { "/meetings/{@meeting_id}/questions/{id}" }
