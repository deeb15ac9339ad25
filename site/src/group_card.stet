// A group that's waiting for its reply, as one entry in a list. Every question is shown in full, so
// that none can hide behind the heading.
import widgets/dialog
import ../../src/board { Card, WaitingGroup }
import ../../src/groups
import ../../src/meetings { ListedMeeting }
import ./question_card { backed_by, BackerCount, Backers, Question, Wait }

pub view GroupCard(
  group: WaitingGroup,
  cards: List<Card>,
  meeting: ListedMeeting,
  children: view(),
) {
  <article class="card group-card">
    <header class="question">
      <BackerCount people={group.backing.people}/>
      <div class="about">
        <p class="caption">"The company's heading for {cards.size} questions"</p>
        <h3>{group.heading}</h3>
        <p class="byline">
          <span class="total">
            "{backed_by(group.backing, meeting)}, counting each shareholder once"
          </span>
          <Wait until={group.waits_until}/>
        </p>
      </div>
    </header>
    for card in cards key card.subject.id {
      <article class="question member">
        <Backers card={card}/>
        <div class="about"><Question card={card} meeting={meeting} look={:member}/></div>
        if card.may_take_out { <TakeOutButton group_id={group.id} card={card}/> }
      </article>
    }
    children()
  </article>
}

pub view TakeOutButton(group_id: Text, card: Card) {
  fn take_out() {
    if card.stake is :asker {
      detail = "It will get a reply of its own, and can never be grouped again."
      if not await dialog.confirm("Take your question out?", detail, accept: "Take it out") {
        return
      }
    }

    await Server.groups.take_out(group_id, card.subject.id)
  }

  <button
    class="small"
    aria-label="Take out of the group: {card.subject.wording.text}"
    on.click={await take_out()}
  >
    "Take out of the group"
  </button>
}
