// A meeting's questions, with those that were dodged at the top.
import icons { Icon }
import widgets/tabs
import ../../share/judging { Status }
import ../../src/board { Card, Groups }
import ../../src/meetings
import ./group_card { GroupCard }
import ./layout { Empty }
import ./meeting_layout { InMeeting }
import ./question_card { mentions, QuestionCard }
import ./question_forms { AskDialog }
import ./ranking { board_order, entries, entry_id, Order, OrderSelect }

table Filter | label: Str {
  everything | "All"
  mine       | "Backed by you"
  to_judge   | "To judge"
}

fn Filter.keeps(self, card: Card) -> Bool {
  match self {
    :everything => true
    :mine => card.stake is not :onlooker
    :to_judge => card.awaits_my_verdict
  }
}

table heading(status: Status) -> Str {
  :returned     => "Sent back for one more reply"
  :waiting      => "Waiting for a reply"
  :being_judged => "Being judged"
  :unanswered   => "Not answered after two replies"
  :answered     => "Answered"
}

view BoardScreen(
  meeting_id: Text,
  edit show: Filter = :everything,
  edit search: Text = "",
  edit order: Order = :people,
) at "/meetings/{meeting_id}" in InMeeting {
  live meeting = await Server.meetings.one(meeting_id)
  live listing = await Server.board.listing(meeting_id)
  live cards = @listing.cards
  live groups = @listing.groups
  live found = @cards.filter(card => mentions(card, @search))
  live wanted =
    Set.of(@found.filter(card => @show.keeps(card)).map(card => entry_id(card, @groups)))
  live shown =
    board_order(@cards.filter(card => @wanted.has(entry_id(card, @groups))), @groups, @order)
  live to_judge = @cards.count(card => card.awaits_my_verdict)
  var is_asking = false

  <title>{@meeting.details.title}</title>
  if @to_judge > 0 and @show is not :to_judge {
    <div class="alert primary row">
      <p>"{@to_judge.with_noun("reply is", "replies are")} waiting for your verdict."</p>
      <button class="link" on.click={(@show, @search) = (:to_judge, "")}>"Show me"</button>
    </div>
  }
  <div class="row toolbar">
    if @meeting.my_shares is not none {
      <tabs.Tabs
        id="show"
        aria-label="Show"
        items={Filter.all}
        selected={@show}
        on.select={@show = value}
      >
        view label(filter) {
          "{filter.label} ({@found.count(card => filter.keeps(card))})"
        }
      </tabs.Tabs>
    }
    <input type="search" aria-label="Search" placeholder="Search questions" value={edit @search}/>
    <OrderSelect order={edit @order}/>
    if @meeting.my_shares is not none and @meeting.takes_questions {
      <button class="primary end" on.click={@is_asking = true}>
        <Icon name={icons.plus}/>
        "Ask a question"
      </button>
    }
  </div>
  <UnderTabs has_tabs={@meeting.my_shares is not none}>
    <ByStatus
      cards={@shown}
      groups={@groups}
      meeting={@meeting}
      is_filtered={not @cards.is_empty()}
    />
  </UnderTabs>
  if @is_asking {
    <AskDialog meeting_id={meeting_id} on.close={@is_asking = false}/>
  }
}

// Only a shareholder has filters.
view UnderTabs(has_tabs: Bool, children: view()) {
  if has_tabs { <tabs.Panel id="show">children()</tabs.Panel> } else { children() }
}

view ByStatus(
  cards: List<Card>,
  groups: Groups,
  meeting: meetings.ListedMeeting,
  is_filtered: Bool,
) {
  if cards.is_empty() and is_filtered {
    <Empty icon={icons.search} title="Nothing here">
      "No question fits that search or filter."
    </Empty>
  } else if meeting.register.people == 0 {
    <Empty icon={icons.users} title="Nobody is on the register yet">
      "Questions can begin once an inspector has entered the shareholders. An admin invites the inspector, under People."
    </Empty>
  } else if cards.is_empty() {
    <Empty icon={icons.messages_square} title="No questions yet">
      "Shareholders ask questions here and back the ones they care about. The backers then judge the company's reply."
    </Empty>
  }
  for status in Status.all {
    listed = cards.filter(card => card.status == status)
    if listed.is_empty() { continue }
    <div class="list-section">
      <h2>"{heading(status)} " <span class="muted">"{listed.size}"</span></h2>
      for id, entry in entries(listed, card => entry_id(card, groups)) {
        if groups.get(id) is some(group) {
          <GroupCard group={group} cards={entry} meeting={meeting}/>
        } else {
          <QuestionCard card={entry[0]} meeting={meeting}/>
        }
      }
    </div>
  }
}
