// The secretary's list of questions to reply to, with those that were sent back at the top.
import calls
import drafts
import icons
import widgets/dialog
import ../../src/board { Card, Thread, WaitingGroup }
import ../../src/groups { Lineup }
import ../../src/meetings { ListedMeeting }
import ../../src/replies
import ./group_card { GroupCard }
import ./group_forms { AddDialog, HeadingDialog, NewGroupDialog }
import ./kept_replies { group_draft, ListForms, question_draft, StrandedReplies }
import ./layout { Empty }
import ./lost_drafts { LostDrafts }
import ./meeting_layout { InMeeting }
import ./question_card { Backers, GroupLabel, Question, StatusBadge }
import ./ranking { desk_order, entries, entry_id, Order, OrderSelect }
import ./reply_card { ReplyCard }
import ./reply_form { GroupReplyForm, ReplyForm }

view DeskScreen(
  meeting_id: Text,
  edit order: Order = :people,
) at "/meetings/{meeting_id}/desk" in InMeeting {
  live meeting = await Server.meetings.one(meeting_id)
  live desk = await Server.board.desk(meeting_id)
  live due = @desk.threads
  live groups = @desk.groups
  live ranked = desk_order(@due, @groups, @order)
  live sent_back = @due.count(thread => thread.card.status is :returned)
  live candidates = @ranked.filter(it => it.card.can_join_group).map(it => it.card)
  live forms = ListForms(meeting_id, @desk)
  live lost = @forms.lost_replies()
  var is_grouping = false
  var adding_to: Text? = none

  <title>"Your list"</title>
  if not @lost.stranded.is_empty() { <StrandedReplies lost={@lost}/> }
  if @due.is_empty() {
    <Empty icon={icons.inbox} title="Nothing to reply to">
      "New questions arrive here, and so does any whose reply fails by people or by shares."
    </Empty>
  } else {
    <div class="row toolbar">
      <p class="summary">
        "{@sent_back} sent back, {@due.size - @sent_back} waiting for a first reply"
      </p>
      <div class="end"><OrderSelect order={edit @order}/></div>
      if @candidates.size >= 2 {
        <button on.click={@is_grouping = true}>"Group similar questions"</button>
      }
    </div>
  }
  for id, entry in entries(@ranked, thread => entry_id(thread.card, @groups)) {
    if @groups.get(id) is some(group) {
      <DeskGroup
        group={group}
        cards={entry.map(thread => thread.card)}
        meeting={@meeting}
        on.add={@adding_to = id}
      />
    } else {
      <DeskItem thread={entry[0]} meeting={@meeting}/>
    }
  }
  if @lost.stranded.is_empty() { <LostDrafts lost={@lost.all}/> }
  if @adding_to is some(id) and @groups.get(id) is some(group) {
    <AddDialog group={group} candidates={@candidates} on.close={@adding_to = none}/>
  }
  if @is_grouping {
    <NewGroupDialog
      meeting_id={meeting_id}
      candidates={@candidates}
      on.close={@is_grouping = false}
    />
  }
}

view DeskGroup(group: WaitingGroup, cards: List<Card>, meeting: ListedMeeting, on.add) {
  live subjects = cards.map(it => it.subject)
  live decision = calls.deciding_on(Lineup { id: group.id, subjects: @subjects })
  var is_writing = drafts.exists(group_draft(group.id))
  var is_renaming = false

  fn dissolve() {
    detail = "Its questions go back on the list by themselves. Any reply that you've begun for it stays here, to copy."
    if await dialog.confirm("Dissolve this group?", detail, accept: "Dissolve it") {
      await Server.groups.dissolve(@decision.seen)
    }
  }

  <GroupCard group={group} cards={cards} meeting={meeting}>
    <footer class="stack">
      <div class="row">
        <button class="small" aria-label="Add questions to {group.heading}" on.click={on.add()}>
          "Add questions"
        </button>
        <button
          class="small"
          aria-label="Change heading of {group.heading}"
          on.click={@is_renaming = true}
        >
          "Change heading"
        </button>
        <button class="small" aria-label="Dissolve {group.heading}" on.click={await dissolve()}>
          "Dissolve"
        </button>
        if not @is_writing {
          <button class="end" aria-label="Reply to {group.heading}" on.click={@is_writing = true}>
            "Reply to all {cards.size}"
          </button>
        }
      </div>
      if @is_writing {
        <GroupReplyForm
          group={group}
          subjects={@subjects}
          on.publish={await Server.replies.publish_to_group(@decision.seen, value)}
        />
      }
    </footer>
  </GroupCard>
  if @is_renaming {
    <HeadingDialog group={group} on.close={@is_renaming = false}/>
  }
}

view DeskItem(thread: Thread, meeting: ListedMeeting) {
  live card = thread.card
  live wording = @card.subject.wording
  var is_writing = drafts.exists(question_draft(thread.card.subject.id, 1))

  <article class="card question with-replies is-{@card.status.name}">
    <Backers card={@card}/>
    <div class="about">
      if @card.status is :returned { <StatusBadge status={@card.status}/> }
      <GroupLabel card={@card}/>
      <Question card={@card} meeting={meeting} look={:full}/>
      if @card.status is :waiting and not @card.can_join_group {
        <p class="byline barred">
          "Its asker took it out of a group, so it can't be grouped again."
        </p>
      }
    </div>
    if @card.status is :waiting and not @is_writing {
      <button aria-label="Reply to {@wording.text}" on.click={@is_writing = true}>"Reply"</button>
    } else {
      <div class="stack work">
        for reply in thread.replies key reply.standing.number {
          <ReplyCard card={@card} reply={reply}/>
        }
        <ReplyForm card={@card} number={thread.replies.size + 1}/>
      </div>
    }
  </article>
}
