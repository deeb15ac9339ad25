// One question, with its replies and how they were judged.
import calls
import icons { Icon }
import router
import widgets/dialog
import ../../share/judging { Status }
import ../../src/account
import ../../src/board { Card, Companions, Label }
import ../../src/meetings { ListedMeeting }
import ../../src/questions
import ./group_card { TakeOutButton }
import ./meeting_layout { InMeeting }
import ./question_card { Backers, GroupLabel, Question, StatusBadge, Wait }
import ./question_forms { RewordDialog }
import ./reply_card { ReplyCard }
import ./reply_form { ReplyForm }

view QuestionScreen(
  meeting_id: Text,
  id: Text,
) at "/meetings/{meeting_id}/questions/{id}" in InMeeting {
  live meeting = await Server.meetings.one(meeting_id)
  live thread = await Server.board.thread(meeting_id, id)
  live companions = await Server.board.companions(id)
  live card = @thread.card

  <title>{@card.subject.wording.text}</title>
  <div class="thread">
    <a class="back" href="/meetings/{meeting_id}">
      <Icon name={icons.arrow_left}/> "All questions"
    </a>
    <article class="card question is-{@card.status.name}">
      <Backers card={@card}/>
      <div class="about">
        <StatusBadge status={@card.status}/>
        <Question card={@card} meeting={@meeting} look={:page}/>
        if @card.may_change { <AskerButtons card={@card} meeting={@meeting}/> }
      </div>
    </article>
    if @card.group is some(label) {
      <InGroup meeting_id={meeting_id} card={@card} label={label} companions={@companions}/>
    }
    for reply in @thread.replies key reply.standing.number {
      <ReplyCard card={@card} reply={reply}/>
    }
    if @thread.may_reply {
      <div class="card"><ReplyForm card={@card} number={@thread.replies.size + 1}/></div>
    } else if what_comes_next(@card.status) is some(next) {
      <p class="alert">{next}</p>
    } else if @card.status is :being_judged and @card.stake is :onlooker {
      <p class="alert">
        "Only those who backed this question before the company replied can judge."
      </p>
    }
  </div>
}

table what_comes_next(status: Status) -> Str? {
  :waiting    => "The company hasn't replied yet. Only those who back this question before it does can judge the reply."
  :returned   => "This is back at the top of the secretary's list for one more reply, which the same backers will judge afresh."
  :unanswered => "Neither reply satisfied the backers, so the report lists this question as not answered."
  else        => none
}

view InGroup(meeting_id: Text, card: Card, label: Label, companions: Companions) {
  live me = Server.account.me()

  <div class="card about companions">
    <GroupLabel card={card}/>
    <ul aria-label="The other questions in this group">
      for other in companions.others {
        <li><a href="/meetings/{meeting_id}/questions/{other.id}">{other.text}</a></li>
      }
    </ul>
    <p class="byline">
      if card.status is :waiting {
        <span>
          "The company will write one reply to the group, and each question's backers judge it for their own."
        </span>
        <Wait until={companions.waits_until}/>
        if @me?.duties.has(:reply) == true {
          <a href="/meetings/{meeting_id}/desk">"Reply to the group on your list"</a>
        }
      } else {
        <a href="/meetings/{meeting_id}/groups/{label.id}">
          "See the reply with all of its questions"
        </a>
      }
    </p>
    if card.may_take_out { <TakeOutButton group_id={label.id} card={card}/> }
  </div>
}

view AskerButtons(card: Card, meeting: ListedMeeting) {
  live decision = calls.deciding_on(card.subject)
  var is_rewording = false

  fn withdraw() {
    if await dialog.confirm(
      "Withdraw your question?",
      accept: "Withdraw it",
      is_destructive: true,
    ) {
      await Server.questions.withdraw(@decision.seen)
      router.replace("/meetings/{meeting.id}")
    }
  }

  <div class="row">
    if meeting.takes_questions {
      <button class="small" on.click={@is_rewording = true}>"Reword"</button>
    }
    <button class="small" on.click={await withdraw()}>"Withdraw"</button>
  </div>
  if @is_rewording {
    <RewordDialog subject={card.subject} on.close={@is_rewording = false}/>
  }
}
