// A group's reply, with each of its questions. The mail leads here, so that a backer can judge all
// of theirs on one screen.
import icons { Icon }
import ../../src/board { Thread }
import ../../src/meetings { ListedMeeting }
import ./meeting_layout { InMeeting }
import ./question_card { Backers, Question, StatusBadge }
import ./reply_card { ReplyCard, ReplyWords }

view GroupScreen(meeting_id: Text, id: Text) at "/meetings/{meeting_id}/groups/{id}" in InMeeting {
  live meeting = await Server.meetings.one(meeting_id)
  live group = await Server.board.group(meeting_id, id)
  live mine = @group.threads.filter(thread => thread.card.stake is not :onlooker)
  live others = @group.threads.filter(thread => thread.card.stake is :onlooker)

  <title>{@group.heading}</title>
  <div class="thread">
    <a class="back" href="/meetings/{meeting_id}">
      <Icon name={icons.arrow_left}/> "All questions"
    </a>
    <article class="card reply shared">
      <div class="stack">
        <p class="caption">"The company's heading for {@group.threads.size} questions"</p>
        <h2>{@group.heading}</h2>
        <ReplyWords reply={@group.threads[0].replies[0]}/>
      </div>
    </article>
    <Section title="You backed these, and judge each by itself" threads={@mine} meeting={@meeting}/>
    <Section
      title={
        if @mine.is_empty() { "Each is judged by its own backers" } else { "Also in this group" }
      }
      threads={@others}
      meeting={@meeting}
    />
  </div>
}

view Section(title: Str, threads: List<Thread>, meeting: ListedMeeting) {
  if threads.is_empty() { return }
  <div class="list-section">
    <h2>{title}</h2>
    for thread in threads key thread.card.subject.id {
      card = thread.card
      <article class="card question with-replies is-{card.status.name}">
        <Backers card={card}/>
        <div class="about">
          <StatusBadge status={card.status}/>
          <Question card={card} meeting={meeting} look={:full}/>
          if thread.replies.size > 1 {
            <a href="/meetings/{meeting.id}/questions/{card.subject.id}">"Read its second reply"</a>
          }
        </div>
        <div class="work">
          <ReplyCard card={card} reply={thread.replies[0]} shows_words={false}/>
        </div>
      </article>
    }
  </div>
}
