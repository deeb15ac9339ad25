// One question on the board, and the parts of it that other screens show too.
import calls
import icons { Icon }
import locale
import text_search
import widgets/relative_time { RelativeTime }
import ../../share/judging { Status }
import ../../share/percent { percent }
import ../../share/weight { Weight }
import ../../src/board { Card, Standing }
import ../../src/meetings { ListedMeeting }
import ../../src/questions
import ./meters { Meters }
import ./words { counted }

pub view QuestionCard(card: Card, meeting: ListedMeeting) {
  <article class="card question is-{card.status.name}">
    <Backers card={card}/>
    <div class="about">
      <GroupLabel card={card}/>
      <Question card={card} meeting={meeting} look={:brief}/>
      if card.awaits_my_verdict {
        <a class="button small primary" href="/meetings/{meeting.id}/questions/{card.subject.id}">
          "Judge the reply"
        </a>
      }
    </div>
    if card.latest is some(standing) {
      <Meters
        tally={standing.tally}
        caption={caption(standing)}
        is_final={standing.outcome is not :being_judged}
      />
    }
  </article>
}

pub fn mentions(card: Card, search: Str) -> Bool {
  text = "{card.subject.wording.text} {card.subject.wording.background} {card.asker} {card.group?.heading else ""}"
  search.split(' ').all(word => text_search.contains(text, word))
}

pub fn caption(standing: Standing) -> Text {
  reply = if standing.number == 1 { "the reply" } else { "the second reply" }
  "Satisfied with {reply}{if standing.outcome is :being_judged { ", so far" } else { "" }}"
}

// The number of backers, which is a button for those who may join them or leave.
pub view Backers(card: Card) {
  live decision = calls.deciding_on(card.subject)
  live is_backed = card.stake is not :onlooker
  live people = card.backing.people

  if card.may_back {
    <button
      class="plain backers"
      class.mine={@is_backed}
      aria-label="Back {card.subject.wording.text}"
      aria-pressed={@is_backed}
      on.click={await Server.questions.set_backed(@decision.seen, not @is_backed)}
    >
      <Icon name={if @is_backed { icons.check } else { icons.chevron_up }}/>
      <strong>{@people.with_commas()}</strong>
      <small>
        if @is_backed { "Backed" } else { "Back it" }
      </small>
    </button>
  } else {
    <BackerCount people={@people} is_mine={@is_backed}/>
  }
}

pub view BackerCount(people: Int, is_mine: Bool = false) {
  <div class="backers" class.mine={is_mine}>
    <strong>{people.with_commas()}</strong>
    <small>
      if people == 1 { "backer" } else { "backers" }
    </small>
  </div>
}

pub view GroupLabel(card: Card) {
  if card.group is some(label) {
    <p class="label">"Grouped by the company under " <strong>{label.heading}</strong></p>
  }
}

// A `brief` question has its background cut to two lines. A `member` is under its group's heading,
// and a `page` is the question's own, so it has no link.
pub type Look = brief | full | member | page

// A question's heading, background and byline, wherever it's shown.
pub view Question(card: Card, meeting: ListedMeeting, look: Look) {
  wording = card.subject.wording
  address: Href = "/meetings/{meeting.id}/questions/{card.subject.id}"

  match look {
    :page => <h2>{wording.text}</h2>
    :brief | :full => <h3><a href={address}>{wording.text}</a></h3>
    :member => <h4><a href={address}>{wording.text}</a></h4>
  }
  if not wording.background.is_blank() {
    <p class={if look is :brief { "excerpt" } else { "prose" }}>
      {wording.background}
    </p>
  }
  <p class="byline">
    <span>
      "Asked by {if card.stake is :asker { "you" } else { card.asker }} "
      <TimeAgo at={card.asked_at}/>
    </span>
    <span class="backing">{backed_by(card.backing, meeting)}</span>
    if card.stake is :backer and not card.may_back { <span>"You backed it"</span> }

    // A group gives one time for all of its questions.
    if card.group is none { <Wait until={card.waits_until}/> }
  </p>
}

pub fn backed_by(backing: Weight, meeting: ListedMeeting) -> Text {
  // The two totals come from different queries, so for a moment they may not agree.
  all_shares = max(meeting.register.shares, backing.shares)
  "Backed by {counted(backing.shares, "share")} ({percent(backing.shares, all_shares)})"
}

pub view Wait(until: Moment?) {
  if until is some(time) {
    <span class="wait">"A reply may first come on {locale.date_time(time)}"</span>
  }
}

// For its first minute, RelativeTime would only say "now".
view TimeAgo(at: Moment) {
  var is_recent = Clock.now() < at + 1m

  task age {
    run while @is_recent

    await sleep(at + 1m - Clock.now())
    @is_recent = false
  }

  if @is_recent { "just now" } else { <RelativeTime at={at} is_past={true}/> }
}

table tone(status: Status) -> Literal {
  :returned     => "warning"
  :waiting      => ""
  :being_judged => "primary"
  :unanswered   => "danger"
  :answered     => "success"
}

pub view StatusBadge(status: Status) { <span class="badge {tone(status)}">{status.label}</span> }
