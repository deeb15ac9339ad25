// One question in a list, and the parts of it that its own screen shows too.
import calls
import icons { Icon }
import locale
import text_search
import widgets/relative_time { RelativeTime }
import ../../share/judging { Status }
import ../../share/percent { percent }
import ../../share/weight { Weight }
import ../../src/board { Card, Standing }
import ../../src/meetings { ListedMeeting }
import ../../src/questions
import ./meters { Meters }
import ./words { counted }

pub view QuestionCard(card: Card, meeting: ListedMeeting) {
  <article class="card question is-{card.status.name}">
    <Backers card={card}/>
    <div class="about">
      <GroupLabel card={card}/>
      <h3>
        <a href="/meetings/{meeting.id}/questions/{card.subject.id}">{card.subject.wording.text}</a>
      </h3>
      if not card.subject.wording.background.is_blank() {
        <p class="excerpt">{card.subject.wording.background}</p>
      }
      <Byline card={card} register={meeting.register}/>
      if card.awaits_my_verdict {
        <a class="button small primary" href="/meetings/{meeting.id}/questions/{card.subject.id}">
          "Judge the reply"
        </a>
      }
    </div>
    if card.latest is some(standing) {
      <Meters
        tally={standing.tally}
        caption={caption(standing)}
        is_final={standing.outcome is not :being_judged}
      />
    }
  </article>
}

pub fn mentions(card: Card, search: Str) -> Bool {
  text = "{card.subject.wording.text} {card.subject.wording.background} {card.asker} {card.group?.heading else ""}"
  search.split(' ').all(word => text_search.contains(text, word))
}

pub fn caption(standing: Standing) -> Text {
  reply = if standing.number == 1 { "the reply" } else { "the second reply" }
  "Satisfied with {reply}{if standing.outcome is :being_judged { ", so far" } else { "" }}"
}

// The number of backers, which is a button for those who may join them or leave.
pub view Backers(card: Card) {
  live decision = calls.deciding_on(card.subject)
  live is_backed = card.stake is not :onlooker
  live people = card.backing.people

  if card.may_back {
    <button
      class="plain backers"
      class.mine={@is_backed}
      aria-label="Back {card.subject.wording.text}"
      aria-pressed={@is_backed}
      on.click={await Server.questions.set_backed(@decision.seen, not @is_backed)}
    >
      <Icon name={if @is_backed { icons.check } else { icons.chevron_up }}/>
      <strong>{@people.with_commas()}</strong>
      <small>
        if @is_backed { "Backed" } else { "Back it" }
      </small>
    </button>
  } else {
    <BackerCount people={@people} is_mine={@is_backed}/>
  }
}

pub view BackerCount(people: Int, is_mine: Bool = false) {
  <div class="backers" class.mine={is_mine}>
    <strong>{people.with_commas()}</strong>
    <small>
      if people == 1 { "backer" } else { "backers" }
    </small>
  </div>
}

pub view GroupLabel(card: Card) {
  if card.group is some(label) {
    <p class="label">"Grouped by the company under " <strong>{label.heading}</strong></p>
  }
}

pub view Byline(card: Card, register: Weight) {
  // The two totals come from different queries, so for a moment they may not agree.
  live all_shares = max(register.shares, card.backing.shares)

  <p class="byline">
    <span>
      "Asked by {if card.stake is :asker { "you" } else { card.asker }} "
      <TimeAgo at={card.asked_at}/>
    </span>
    <span class="backing">
      "Backed by {counted(card.backing.shares, "share")} ({percent(card.backing.shares, @all_shares)})"
    </span>
    if card.stake is :backer and not card.may_back { <span>"You backed it"</span> }

    // A group gives one time for all of its questions.
    if card.group is none { <Wait until={card.waits_until}/> }
  </p>
}

pub view Wait(until: Moment?) {
  if until is some(time) {
    <span class="wait">"A reply may first come on {locale.date_time(time)}"</span>
  }
}

// For its first minute, RelativeTime would only say "now".
view TimeAgo(at: Moment) {
  var is_recent = Clock.now() < at + 1m

  task age {
    run while @is_recent

    await sleep(at + 1m - Clock.now())
    @is_recent = false
  }

  if @is_recent { "just now" } else { <RelativeTime at={at} is_past={true}/> }
}

table tone(status: Status) -> Literal {
  :returned     => "warning"
  :waiting      => ""
  :being_judged => "primary"
  :unanswered   => "danger"
  :answered     => "success"
}

pub view StatusBadge(status: Status) { <span class="badge {tone(status)}">{status.label}</span> }
