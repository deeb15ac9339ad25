// How well the company has answered, by people and by shares.
import fields
import icons { Icon }
import extra/data_table { DataTable }
import ../../share/judging { Status }
import ../../share/percent { percent, thousandths }
import ../../src/board { Card }
import ../../src/report
import ./layout { Empty }
import ./meeting_layout { InMeeting }
import ./meters { Meters }
import ./question_card { StatusBadge }
import ./ranking { board_order }

view ReportScreen(meeting_id: Text) at "/meetings/{meeting_id}/report" in InMeeting {
  live summary = await Server.report.summary(meeting_id)

  <title>"Report"</title>
  if @summary.cards.is_empty() {
    <Empty icon={icons.chart_bar} title="Nothing to report yet">
      "Once questions have been asked, this shows how many the company answered, by people and by shares."
    </Empty>
    return
  }
  <div class="overview">
    <Outcomes cards={@summary.cards}/>
    <div class="card stack overall">
      <Meters
        tally={@summary.overall}
        caption="Satisfaction overall"
        is_final={false}
        is_test={false}
      />
      <p class="byline">
        "This adds up the verdicts on the {@summary.judged_replies.with_noun("reply", "replies")} whose judging is over, so a shareholder counts once for each that they judged."
      </p>
    </div>
  </div>
  <Results meeting_id={meeting_id} cards={@summary.cards}/>
}

view Outcomes(cards: List<Card>) {
  live statuses = [
    Status.answered,
    Status.being_judged,
    Status.waiting,
    Status.returned,
    Status.unanswered,
  ]

  fn count(status: Status) -> Int { cards.count(card => card.status == status) }

  <div class="card stack">
    <h2 class="headline">
      "{count(:answered)} of {cards.size.with_noun("question", "questions")} answered"
    </h2>
    <div class="outcomes" aria-hidden="true">
      for status in @statuses if count(status) > 0 {
        <span class="is-{status.name}" style.flex-grow="{count(status)}"></span>
      }
    </div>
    <ul class="legend">
      for status in @statuses {
        <li class="is-{status.name}"><strong>"{count(status)} "</strong> {status.label}</li>
      }
    </ul>
  </div>
}

// `by_people` and `by_shares` are in thousandths, for sorting, and are none until someone judges.
data Line {
  id: Text,
  question: Text,
  status: Status,
  backers: Int,
  replies: Int,
  by_people: Int?,
  by_shares: Int?,
}

Line is fields.Fields

fn Line.new(card: Card) -> Line {
  tally = card.latest?.tally
  Line {
    id: card.subject.id,
    question: card.subject.wording.text,
    status: card.status,
    backers: card.backing.people,
    replies: card.latest?.number else 0,
    by_people: satisfied(tally?.yes.people else 0, tally?.no.people else 0),
    by_shares: satisfied(tally?.yes.shares else 0, tally?.no.shares else 0),
  }
}

fn satisfied(yes: Int, no: Int) -> Int? {
  if yes + no > 0 { thousandths(yes, yes + no) } else { none }
}

view Results(meeting_id: Text, cards: List<Card>) {
  live statuses = Status.all.map(it => data_table.FilterOption { value: it.name, label: it.label })
  live columns = [
    data_table.column("question", "Question", cell_class: "wrap"),
    data_table.column("status", "Status", options: @statuses),
    data_table.column("backers", "Backers", searchable: false),
    data_table.column("replies", "Replies", searchable: false),
    data_table.column("by_people", "By people", searchable: false),
    data_table.column("by_shares", "By shares", searchable: false),
  ]
  live lines = board_order(cards, Map(), :people).map(card => Line(card))
  live table = data_table.table(@lines, line => line.id, @columns, default_sort: "status")

  <DataTable table={@table} label="Satisfaction with each question's latest reply">
    view buttons() {
      <a class="button" href="/reports/{meeting_id}" download="">
        <Icon name={icons.download}/>
        "Download CSV"
      </a>
    }
    view cell(line, field) {
      match field {
        "question" => <a href="/meetings/{meeting_id}/questions/{line.id}">{line.question}</a>
        "status" => <StatusBadge status={line.status}/>
        "by_people" => <Score score={line.by_people} status={line.status}/>
        "by_shares" => <Score score={line.by_shares} status={line.status}/>
        else => "{@table.cell_text(line, field)}"
      }
    }
  </DataTable>
}

view Score(score: Int?, status: Status) {
  match score {
    none => <span class="muted">"–"</span>
    some(share) if status is :being_judged => <span class="muted">
      "{percent(share, 1_000)} so far"
    </span>
    some(share) => <strong class={if share > 500 { "success" } else { "danger" }}>
      "{percent(share, 1_000)}"
    </strong>
  }
}
