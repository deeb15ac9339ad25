// A reply, with its tally and what backers said was missing.
import locale
import ../../src/board { Card, ShownReply, Standing }
import ./meters { Meters }
import ./question_card { caption }
import ./verdict_form { MyVerdict }
import ./words { counted }

// A group's screen shows the words once, above all of its questions, and the verdict takes their
// place here.
pub view ReplyCard(card: Card, reply: ShownReply, shows_words: Bool = true) {
  live standing = reply.standing
  live is_final = @standing.outcome is not :being_judged

  <article class="card reply" id={if shows_words { "reply-{@standing.number}" }}>
    <div class="stack">
      if shows_words { <ReplyWords reply={reply}/> } else { <MyVerdict card={card} reply={reply}/> }
      if not reply.missing.is_empty() {
        <h4 class="caption">"What backers said was missing"</h4>
        <ul class="notes">
          for note, count in with_counts(reply.missing) {
            <li>
              {note}
              if count > 1 { " " <span class="badge">{counted(count, "backer")}</span> }
            </li>
          }
        </ul>
      }
    </div>
    <aside class="stack">
      <Meters tally={@standing.tally} caption={caption(@standing)} is_final={@is_final}/>
      <p class="result">{result(@standing)}</p>
      <p class="byline turnout">
        "Judged by {@standing.tally.judges().with_commas()} of {counted(card.backing.people, "backer")}"
      </p>
    </aside>
    if shows_words { <MyVerdict card={card} reply={reply}/> }
  </article>
}

pub view ReplyWords(reply: ShownReply) {
  <hgroup>
    <h3>
      if reply.standing.number == 1 { "The company's reply" } else { "The company's second reply" }
    </h3>
    <p class="byline">"{reply.author}, {locale.date_time(reply.written_at)}"</p>
  </hgroup>
  <p class="prose">{reply.text}</p>
}

fn with_counts(notes: [Text]) -> Map<Text, Int> {
  var counts = Map<Text, Int>()
  for note in notes { counts.get_or_insert(note, 0) += 1 }
  counts
}

fn result(standing: Standing) -> Text {
  tally = standing.tally
  if standing.outcome is :being_judged {
    return "Judging ends {locale.date_time(standing.ends_at)}, or once every backer has judged."
  }

  if tally.judges() == 0 { return "Nobody judged it in time, so it didn't pass." }
  final_result(by_people: tally.passes_by_people(), by_shares: tally.passes_by_shares())
}

table final_result(by_people: Bool, by_shares: Bool) -> Str {
  true  | true  => "It passed, with more than half of both the people and the shares."
  true  | false => "It failed by shares. It needed more than half of both."
  false | true  => "It failed by people. It needed more than half of both."
  false | false => "It failed both by people and by shares."
}
