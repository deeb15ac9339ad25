// Where a backer says whether a reply answered the question.
import widgets/toasts
import ../../src/board { Card, ShownReply }
import ../../src/replies

pub view MyVerdict(card: Card, reply: ShownReply) {
  var is_changing = false

  if card.stake is :onlooker { return }
  if reply.may_judge and (reply.my_finding is none or @is_changing) {
    <VerdictForm card={card} reply={reply} on.close={@is_changing = false}/>
  } else if reply.my_finding is some(finding) {
    <div class="verdict row">
      <p>
        if finding is :answered {
          "You said that this answered it."
        } else {
          "You said that this didn't answer it."
        }
      </p>
      if reply.may_judge {
        <button class="small" on.click={@is_changing = true}>"Change your verdict"</button>
      }
    </div>
  }
}

view VerdictForm(card: Card, reply: ShownReply, on.close) {
  live is_last =
    reply.my_finding is none and reply.standing.tally.judges() + 1 == card.backing.people
  live earlier_note = if reply.my_finding is some(:missing(note)) { note } else { "" }
  var is_no = false

  // allow(unchecked-edit): A verdict is its backer's alone, and a new one replaces all of it.
  <form
    class="verdict"
    aria-label="Your verdict on {card.subject.wording.text}"
    key="{card.subject.id}/{reply.standing.number}"
    on.submit={
      await Server.replies.judge(card.subject.id, reply.standing.number, form)
      toasts.show("Your verdict has been counted.", kind: :success)
      on.close()
    }
  >
    <fieldset name="finding">
      <legend>"Did that answer it?"</legend>
      <div class="choices">
        <label>
          <input type="radio" name="finding" value="answered" required on.change={@is_no = false}/>
          "Yes, it did"
        </label>
        <label>
          <input type="radio" name="finding" value="missing" on.change={@is_no = true}/>
          "No, it didn't"
        </label>
      </div>
    </fieldset>

    // This is hidden and not removed, so that a slip to Yes doesn't lose the note.
    <div hidden={not @is_no}>
      <label>
        "What was missing?" <textarea name="finding.missing" value={@earlier_note}></textarea>
      </label>
      <small class="muted">
        "The company and the other shareholders read this, without your name."
      </small>
    </div>
    <small class="muted">
      "The totals are exact, so anyone who knows your holding may tell how you judged."
    </small>
    <div class="row">
      <button class="primary">"Give your verdict"</button>
      if reply.my_finding is not none {
        <button type="button" on.click={on.close()}>"Cancel"</button>
      }
      <small class="muted">
        if @is_last {
          "You're the last to judge, so this settles it."
        } else {
          "You can change it until judging ends."
        }
      </small>
    </div>
  </form>
}
