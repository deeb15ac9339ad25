// Where the company secretary writes a reply.
import calls
import widgets/dialog
import widgets/toasts
import ../../src/board { Card }
import ../../src/replies { ReplyText }
import ./words { counted }

pub view ReplyForm(card: Card, number: Int) {
  live decision = calls.deciding_on(card.subject)

  fn publish(text: ReplyText) {
    judges = counted(card.backing.people, "backer")
    detail = "It can't be changed afterward. The question's {judges} will be asked to judge it."
    if await dialog.confirm("Publish this reply?", detail, accept: "Publish") {
      await Server.replies.publish(@decision.seen, number, text)
      toasts.show("Your reply has been published.", kind: :success)
    }
  }

  <form class="reply-form" key="{card.subject.id}/{number}" on.submit={await publish(form)}>
    <div>
      <label>
        if number == 1 { "Your reply" } else { "Your second reply" }
        <textarea name="text" aria-label="Your reply to {card.subject.wording.text}"></textarea>
      </label>
    </div>
    <div class="row">
      <button class="primary" aria-label="Publish reply to {card.subject.wording.text}" disabled={card.waits_until is not none}>
        "Publish reply"
      </button>
      <small class="muted">
        if card.waits_until is not none {
          "You can write now, and publish once shareholders have had their time to back it."
        } else if number == 1 {
          "If it fails by people or by shares, you get one more."
        } else {
          "This is the last one. If it fails, the question is reported as not answered."
        }
      </small>
    </div>
  </form>
}
