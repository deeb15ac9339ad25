// Where the company secretary writes a reply. It may be days before they can publish it, so the
// device keeps its draft until that's published or discarded.
import calls
import drafts
import editing { Draft }
import widgets/dialog
import widgets/toasts
import ../../src/board { Card }
import ../../src/replies { ReplyText }
import ./words { counted }

// The slash gives the secretary's list and the question's screen the same draft.
pub fn draft_name(question_id: Str, number: Int) -> Text { "/reply/{question_id}/{number}" }

pub view ReplyForm(card: Card, number: Int) {
  live decision = calls.deciding_on(card.subject)
  live name = draft_name(card.subject.id, number)
  var draft = Draft<ReplyText>.blank()

  // Returns whether it was published.
  fn publish(text: ReplyText) -> Bool {
    judges = counted(card.backing.people, "backer")
    detail = "It can't be changed afterward. The question's {judges} will be asked to judge it."
    if not await dialog.confirm("Publish this reply?", detail, accept: "Publish") { return false }
    await Server.replies.publish(@decision.seen, number, text)
    toasts.show("Your reply has been published.", kind: :success)
    true
  }

  <form
    class="reply-form"
    edits={edit @draft}
    key="{card.subject.id}/{number}"
    on.submit={if await publish(form) { form.reset() }}
  >
    <div>
      <label>
        if number == 1 { "Your reply" } else { "Your second reply" }
        <textarea
          value={edit @draft}
          aria-label="Your reply to {card.subject.wording.text}"
        ></textarea>
      </label>
    </div>
    <drafts.Autosave name={@name}/>
    <div class="row">
      <button
        class="primary"
        aria-label="Publish reply to {card.subject.wording.text}"
        disabled={card.waits_until is not none}
      >
        "Publish reply"
      </button>

      // A draft that was typed earlier comes with a Discard of its own.
      if drafts.all.any(kept => kept.place == @name and kept.status is :editing) {
        <button
          type="button"
          aria-label="Discard reply to {card.subject.wording.text}"
          on.click={
            if await dialog.confirm(
              "Discard this reply?",
              accept: "Discard it",
              is_destructive: true,
            ) {
              form.reset()
            }
          }
        >
          "Discard"
        </button>
      }
      <small class="muted">
        if card.waits_until is not none {
          "You can write now, and publish once shareholders have had their time to back it."
        } else if number == 1 {
          "If it fails by people or by shares, you get one more."
        } else {
          "This is the last one. If it fails, the question is reported as not answered."
        }
      </small>
    </div>
  </form>
}
