// Where the company secretary writes a reply. It may be days before they can publish it, so the
// device keeps its draft until that's published or discarded.
import calls
import drafts
import editing { Draft }
import widgets/dialog
import widgets/toasts
import ../../src/board { Card, WaitingGroup }
import ../../src/replies { ReplyText }
import ./words { counted }

// The slash gives the secretary's list and the question's screen the same draft.
pub fn draft_name(id: Str, number: Int) -> Text { "/reply/{id}/{number}" }

// A group's draft has a name of its own kind, by which it's still known once the group is gone.
pub const group_draft_prefix = "/group-reply/"

// An earlier release named it as it did a question's, and a device may still have one of those.
pub fn group_draft_name(id: Str) -> Text {
  if drafts.exists(draft_name(id, 1)) { draft_name(id, 1) } else { "{group_draft_prefix}{id}" }
}

pub view ReplyForm(card: Card, number: Int) {
  live decision = calls.deciding_on(card.subject)

  <DraftForm
    id={card.subject.id}
    name={draft_name(card.subject.id, number)}
    number={number}
    title={card.subject.wording.text}
    is_waiting={card.waits_until is not none}
    hint={
      if number == 1 {
        "If it fails by people or by shares, you get one more."
      } else {
        "This is the last one. If it fails, the question is reported as not answered."
      }
    }
    judging="The question's {counted(card.backing.people, "backer")} will be asked to judge it."
    on.publish={await Server.replies.publish(@decision.seen, number, value)}
  />
}

pub view GroupReplyForm(group: WaitingGroup, on.publish: ReplyText) {
  var name = group_draft_name(group.id)

  <DraftForm
    id={group.id}
    name={@name}
    number={1}
    title={group.heading}
    is_waiting={group.waits_until is not none}
    hint="It's the first reply to each question. Any that fails is sent back alone, for one more."
    judging="It goes to every question in the group, and each one's backers will be asked to judge it."
    on.publish={await on.publish(value)}
  />
}

// `id` and `title` are a question's, or a group's. `name` is the draft's.
view DraftForm(
  id: Text,
  name: Text,
  number: Int,
  title: Text,
  is_waiting: Bool,
  hint: Text,
  judging: Text,
  on.publish: ReplyText,
) {
  var draft = Draft<ReplyText>.blank()

  // Returns whether it was published.
  fn publish(text: ReplyText) -> Bool {
    detail = "It can't be changed afterward. {judging}"
    if not await dialog.confirm("Publish this reply?", detail, accept: "Publish") { return false }
    await on.publish(text)
    toasts.show("Your reply has been published.", kind: :success)
    true
  }

  <form
    class="reply-form"
    edits={edit @draft}
    key="{id}/{number}"
    on.submit={if await publish(form) { form.reset() }}
  >
    <div>
      <label>
        if number == 1 { "Your reply" } else { "Your second reply" }
        <textarea value={edit @draft} aria-label="Your reply to {title}"></textarea>
      </label>
    </div>
    <drafts.Autosave name={name}/>
    <div class="row">
      <button class="primary" aria-label="Publish reply to {title}" disabled={is_waiting}>
        "Publish reply"
      </button>

      // A draft that was typed earlier comes with a Discard of its own.
      if drafts.all.any(kept => kept.place == name and kept.status is :editing) {
        <button
          type="button"
          aria-label="Discard reply to {title}"
          on.click={
            if await dialog.confirm(
              "Discard this reply?",
              accept: "Discard it",
              is_destructive: true,
            ) {
              form.reset()
            }
          }
        >
          "Discard"
        </button>
      }
      <small class="muted">
        if is_waiting {
          "You can write now, and publish once shareholders have had their time to back it."
        } else {
          {hint}
        }
      </small>
    </div>
  </form>
}
