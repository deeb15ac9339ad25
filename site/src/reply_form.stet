// Where the company secretary writes a reply. It may be days before they can publish it, so the
// device keeps its draft until that's published or discarded.
import calls
import drafts
import editing { Draft }
import widgets/dialog
import widgets/toasts
import ../../src/board { Card, WaitingGroup }
import ../../src/questions { Subject }
import ../../src/replies { ReplyText }
import ./reply_basis
import ./words { counted }

// The slash gives the secretary's list and the question's screen the same draft.
pub const draft_prefix = "/reply/"

pub fn draft_name(id: Str, number: Int) -> Text { "{draft_prefix}{id}/{number}" }

// A group's draft has a name of its own kind, by which it's still known once the group is gone.
pub const group_draft_prefix = "/group-reply/"

// An earlier release named it as it did a question's, and a device may still have one of those.
pub fn group_draft_name(id: Str) -> Text {
  if drafts.exists(draft_name(id, 1)) { draft_name(id, 1) } else { "{group_draft_prefix}{id}" }
}

pub view ReplyForm(card: Card, number: Int) {
  live decision = calls.deciding_on(card.subject)

  <DraftForm
    id={card.subject.id}
    name={draft_name(card.subject.id, number)}
    number={number}
    title={card.subject.wording.text}
    subjects={[card.subject]}
    is_waiting={card.waits_until is not none}
    hint={
      if number == 1 {
        "If it fails by people or by shares, you get one more."
      } else {
        "This is the last one. If it fails, the question is reported as not answered."
      }
    }
    judging="The question's {counted(card.backing.people, "backer")} will be asked to judge it."
    warning="This question has changed since you began your reply. Check that the reply still fits."
    on.publish={await Server.replies.publish(@decision.seen, number, value)}
  />
}

pub view GroupReplyForm(group: WaitingGroup, subjects: List<Subject>, on.publish: ReplyText) {
  var name = group_draft_name(group.id)

  <DraftForm
    id={group.id}
    name={@name}
    number={1}
    title={group.heading}
    subjects={subjects}
    is_waiting={group.waits_until is not none}
    hint="It's the first reply to each question. Any that fails is sent back alone, for one more."
    judging="It goes to every question in the group, and each one's backers will be asked to judge it."
    warning="This group's questions have changed since you began your reply. Check that the reply still fits."
    on.publish={await on.publish(value)}
  />
}

// `id` and `title` are a question's, or a group's. `name` is the draft's. `warning` is shown if
// `subjects` aren't what the reply was begun for.
view DraftForm(
  id: Text,
  name: Text,
  number: Int,
  title: Text,
  subjects: List<Subject>,
  is_waiting: Bool,
  hint: Text,
  judging: Text,
  warning: Text,
  on.publish: ReplyText,
) {
  var draft = Draft<ReplyText>.blank()
  live digest = reply_basis.digest_of(subjects)
  live is_outdated = reply_basis.is_outdated(name, @digest)

  // This mustn't go by words that are out of date. An empty form may be in a hidden tab while the
  // reply is written in another, and Back shows a screen's old data until the new has come.
  task keep_warning {
    run while @is_outdated and not @draft.text().is_empty()

    await sleep(3s)
    reply_basis.mark_outdated(name)
  }

  // Returns whether it was published.
  fn publish(text: ReplyText) -> Bool {
    var detail = "It can't be changed afterward. {judging}"
    if @is_outdated { detail = "{warning} {detail}" }
    if not await dialog.confirm("Publish this reply?", detail, accept: "Publish") { return false }
    await on.publish(text)
    toasts.show("Your reply has been published.", kind: :success)
    true
  }

  <form
    class="reply-form"
    edits={edit @draft}
    key="{id}/{number}"
    on.submit={if await publish(form) { form.reset() }}
  >
    if @is_outdated { <p class="alert warning" role="alert">{warning}</p> }
    <div>
      <label>
        if number == 1 { "Your reply" } else { "Your second reply" }
        <textarea
          value={edit @draft}
          aria-label="Your reply to {title}"
          on.input={reply_basis.note_typing(name, @digest, value)}
        ></textarea>
      </label>
    </div>
    <drafts.Autosave name={name}/>
    <div class="row">
      <button class="primary" aria-label="Publish reply to {title}" disabled={is_waiting}>
        "Publish reply"
      </button>

      // A draft that was typed earlier comes with a Discard of its own.
      if reply_basis.is_emptied(name)
          or drafts.all.any(kept => kept.place == name and kept.status is :editing) {
        <button
          type="button"
          aria-label="Discard reply to {title}"
          on.click={
            if await dialog.confirm(
              "Discard this reply?",
              accept: "Discard it",
              is_destructive: true,
            ) {
              form.reset()
              if reply_basis.is_emptied(name) { reply_basis.mark_outdated(name) }
            }
          }
        >
          "Discard"
        </button>
      }
      <small class="muted">
        if is_waiting {
          "You can write now, and publish once shareholders have had their time to back it."
        } else {
          {hint}
        }
      </small>
    </div>
  </form>
}
