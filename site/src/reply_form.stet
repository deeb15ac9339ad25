// Where the company secretary writes a reply. kept_replies.stet has what the device keeps of it.
import calls
import drafts
import editing { Draft }
import widgets/dialog
import widgets/toasts
import ../../src/board { Card, WaitingGroup }
import ../../src/questions { Subject }
import ../../src/replies { ReplyText }
import ./kept_replies { group_draft, KeptReply, question_draft }
import ./words { counted }

pub view ReplyForm(card: Card, number: Int) {
  live decision = calls.deciding_on(card.subject)
  live kept = KeptReply(question_draft(card.subject.id, number), [card.subject])
  live target = Target {
    kind: if number == 1 { :first } else { :second },
    id: card.subject.id,
    title: card.subject.wording.text,
    backers: card.backing.people,
    is_waiting: card.waits_until is not none,
  }

  <DraftForm
    target={@target}
    kept={@kept}
    on.publish={await Server.replies.publish(@decision.seen, number, value)}
  />
}

pub view GroupReplyForm(group: WaitingGroup, subjects: List<Subject>, on.publish: ReplyText) {
  var name = group_draft(group.id)
  live kept = KeptReply(@name, subjects)
  live target = Target {
    kind: :group,
    id: group.id,
    title: group.heading,
    backers: group.backing.people,
    is_waiting: group.waits_until is not none,
  }

  <DraftForm target={@target} kept={@kept} on.publish={await on.publish(value)}/>
}

table Kind | number: Int | label: Str {
  first    | 1           | "Your reply"
  second   | 2           | "Your second reply"
  group    | 1           | "Your reply"
}

// The question or the group that a reply is for.
data Target { kind: Kind, id: Text, title: Text, backers: Int, is_waiting: Bool }

table hint(kind: Kind, is_waiting: Bool) -> Str {
  _       | true => "You can write now, and publish once shareholders have had their time to back it."
  :first  | _    => "If it fails by people or by shares, you get one more."
  :second | _    => "This is the last one. If it fails, the question is reported as not answered."
  :group  | _    => "It's the first reply to each question. Any that fails is sent back alone, for one more."
}

table warning(kind: Kind) -> Str {
  :group => "This group's questions have changed since you began your reply. Check that the reply still fits."
  else   => "This question has changed since you began your reply. Check that the reply still fits."
}

fn who_judges(target: Target) -> Text {
  if target.kind is :group {
    "It goes to every question in the group, and each one's backers will be asked to judge it."
  } else {
    "The question's {counted(target.backers, "backer")} will be asked to judge it."
  }
}

// Back shows a screen's old data until the new has come, so a warning may be about words that are
// out of date. That takes one round trip, which is well within this unless the network is failing.
// If it's longer, the only harm is a warning that stays when it needn't. Waiting loses little,
// since the warning is shown meanwhile and any key makes it stay.
const time_to_refresh = 3s

view DraftForm(target: Target, kept: KeptReply, on.publish: ReplyText) {
  var draft = Draft<ReplyText>.blank()
  live is_outdated = kept.is_outdated()

  // An empty form may be in a hidden tab, with old words, while the reply is written in another.
  task keep_warning {
    run while @is_outdated and not @draft.text().is_empty()

    await sleep(time_to_refresh)
    kept.note_warned()
  }

  // Returns whether it was published.
  fn publish(text: ReplyText) -> Bool {
    var detail = "It can't be changed afterward. {who_judges(target)}"
    if @is_outdated { detail = "{warning(target.kind)} {detail}" }
    if not await dialog.confirm("Publish this reply?", detail, accept: "Publish") { return false }
    await on.publish(text)
    toasts.show("Your reply has been published.", kind: :success)
    true
  }

  <form
    class="reply-form"
    edits={edit @draft}
    key="{target.id}/{target.kind.number}"
    on.submit={if await publish(form) { form.reset() }}
  >
    if @is_outdated {
      <p class="alert warning" role="alert">{warning(target.kind)}</p>
    }
    <div>
      <label>
        {target.kind.label}
        <textarea
          value={edit @draft}
          aria-label="Your reply to {target.title}"
          on.input={kept.note_typing(value)}
        ></textarea>
      </label>
    </div>
    <drafts.Autosave name={kept.name}/>
    <div class="row">
      <button
        class="primary"
        aria-label="Publish reply to {target.title}"
        disabled={target.is_waiting}
      >
        "Publish reply"
      </button>
      if kept.needs_discard_button() {
        <button
          type="button"
          aria-label="Discard reply to {target.title}"
          on.click={
            if await dialog.confirm(
              "Discard this reply?",
              accept: "Discard it",
              is_destructive: true,
            ) {
              form.reset()
              kept.end_warning()
            }
          }
        >
          "Discard"
        </button>
      }
      <small class="muted">{hint(target.kind, target.is_waiting)}</small>
    </div>
  </form>
}
