// The dialogs in which the secretary makes a group and changes it.
import editing { Draft }
import widgets/combobox
import widgets/dialog
import ../../src/board { Card, WaitingGroup }
import ../../src/groups
import ./layout { DialogButtons, Field }
import ./question_card { mentions }

const heading_hint = "Everyone sees it, as the company's heading."

pub view NewGroupDialog(meeting_id: Text, candidates: List<Card>, on.close) {
  <dialog.Dialog aria-label="New group" class="roomy" on.close={on.close()}>
    // allow(unchecked-edit): It starts empty, and only adds questions that are in no group.
    <form
      key={meeting_id}
      on.submit={
        _ = await Server.groups.make(meeting_id, form)
        on.close()
      }
    >
      <h2>"New group"</h2>
      <Field label="Heading" hint={heading_hint} name="heading" required autocomplete="off"/>
      <QuestionPicker candidates={candidates}/>
      <DialogButtons action="Make the group" on.cancel={on.close()}/>
    </form>
  </dialog.Dialog>
}

pub view AddDialog(group: WaitingGroup, candidates: List<Card>, on.close) {
  <dialog.Dialog aria-label="Add to a group" class="roomy" on.close={on.close()}>
    // allow(unchecked-edit): It starts empty, and only adds questions that are in no group.
    <form
      key={group.id}
      on.submit={
        await Server.groups.add(group.id, form)
        on.close()
      }
    >
      <h2>"Add to “{group.heading}”"</h2>
      <QuestionPicker candidates={candidates}/>
      <DialogButtons action="Add to the group" on.cancel={on.close()}/>
    </form>
  </dialog.Dialog>
}

pub view HeadingDialog(group: WaitingGroup, on.close) {
  var draft = Draft.of(group.heading)

  <dialog.Dialog aria-label="Change a group's heading" on.close={on.close()}>
    <form
      edits={edit @draft}
      key={group.id}
      on.submit={
        await Server.groups.rename(group.id, form)
        on.close()
      }
    >
      <h2>"Change the heading"</h2>
      <Field label="Heading" hint={heading_hint} value={edit @draft} required autocomplete="off"/>
      <DialogButtons action="Save heading" on.cancel={on.close()}/>
    </form>
  </dialog.Dialog>
}

view QuestionPicker(candidates: List<Card>) {
  var chosen: List<combobox.Option> = []
  var search = ""
  live options = candidates.filter(card => mentions(card, @search)).map(card => combobox.Option {
    value: card.subject.id,
    label: "{card.subject.wording.text} ({card.asker})",
  })

  <div class="picker">
    <label for="picker">"Questions"</label>
    <combobox.MultiSelect
      id="picker"
      name="question_ids"
      placeholder="Search the waiting questions"
      chosen={@chosen}
      options={@options}
      no_options="No question that can be grouped fits that."
      on.search={@search = value}
      on.change={@chosen = value}
    />
    <small class="muted">
      "A group has 2 to 20 questions. They get one reply, and each is judged by its own backers."
    </small>
  </div>
}
