// The dialogs that set up a meeting and change one.
import editing { Draft }
import widgets/dialog
import ../../src/meetings { BackingPeriod, Details, JudgingPeriod, ListedMeeting }
import ./layout { DialogButtons, Field }

pub view NewMeeting(on.add: Text, on.close) {
  var draft = Draft<Details>.blank().preset((edit new) => new.backing_period.set(:day))

  <dialog.Dialog aria-label="New meeting" on.close={on.close()}>
    <form
      edits={edit @draft}
      key="new"
      on.submit={
        id = await Server.meetings.add(form)
        on.add(id)
      }
    >
      <h2>"New meeting"</h2>
      <MeetingFields details={edit @draft} has_started={false} on.cancel={on.close()}/>
    </form>
  </dialog.Dialog>
}

pub view MeetingEditor(meeting: ListedMeeting, on.close) {
  var draft = Draft.of(meeting.details)

  <dialog.Dialog aria-label="Edit the meeting" on.close={on.close()}>
    <form
      edits={edit @draft}
      key={meeting.id}
      on.submit={
        await Server.meetings.update(meeting.id, form)
        on.close()
      }
    >
      <h2>"Edit the meeting"</h2>
      <MeetingFields
        details={edit @draft}
        has_started={meeting.has_started}
        on.cancel={on.close()}
      />
    </form>
  </dialog.Dialog>
}

view MeetingFields(edit details: Draft<Details>, has_started: Bool, on.cancel) {
  <Field label="Company" value={edit @details.company} required/>
  <Field label="Name of the meeting" value={edit @details.title} required/>
  <Field
    label="The meeting starts"
    hint="The register of shareholders closes then, for good."
    type="datetime-local"
    value={edit @details.starts_at}
    disabled={has_started}
    required
  />
  <Field
    label="Questions close"
    hint="Backing, replying and judging go on afterward."
    type="datetime-local"
    value={edit @details.questions_close_at}
    required
  />
  <div>
    <label>
      "Time to back each question"
      <select value={edit @details.backing_period}>
        for period in BackingPeriod.all { <option value={period.name}>{period.words}</option> }
      </select>
    </label>
    <small class="muted">
      "The company can't reply until this long after a question is posted or reworded."
    </small>
  </div>
  <label>
    "Time to judge each reply"
    <select value={edit @details.judging_period}>
      for period in JudgingPeriod.all { <option value={period.name}>{period.words}</option> }
    </select>
  </label>
  <DialogButtons action="Save meeting" on.cancel={on.cancel()}/>
}
