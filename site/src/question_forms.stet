// The dialogs in which a shareholder words a question. Escape or a stray click closes one, so each
// keeps its draft until that's saved or canceled.
import drafts
import editing { Draft }
import widgets/dialog
import widgets/toasts
import ../../src/questions { Subject, Wording }
import ./layout { DialogButtons }

pub view AskDialog(meeting_id: Text, on.close) {
  var draft = Draft<Wording>.blank()

  <dialog.Dialog aria-label="New question" class="roomy" on.close={on.close()}>
    <form
      edits={edit @draft}
      key={meeting_id}
      on.submit={
        _ = await Server.questions.ask(meeting_id, form)
        toasts.show("Your question is on the board.", kind: :success)
        on.close()
      }
    >
      <h2>"New question"</h2>
      <WordingFields wording={edit @draft}/>
      <drafts.Autosave name="new question"/>
      <p class="muted">
        "It's posted under your name, with your backing, so everyone at this meeting can see how many shares you hold. You can reword it until someone else backs it or the company replies."
      </p>
      <DialogButtons action="Post question" erases_draft={true} on.cancel={on.close()}/>
    </form>
  </dialog.Dialog>
}

pub view RewordDialog(subject: Subject, on.close) {
  var draft = Draft.of(subject.wording)

  <dialog.Dialog aria-label="Reword your question" class="roomy" on.close={on.close()}>
    <form
      edits={edit @draft}
      key={subject.id}
      on.submit={
        await Server.questions.reword(subject.id, form)
        on.close()
      }
    >
      <h2>"Reword your question"</h2>
      <WordingFields wording={edit @draft}/>
      <drafts.Autosave name="new wording"/>
      <DialogButtons action="Save question" erases_draft={true} on.cancel={on.close()}/>
    </form>
  </dialog.Dialog>
}

view WordingFields(edit wording: Draft<Wording>) {
  <div>
    <label>
      "Your question" <textarea rows="2" value={edit @wording.text} required></textarea>
    </label>
    <small class="muted">"One clear question is harder to dodge than several."</small>
  </div>
  <div>
    <label>
      "Background (optional)" <textarea rows="4" value={edit @wording.background}></textarea>
    </label>
  </div>
}
