// The dialogs in which an inspector enters shares and corrects them.
import editing { Draft }
import widgets/dialog
import ../../src/register { Holder }
import ./layout { Field }

pub view NewHolder(meeting_id: Text, name: Text = "", email: Text = "", on.close) {
  <dialog.Dialog aria-label="New shareholder" on.close={on.close()}>
    // allow(unchecked-edit): A newcomer's own name is only a suggestion, for the inspector to verify.
    <form
      on.submit={
        await Server.register.enter(meeting_id, form)
        on.close()
      }
    >
      <h2>"New shareholder"</h2>
      <Field label="Verified name" name="name" value={name} required autocomplete="off"/>
      <Field
        label="Email address"
        hint="If they have no account, we email them an invitation."
        name="email"
        type="email"
        value={email}
        required
        autocomplete="off"
      />
      <Field label="Verified shares" name="shares" inputmode="numeric" required autocomplete="off"/>
      <footer>
        <button type="button" on.click={on.close()}>"Cancel"</button>
        <button class="primary">"Add to the register"</button>
      </footer>
    </form>
  </dialog.Dialog>
}

pub view SharesEditor(meeting_id: Text, holder: Holder, on.close) {
  var draft = Draft.of(holder.shares)

  <dialog.Dialog aria-label="Correct a holding" on.close={on.close()}>
    <form
      edits={edit @draft}
      key={holder.id}
      on.submit={
        await Server.register.correct(meeting_id, holder.id, form)
        on.close()
      }
    >
      <h2>"{holder.name}'s shares"</h2>
      <Field label="Verified shares" value={edit @draft} inputmode="numeric" required/>
      <footer>
        <button type="button" on.click={on.close()}>"Cancel"</button>
        <button class="primary">"Save shares"</button>
      </footer>
    </form>
  </dialog.Dialog>
}
