// The dialogs in which an inspector enters shares and corrects them.
import editing { Draft }
import uploads
import widgets/dialog
import widgets/toasts
import ../../src/register { Holder }
import ./address_fields { HolderAddressField }
import ./layout { DialogButtons, Field }
import ./words { counted }

pub view NewHolder(meeting_id: Text, name: Text = "", email: Text = "", on.close) {
  <dialog.Dialog aria-label="New shareholder" on.close={on.close()}>
    // allow(unchecked-edit): A newcomer's own name is only a suggestion, for the inspector to verify.
    <form
      on.submit={
        await Server.register.enter(meeting_id, form)
        on.close()
      }
    >
      <h2>"New shareholder"</h2>
      <Field label="Verified name" name="name" value={name} required autocomplete="off"/>
      <HolderAddressField value={email}/>
      <Field label="Verified shares" name="shares" inputmode="numeric" required autocomplete="off"/>
      <DialogButtons action="Add to the register" on.cancel={on.close()}/>
    </form>
  </dialog.Dialog>
}

pub view ImportDialog(meeting_id: Text, on.close) {
  action import_files(files: List<File>) {
    queue if running

    for file in files {
      added = await uploads.send(file, () => await Server.register.import_file(meeting_id, file))
        else return
      toasts.show("{counted(added, "shareholder")} added.", kind: :success)
    }

    await on.close()
  }

  <dialog.Dialog aria-label="Import shareholders" on.close={on.close()}>
    <div class="stack">
      <h2>"Import shareholders"</h2>
      <p>
        "Save the register as a CSV file with the headings Name, Email and Shares. Anyone who has no account is emailed an invitation."
      </p>
      <uploads.DropZone class="empty" on.files={import_files(value)}>
        <p>"Drop the file here, or"</p>
        <uploads.FileButton accept=".csv,text/csv" multiple={false} on.files={import_files(value)}>
          "Choose a file"
        </uploads.FileButton>
      </uploads.DropZone>
      <uploads.UploadList/>
      <div class="row"><button class="end" on.click={on.close()}>"Close"</button></div>
    </div>
  </dialog.Dialog>
}

pub view SharesEditor(meeting_id: Text, holder: Holder, on.close) {
  var draft = Draft.of(holder.shares)

  <dialog.Dialog aria-label="Correct a holding" on.close={on.close()}>
    <form
      edits={edit @draft}
      key={holder.id}
      on.submit={
        await Server.register.correct(meeting_id, holder.id, form)
        on.close()
      }
    >
      <h2>"{holder.name}'s shares"</h2>
      <Field label="Verified shares" value={edit @draft} inputmode="numeric" required/>
      <DialogButtons action="Save shares" on.cancel={on.close()}/>
    </form>
  </dialog.Dialog>
}
