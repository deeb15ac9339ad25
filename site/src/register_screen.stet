// The inspector's register of shareholders.
import calls
import icons { Icon }
import locale
import extra/data_table { DataTable }
import widgets/dialog
import widgets/menus
import widgets/toasts
import ../../src/meetings
import ../../src/register { Holder, Newcomer }
import ./holder_forms { ImportDialog, NewHolder, SharesEditor }
import ./meeting_layout { InMeeting }

view RegisterScreen(meeting_id: Text) at "/meetings/{meeting_id}/register" in InMeeting {
  live meeting = await Server.meetings.one(meeting_id)
  live book = await Server.register.list(meeting_id)
  live may_change = not @meeting.has_started and not @book.lists_me
  var is_adding = false
  var is_importing = false

  <title>"Register"</title>
  <div class="row">
    <p class="muted">
      if @may_change {
        "You can change the register until the meeting starts. Only inspectors see it."
      } else if @meeting.has_started {
        "The register closed when the meeting started. Only inspectors see it."
      } else {
        "You're on this register, so another inspector must change it. Only inspectors see it."
      }
    </p>
    if @may_change {
      <button class="end" on.click={@is_importing = true}>
        <Icon name={icons.upload}/>
        "Import a file"
      </button>
      <button class="primary" on.click={@is_adding = true}>
        <Icon name={icons.plus}/>
        "Add a shareholder"
      </button>
    }
  </div>
  if @may_change and not @book.newcomers.is_empty() {
    <div class="card stack">
      <h2>"Joined, and waiting to be verified"</h2>
      <ul class="list">
        for newcomer in @book.newcomers {
          <NewcomerRow meeting_id={meeting_id} newcomer={newcomer}/>
        }
      </ul>
    </div>
  }
  <Holders meeting_id={meeting_id} holders={@book.holders} may_change={@may_change}/>
  if @is_importing {
    <ImportDialog meeting_id={meeting_id} on.close={@is_importing = false}/>
  }
  if @is_adding {
    <NewHolder meeting_id={meeting_id} on.close={@is_adding = false}/>
  }
}

view NewcomerRow(meeting_id: Text, newcomer: Newcomer) {
  var is_verifying = false

  <li>
    <div>{newcomer.name} <small>{newcomer.email}</small></div>
    <button aria-label="Verify {newcomer.email}" on.click={@is_verifying = true}>"Verify"</button>
    if @is_verifying {
      <NewHolder
        meeting_id={meeting_id}
        name={newcomer.name}
        email={newcomer.email}
        on.close={@is_verifying = false}
      />
    }
  </li>
}

view Holders(meeting_id: Text, holders: List<Holder>, may_change: Bool) {
  live columns = [
    data_table.column("name", "Shareholder", cell_class: "holder", also_shows: ["email"]),
    data_table.column("shares", "Shares", cell_class: "shares"),
    data_table.column("is_invited", "Account", searchable: false),
    data_table.column("verified_at", "Verified", also_shows: ["verified_by"]),
    data_table.actions_column("Change"),
  ]
  live table = data_table.table(holders, holder => holder.id, @columns, default_sort: "-shares")

  <DataTable table={@table} label="Shareholders" empty="Nobody is on the register yet.">
    view cell(holder, field) {
      match field {
        "name" => <span class="two-lines">"{holder.name} " <small>{holder.email}</small></span>
        "shares" => "{holder.shares.with_commas()}"
        "is_invited" => <span class="status" class.success={not holder.is_invited}>
          if holder.is_invited { "Invited" } else { "Joined" }
        </span>
        "verified_at" => "{locale.moment_date(holder.verified_at)} by {holder.verified_by}"
        else => if may_change or holder.is_invited {
          <HolderMenu meeting_id={meeting_id} holder={holder} may_change={may_change}/>
        }
      }
    }
  </DataTable>
}

view HolderMenu(meeting_id: Text, holder: Holder, may_change: Bool) {
  live decision = calls.deciding_on(holder.shares)
  var is_correcting = false

  fn invite_again() {
    await Server.register.invite_again(meeting_id, holder.id)
    toasts.show("A new link is on its way to {holder.email}.", kind: :success)
  }

  fn remove() {
    question = "Take {holder.name} off the register?"

    // It's the same for everyone, so that it doesn't tell the inspector who has backed a question.
    detail = "Any backings that they've given at this meeting go too."
    if await dialog.confirm(question, detail, accept: "Take them off", is_destructive: true) {
      await Server.register.remove(meeting_id, holder.id, @decision.seen)
    }
  }

  <menus.Menu aria-label="Change {holder.name}" class="ghost icon small">
    view label() { <Icon name={icons.ellipsis}/> }
    if may_change {
      <menus.MenuItem on.click={@is_correcting = true}>"Correct shares"</menus.MenuItem>
      <menus.MenuItem on.click={await remove()}>"Take off the register"</menus.MenuItem>
    }
    if holder.is_invited {
      <menus.MenuItem on.click={await invite_again()}>"Send the invitation again"</menus.MenuItem>
    }
  </menus.Menu>
  if @is_correcting {
    <SharesEditor meeting_id={meeting_id} holder={holder} on.close={@is_correcting = false}/>
  }
}
