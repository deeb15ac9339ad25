// What the screens share.
import avatar { Avatar }
import icons { Icon }
import widgets/dialog
import widgets/menus
import widgets/toasts
import ../../src/account
import ./lost_drafts { LostDraftsFooter }
import ./sign_in { SignInAgain }

// Goes around every screen.
pub view Layout(children: view()) {
  <title>"Did That Answer It"</title>
  if Server.session_ended { <SignInAgain/> }

  // An invisible screen keeps its typing and its scroll position.
  <div class.signed-out={Server.session_ended}>children()</div>
  <dialog.ConfirmDialog/>
  <toasts.ToastList/>

  // The last title wins, and the screen's may be private.
  if Server.session_ended { <title>"Sign in again"</title> }
}

// Goes around the screens that need no account.
pub view Lobby(children: view()) in Layout { <main class="flow narrow"><Brand/> children()</main> }

// Goes around the screens that need one.
pub view Shell(children: view()) in Layout {
  live me = await Server.account.me()

  task live { await Server.follow_changes() }

  <div class="shell">
    <header>
      <Brand/>

      // A <nav> would become a bar along the bottom of a phone, which is too much for one link.
      <div class="row places">
        <a href="/meetings" class="button ghost" aria-label="Meetings">
          <Icon name={icons.calendar_days}/>
          <span class="wide-only">"Meetings"</span>
        </a>
        if @me.role is :admin {
          <a href="/people" class="button ghost" aria-label="People">
            <Icon name={icons.users}/>
            <span class="wide-only">"People"</span>
          </a>
        }
        <AccountMenu me={@me}/>
      </div>
    </header>
    <main class="flow">
      children()
      <LostDraftsFooter/>
    </main>
  </div>
}

view AccountMenu(me: account.Me) {
  <menus.Menu aria-label="Your account" class="ghost account">
    view label() {
      <Avatar name={me.name}/>
      <span class="wide-only">{me.name} <small>{me.role.title}</small></span>
    }
    <menus.MenuLink href="/account">"Change password"</menus.MenuLink>
    <menus.MenuItem on.click={Server.sign_out("/")}>"Sign out"</menus.MenuItem>
  </menus.Menu>
}

pub view Brand() {
  <a class="brand" href="/">
    <Icon name={icons.message_circle_question_mark}/> "Did That Answer It"
  </a>
}

// An input and its label. If what's typed is refused, Stet puts the reason after the label, inside
// the div.
pub view Field(label: Str, hint: Str = "", ...input) {
  <div>
    <label>{label} <input .../></label>
    if not hint.is_empty() { <small class="muted">{hint}</small> }
  </div>
}

// Ends a dialog's form. `action` is the label of the button that sends it. If the device keeps the
// form's draft, Cancel has to erase that, or it's back when the dialog next opens.
pub view DialogButtons(action: Str, erases_draft: Bool = false, on.cancel) {
  <footer>
    <button
      type="button"
      on.click={
        if erases_draft { form.reset() }
        on.cancel()
      }
    >
      "Cancel"
    </button>
    <button class="primary">{action}</button>
  </footer>
}

// Takes the place of a list that has nothing in it.
pub view Empty(icon: icons.Drawing, title: Str, children: view()) {
  <div class="empty">
    <Icon name={icon}/>
    <h2>{title}</h2>
    <p>children()</p>
  </div>
}
