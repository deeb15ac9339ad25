import test_tabs { BrowserTab, css, open_tab }
import server/scenarios { Checkpoint, anonymous, checkpoint, wait }
import ./account { join_by_form, joined, mailed_code, sign_in_by_form, signed_in }
import ./main { play }
import ./people
import ./register { entry, holder_named, new_meeting }

test "a mailed link replaces a forgotten password, and works once" with scenarios, test_tabs {
  play(() => {
    (old_session, tab, since) = (joined("ann"), open_tab("/"), checkpoint())
    tab.click("Forgot your password?")
    tab.type("Email", "ann@example.com")
    tab.click("Send a link")
    code = mailed_code("ann", since)

    tab.visit("/reset#{code}")
    tab.type("Password", "another-password")
    tab.click("Set password")
    tab.click("Sign in with it")
    sign_in_by_form(tab, "ann", "another-password")
    expect tab.is_visible("Your account")
    expect old_session.send(Server.account.me()) fails e and e.kind is :signed_out
    expect anonymous().send(Server.reset.set_password(code, "a-third-password")) fails _
  })
}

// ## Invitations that have expired

// Returns what the page says once the form has been sent.
fn ask_by_form(tab: BrowserTab, name: Str) -> List<Text> {
  tab.type("Email", "{name}@example.com")
  tab.click("Send a link")
  tab.texts(css("form [role=status]"))
}

fn mails_to(name: Str, since: Checkpoint) -> Int {
  since.outgoing_calls("MAIL {name}@example.com").size
}

test "a shareholder who has missed their week gets a new link, and sees their shares"
    with scenarios, test_tabs {
  play(() => {
    ((ines, id), entered) = (new_meeting(), checkpoint())
    ines.send(Server.register.enter(id, entry("ann", 100)))
    expired = mailed_code("ann", entered)
    wait(8 * 24h)
    tab = open_tab("/reset#{expired}")
    tab.type("Password", "a-password")
    tab.click("Set password")
    expect tab.has_text(css("form"), "expired")

    since = checkpoint()
    tab.click("Get a new link")
    _ = ask_by_form(tab, "ann")
    code = mailed_code("ann", since)
    wait(5m)
    _ = ask_by_form(tab, "ann")
    wait(1m)
    expect mails_to("ann", since) == 1

    tab.visit("/reset#{code}")
    tab.type("Password", "a-password")
    tab.click("Set password")
    tab.click("Sign in with it")
    sign_in_by_form(tab, "ann", "a-password")
    expect tab.texts(css("h1")) == ["Annual meeting 2027"]
    expect tab.texts(css(".facts .mine dd")) == ["100 shares"]
  })
}

test "other expired invitations aren't renewed, and the page says the same for every address"
    with scenarios, test_tabs {
  play(() => {
    ((ines, id), admin) = (new_meeting(), signed_in("admin"))
    for name in ["ann", "bo"] { ines.send(Server.register.enter(id, entry(name, 100))) }
    admin.send(Server.people.set_disabled(holder_named(ines, id, "bo").id, true))
    admin.send(Server.people.invite("Ivo", "ivo@example.com", :inspector))
    wait(8 * 24h)
    (tab, since) = (open_tab("/forgot-password"), checkpoint())
    said_to_ann = ask_by_form(tab, "ann")
    expect said_to_ann[0].contains("a link is on its way")
    for name in ["bo", "ivo", "nobody"] {
      wait(1s)
      expect ask_by_form(tab, name) == said_to_ann
    }

    wait(1m)
    expect mails_to("ann", since) == 1 and since.outgoing_calls("MAIL").size == 1
  })
}

test "an invited shareholder who tries to join is led to the form for a new link"
    with scenarios, test_tabs {
  play(() => {
    (ines, id) = new_meeting()
    ines.send(Server.register.enter(id, entry("ann", 100)))
    wait(8 * 24h)
    tab = open_tab("/")
    join_by_form(tab, "ann")
    expect tab.has_text(css("form"), "a shareholder can get a new link")
    tab.click("Get a new link")
    since = checkpoint()
    _ = ask_by_form(tab, "ann")
    anonymous().send(Server.reset.set_password(mailed_code("ann", since), "a-password"))
  })
}
