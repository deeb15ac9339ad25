import calls { Seen }
import tasks
import test_tabs { BrowserTab, css, open_tab }
import server/scenarios { anonymous, checkpoint, move_clock, start, wait }
import ./account { join_by_form, sign_in_by_form, signed_in }
import ./mailbox { mailed_code, mails_to }
import ./main { play }
import ./people
import ./register { entry, holder_named, new_meeting }
import ./reset

// ## Invitations that have expired

// Returns what the page says once the form has been sent.
fn ask_by_form(tab: BrowserTab, name: Str) -> List<Text> {
  tab.type("Email", "{name}@example.com")
  tab.click("Send a link")
  tab.texts(css("form [role=status]"))
}

test "a shareholder who has missed their week gets a new link, and sees their shares"
    with scenarios, test_tabs {
  play(() => {
    ((ines, id), entered) = (new_meeting(), checkpoint())
    ines.send(Server.register.enter(id, entry("ann", 100)))
    expired = mailed_code("ann", entered)
    wait(8 * 24h)
    tab = open_tab("/reset#{expired}")
    tab.type("Password", "a-password")
    tab.click("Set password")
    expect tab.has_text(css("form"), "expired")

    since = checkpoint()
    tab.click("Get a new link")
    _ = ask_by_form(tab, "ann")
    code = mailed_code("ann", since)
    wait(5m)
    _ = ask_by_form(tab, "ann")
    wait(1m)
    expect mails_to("ann", since).size == 1

    tab.visit("/reset#{code}")
    tab.type("Password", "a-password")
    tab.click("Set password")
    tab.click("Sign in with it")
    sign_in_by_form(tab, "ann", "a-password")
    expect tab.texts(css("h1")) == ["Annual meeting 2027"]
    expect tab.texts(css(".facts .mine dd")) == ["100 shares"]
  })
}

test "other expired invitations aren't renewed, and the page says the same for every address"
    with scenarios, test_tabs {
  play(() => {
    ((ines, id), admin) = (new_meeting(), signed_in("admin"))
    for name in ["ann", "bo"] { ines.send(Server.register.enter(id, entry(name, 100))) }
    admin.send(Server.people.set_disabled(holder_named(ines, id, "bo").id, true))
    admin.send(Server.people.invite("Ivo", "ivo@example.com", :inspector))
    wait(8 * 24h)
    (tab, since) = (open_tab("/forgot-password"), checkpoint())
    said_to_ann = ask_by_form(tab, "ann")
    expect said_to_ann[0].contains("a link is on its way")
    for name in ["bo", "ivo", "nobody"] {
      wait(1s)
      expect ask_by_form(tab, name) == said_to_ann
    }

    wait(1m)
    expect mails_to("ann", since).size == 1 and since.outgoing_calls("MAIL").size == 1
  })
}

test "an invited shareholder who tries to join is led to the form for a new link"
    with scenarios, test_tabs {
  play(() => {
    (ines, id) = new_meeting()
    ines.send(Server.register.enter(id, entry("ann", 100)))
    wait(8 * 24h)
    tab = open_tab("/")
    join_by_form(tab, "ann")
    expect tab.has_text(css("form"), "a shareholder can get a new link")
    tab.click("Get a new link")
    since = checkpoint()
    _ = ask_by_form(tab, "ann")
    anonymous().send(Server.reset.set_password(mailed_code("ann", since), "a-password"))
  })
}

// The meeting starts on the ninth day, so these ages cover a register that has closed too.
test "of every kind of invitee, just a shareholder on a register gets a whole new week"
    with scenarios {
  age = each(11m, 167h, 169h, 400 * 24h)
  play(() => {
    ((ines, id), admin) = (new_meeting(), signed_in("admin"))
    for name in ["listed", "disabled", "removed", "secretary", "inspector", "deputy"] {
      ines.send(Server.register.enter(id, entry(name, 5)))
    }

    admin.send(Server.people.set_disabled(holder_named(ines, id, "disabled").id, true))
    removed = holder_named(ines, id, "removed")
    ines.send(Server.register.remove(id, removed.id, Seen.of(removed.shares)))
    admin.send(Server.people.invite("Una", "unlisted@example.com", :shareholder))
    for (name, role) in [
      ("secretary", Role.secretary),
      ("inspector", :inspector),
      ("deputy", :admin),
    ] {
      admin.send(Server.people.set_role(holder_named(ines, id, name).id, role))
    }

    wait(age)
    (others, since) = (["removed", "unlisted", "secretary", "inspector", "deputy"], checkpoint())
    for name in others[..] + ["listed", "disabled", "nobody"] {
      anonymous().send(Server.reset.send_link("{name}@example.com"))
    }

    wait(1m)
    expect mails_to("listed", since).size == 1
    expect mails_to("disabled", since).size == 0 and mails_to("nobody", since).size == 0

    // The others can have a lost link sent again, but it ends with the week that they were given.
    for name in others {
      expect mails_to(name, since).size == if age < 168h { 1 } else { 0 }
    }

    wait(167h + 58m)
    anonymous().send(Server.reset.set_password(mailed_code("listed", since), "a-password"))
    if age >= 168h { return }
    for name in others {
      expect anonymous()
          .send(Server.reset.set_password(mailed_code(name, since), "a-password")) fails e
        and e.code == "bad-link"
    }
  })
}

// ## Sending one again, as an inspector

test "an invitation that has been accepted isn't sent again" with scenarios {
  play(() => {
    ((ines, id), entered) = (new_meeting(), checkpoint())
    ines.send(Server.register.enter(id, entry("ann", 100)))
    anonymous().send(Server.reset.set_password(mailed_code("ann", entered), "a-password"))
    since = checkpoint()
    expect ines.send(Server.register.invite_again(id, holder_named(ines, id, "ann").id)) fails e
      and e.message == "They've already accepted their invitation."
    wait(1m)
    expect since.outgoing_calls("MAIL").is_empty()
  })
}

test "an inspector can't revive the invitation of someone who has been made an admin"
    with scenarios, test_tabs {
  (role, days) = (each(Role.admin, :secretary, :inspector), each(1, 8))
  play(() => {
    ((ines, id), admin, entered) = (new_meeting(), signed_in("admin"), checkpoint())
    ines.send(Server.register.enter(id, entry("zed", 5)))
    first_link = mailed_code("zed", entered)
    admin.send(Server.people.set_role(holder_named(ines, id, "zed").id, role))
    wait(days * 24h)
    (tab, since) = (ines.open_tab("/meetings/{id}/register"), checkpoint())
    tab.click("Change zed")
    tab.click("Send the invitation again")
    wait(1m)
    expect mails_to("zed", since).size == 0
    expect tab.has_text(css("body"), "an admin has to invite them")

    if days == 8 {
      admin.send(Server.people.invite("Zed", "zed@example.com", role))
    }

    link = if days == 8 { mailed_code("zed", since) } else { first_link }
    anonymous().send(Server.reset.set_password(link, "a-password"))
    expect signed_in("zed").send(Server.account.me()).role == role
  })
}

// ## How often a new link is mailed

table Spelling | address: Str {
  plain        | "ann@example.com"
  capitals     | "Ann@Example.COM"
  padded       | " ann@example.com "
}

type Minutes = Int where 1 <= it <= 12
data Asking { spelling: Spelling, is_restarted: Bool, then_wait: Minutes }

test "however a shareholder's address is asked for, it's mailed just once in ten minutes" (
  askings: [Asking; 6],
) with scenarios {
  set_time_limit(5m)
  play(() => {
    (ines, id) = new_meeting()
    ines.send(Server.register.enter(id, entry("ann", 5)))
    wait(1m)
    move_clock(each(1h, 8 * 24h))
    var minutes_since_mail = 10
    for asking in askings {
      if asking.is_restarted { start([]) }
      (since, is_due) = (checkpoint(), minutes_since_mail >= 10)
      anonymous().send(Server.reset.send_link(asking.spelling.address))
      wait(1m * asking.then_wait)
      expect mails_to("ann", since).size == if is_due { 1 } else { 0 }
      minutes_since_mail = asking.then_wait + if is_due { 0 } else { minutes_since_mail }
    }
  })
}

test "requests for a new link that arrive together get one mail, whose link works" with scenarios {
  play(() => {
    (ines, id) = new_meeting()
    ines.send(Server.register.enter(id, entry("ann", 5)))
    wait(30s)
    move_clock(8 * 24h)
    simulate(only: [], () => {
      (since, asking) = (checkpoint(), Server.reset.send_link("ann@example.com"))
      expect tasks.map_index(3, _ => anonymous().post_call(asking).status()) == [200, 200, 200]
      wait(10s)
      expect mails_to("ann", since).size == 1
      anonymous().send(Server.reset.set_password(mailed_code("ann", since), "a-password"))
    })
  })
}

// Otherwise a stranger could find who is on a register by seeing which requests are counted.
test "a caller's hourly limit on new links is the same for every address" with scenarios {
  name = each("ann", "ines", "nobody")
  play(() => {
    (ines, id) = new_meeting()
    ines.send(Server.register.enter(id, entry("ann", 5)))
    wait(8 * 24h)
    asking = Server.reset.send_link("{name}@example.com")
    for _ in 0..60 { anonymous().send(asking) }
    expect anonymous().send(asking) fails e and e.message.contains("too many attempts")
  })
}
