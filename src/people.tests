import calls { Seen }
import test_tabs
import server/scenarios { TestClient, anonymous, checkpoint }
import ./account { joined, signed_in }
import ./cast { Cast }
import ./mailbox { mailed_code }
import ./main { play }
import ./people
import ./register { Shares }
import ./reset
import ./roles { Role }

// Returns someone whom the admin has invited, and their account's id.
pub fn invited(name: Str, role: Role = :shareholder) -> (TestClient, Text) {
  (admin, since) = (signed_in("admin"), checkpoint())
  admin.send(Server.people.invite(name, "{name}@example.com", role))
  anonymous().send(Server.reset.set_password(mailed_code(name, since), "a-password"))
  (signed_in(name), id_of(admin, name))
}

pub fn id_of(staff: TestClient, name: Str) -> Text {
  everyone = staff.send(Server.people.list())
  copy (everyone.first_where(it => it.email == "{name}@example.com") else panic("not listed")).id
}

test "an admin invites another, demotes them, and disables them" with scenarios, test_tabs {
  play(() => {
    (office, since) = (signed_in("admin").open_tab("/meetings"), checkpoint())
    office.click("People")
    office.type("Their name", "ann")
    office.type("Their email", "ann@example.com")
    office.type("Their role", "admin")
    office.click("Invite")
    anonymous().send(Server.reset.set_password(mailed_code("ann", since), "a-password"))

    ann = signed_in("ann")
    expect ann.send(Server.people.list()).size == 2
    office.click("Change ann@example.com")
    office.click("Make shareholder")
    expect ann.send(Server.people.list()) fails e and e.kind is :forbidden
    office.click("Change ann@example.com")
    office.click("Disable account")
    expect ann.send(Server.people.list()) fails e and e.kind is :signed_out
  })
}

test "only an admin gives a role or disables an account" with scenarios {
  play(() => {
    ((ann, _), _) = (invited("ann", each(:shareholder, :secretary, :inspector)), invited("bo"))
    inviting = Server.people.invite("cy", "cy@example.com", :secretary)
    expect ann.send(inviting) fails e and e.kind is :forbidden
    for person in signed_in("admin").send(Server.people.list()) {
      expect ann.send(Server.people.set_role(person.id, :admin)) fails e and e.kind is :forbidden
      expect ann.send(Server.people.set_disabled(person.id, true)) fails e and e.kind is :forbidden
    }
  })
}

test "an admin can disable another, even the first, but not themselves" with scenarios {
  play(() => {
    ((ann, ann_id), first) = (invited("ann", :admin), signed_in("admin"))
    ann.send(Server.people.set_disabled(id_of(ann, "admin"), true))
    expect first.send(Server.people.list()) fails e and e.kind is :signed_out
    expect ann.send(Server.people.set_disabled(ann_id, true)) fails e and e.kind is :forbidden
  })
}

test "withdrawing an invitation ends its link, and frees its address without its role"
    with scenarios {
  play(() => {
    (admin, since) = (signed_in("admin"), checkpoint())
    admin.send(Server.people.invite("Ann Reyes", "ann@example.com", :inspector))
    code = mailed_code("ann", since)
    admin.send(Server.people.withdraw(id_of(admin, "ann")))
    expect anonymous().send(Server.reset.set_password(code, "a-password")) fails e
      and e.code == "bad-link"
    me = joined("ann").send(Server.account.me())
    expect me.name == "ann" and me.role is :shareholder
  })
}

// access.tests' search never gets this call to save, so this tries it on each kind of account.
test "only an open invitation that's on no register is withdrawn" with scenarios {
  play(() => {
    (cast, admin, _) = (Cast(), signed_in("admin"), joined("newcomer"))
    admin.send(Server.people.invite("Dep", "deputy@example.com", :admin))
    for name in ["listed", "removed"] { cast.enter(name, 5) }

    removing = Server.register.remove(cast.meeting_id, id_of(admin, "removed"), Seen.of(Shares(5)))
    cast.ines.send(removing)
    before = admin.send(Server.people.list())
    for person in before {
      expect admin.post_call(Server.people.withdraw(person.id)).status() < 500
    }

    expect admin.send(Server.people.list())
      == before.filter(it => it.email != "deputy@example.com" and it.email != "removed@example.com")
  })
}
