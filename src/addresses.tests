// The addresses that an account can have.
import test_tabs { css, open_tab }
import server/scenarios { anonymous, checkpoint, wait }
import ./account { join_by_form, signed_in }
import ./main { play }
import ./people
import ./register { new_meeting }
import ./meetings

with scenarios, test_tabs

const unusable: List<Text> = ["josé@example.com", "x@bücher.example", "a/b@example.com"]
const refusal = "another address is needed"

test "an address that can't be verified is refused by both forms, and nothing is mailed" {
  play(() => {
    (admin, since) = (signed_in("admin"), checkpoint())
    (lobby, office) = (open_tab("/"), admin.open_tab("/people"))
    lobby.click("Create an account")
    lobby.type("Name", "Jo")
    lobby.type("Password", "a-password")
    office.type("Their name", "Jo")
    for address in unusable {
      wait(1s)
      lobby.type("Email", address)
      lobby.click("Join")
      expect lobby.has_text(css("form"), refusal) and not lobby.is_visible("Code")
      office.type("Their email", address)
      office.click("Invite")
      expect office.has_text(css("form"), refusal)
    }

    wait(1m)
    expect since.outgoing_calls("MAIL").is_empty()
    expect admin.send(Server.people.list()).size == 1
  })
}

test "someone with an apostrophe or a plus in their address joins, and is verified" {
  name = each("o'neil", "a+b")
  play(() => {
    (ines, id) = new_meeting()
    join_by_form(open_tab("/"), name)
    tab = ines.open_tab("/meetings/{id}/register")
    tab.click("Verify {name}@example.com")
    tab.type("Verified shares", "5")
    tab.click("Add to the register")
    expect signed_in(name).send(Server.meetings.one(id)).my_shares == 5
  })
}
