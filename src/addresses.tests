// The addresses that an account can have.
import test_tabs { css, open_tab }
import server/scenarios { anonymous, checkpoint, start, wait }
import ./account { join_by_form, sign_in_by_form, signed_in }
import ./mailbox { mailed_code }
import ./main { play }
import ./people
import ./register { csv_file, new_meeting }
import ./reset
import ./meetings

with scenarios, test_tabs

const unusable: List<Text> = ["josé@example.com", "x@bücher.example", "a/b@example.com"]
const refusal = "another address is needed"

test "an address that can't be verified is refused by both forms, and nothing is mailed" {
  play(() => {
    (admin, since) = (signed_in("admin"), checkpoint())
    (lobby, office) = (open_tab("/"), admin.open_tab("/people"))
    lobby.click("Create an account")
    lobby.type("Name", "Jo")
    lobby.type("Password", "a-password")
    office.type("Their name", "Jo")
    for address in unusable {
      wait(1s)
      lobby.type("Email", address)
      lobby.click("Join")
      expect lobby.has_text(css("form"), refusal) and not lobby.is_visible("Code")
      office.type("Their email", address)
      office.click("Invite")
      expect office.has_text(css("form"), refusal)
    }

    wait(1m)
    expect since.outgoing_calls("MAIL").is_empty()
    expect admin.send(Server.people.list()).size == 1
  })
}

test "someone with an apostrophe or a plus in their address joins, and is verified" {
  name = each("o'neil", "a+b")
  play(() => {
    (ines, id) = new_meeting()
    join_by_form(open_tab("/"), name)
    tab = ines.open_tab("/meetings/{id}/register")
    tab.click("Verify {name}@example.com")
    tab.type("Verified shares", "5")
    tab.click("Add to the register")
    expect signed_in(name).send(Server.meetings.one(id)).my_shares == 5
  })
}

// Only this setting can still make such an account. test/data_with_odd_addresses.py has older ones.
test "an account whose address is no longer taken can still reset its password and sign in" {
  set_time_limit(2m)
  play(() => {
    start(["ADMIN_EMAIL=josé@example.com"])
    (tab, since) = (open_tab("/forgot-password"), checkpoint())
    tab.type("Email", "josé@example.com")
    tab.click("Send a link")
    anonymous().send(Server.reset.set_password(mailed_code("josé", since), "another-password"))
    tab.visit("/")
    sign_in_by_form(tab, "josé", "another-password")
    expect tab.is_visible("Your account")
  })
}

const local_parts: List<Text> = ["jo", "J.o", "josé", "", ".jo", "\"j o\"", "j".repeat(64)]
const marks = "!\"#$%&'()*+,-./:;<=>?@[\\]^_`\{|}~ "

const domains: List<Text> = [
  "example.com", "Example.COM ", "bücher.example", "xn--bcher-kva.example", "localhost", "10.0.0.1",
  "[10.0.0.1]", "a_b.example", "example.com.",
]

// Tries an address at each way in. The register comes last, as it does for someone who has joined.
fn check_ways_in_agree(addresses: [Text]) {
  play(() => {
    ((ines, id), admin) = (new_meeting(), signed_in("admin"))
    for address in addresses {
      joining = anonymous().post_call(Server.account.join("Jo", address, "a-password", none))
      inviting = admin.post_call(Server.people.invite("Jo", address, :shareholder))
      file = csv_file("Jo,\"{address.replace("\"", "\"\"")}\",5")
      is_verified = ines.post_call(Server.register.import_file(id, file)).status() == 200
      for reply in [joining, inviting] {
        expect (address, reply.status() == 200) == (address, is_verified)
        expect is_verified or reply.contains(refusal)
      }
    }
  })
}

test "joining and inviting take just the addresses that the register does" {
  domain = domains[each(0..domains.size)]
  check_ways_in_agree(local_parts.map(local_part => "{local_part}@{domain}"))
}

test "they agree on every mark of punctuation too" {
  check_ways_in_agree(marks.bytes.map(mark => "j{Char(mark)}o@example.com"))
}
