import test_tabs { css }
import server/scenarios { TestClient, anonymous, becomes_true, checkpoint, wait }
import ../share/judging { Tally }
import ../share/weight { Weight }
import ./account { joined, signed_in }
import ./board
import ./cast { Cast }
import ./mailbox { mailed_code, mails_to }
import ./main { play }
import ./meetings { annual_meeting }
import ./people { invited }
import ./reset

pub fn entry(name: Str, shares: Shares) -> Entry {
  Entry { name, email: Email.read("{name}@example.com") else panic("that's an address"), shares }
}

// Returns the inspector Ines, and the id of a meeting that she has set up.
pub fn new_meeting() -> (TestClient, Text) {
  (ines, _) = invited("ines", :inspector)
  id = ines.send(Server.meetings.add(annual_meeting()))
  (ines, id)
}

pub fn holder_named(inspector: TestClient, meeting_id: Str, name: Str) -> Holder {
  holders = inspector.send(Server.register.list(meeting_id)).holders
  copy (holders.first_where(holder => holder.name == name) else panic("they aren't listed"))
}

test "an inspector enters a shareholder, who is invited and then sees their shares"
    with scenarios, test_tabs {
  play(() => {
    (ines, id) = new_meeting()
    ines.send(Server.register.enter(id, entry("bo", 3_750)))
    (tab, since) = (ines.open_tab("/meetings/{id}/register"), checkpoint())
    tab.click("Add a shareholder")
    tab.type("Verified name", "Ann Reyes")
    tab.type("Email address", "ann@example.com")
    tab.type("Verified shares", "1,250")
    tab.click("Add to the register")
    expect tab.texts(css("td.holder")) == ["bo bo@example.com", "Ann Reyes ann@example.com"]
    expect tab.texts(css("td.shares")) == ["3,750", "1,250"]
    expect tab.texts(css(".facts .register dd")) == ["2 shareholders, 5,000 shares"]

    anonymous().send(Server.reset.set_password(mailed_code("ann", since), "a-password"))
    expect signed_in("ann").send(Server.meetings.one(id)).my_shares == 1_250
  })
}

test "someone who joined by themselves waits, and gets the name that the inspector verifies"
    with scenarios, test_tabs {
  play(() => {
    ((ines, id), ann) = (new_meeting(), joined("ann"))
    tab = ines.open_tab("/meetings/{id}/register")
    tab.click("Verify ann@example.com")
    tab.type("Verified name", "Ann Reyes")
    tab.type("Verified shares", "40")
    tab.click("Add to the register")
    expect not tab.is_visible("Verify ann@example.com")
    expect ann.send(Server.account.me()).name == "Ann Reyes"
    expect ann.send(Server.meetings.list()).map(meeting => meeting.my_shares) == [some(40)]
  })
}

test "an inspector corrects a holding, and then removes it" with scenarios, test_tabs {
  play(() => {
    ((ines, id), ann) = (new_meeting(), joined("ann"))
    ines.send(Server.register.enter(id, entry("ann", 1_000)))
    tab = ines.open_tab("/meetings/{id}/register")
    tab.click("Change ann")
    tab.click("Correct shares")
    tab.type("Verified shares", "0")
    tab.click("Save shares")
    expect tab.is_visible("Enter a whole number of shares, from 1 to a trillion.")
    tab.type("Verified shares", "100")
    tab.click("Save shares")
    expect ann.send(Server.meetings.one(id)).my_shares == 100

    tab.click("Change ann")
    tab.click("Take off the register")
    tab.click("Take them off")
    expect ann.send(Server.meetings.one(id)) fails e and e.kind is :not_found
  })
}

test "canceling an entry or a correction closes its dialog, and changes nothing"
    with scenarios, test_tabs {
  play(() => {
    cast = Cast()
    tab = cast.ines.open_tab("/")
    tab.click("Add a shareholder")
    tab.type("Verified name", "Di")
    tab.type("Email address", "di@example.com")
    tab.type("Verified shares", "5")
    tab.click("Cancel")
    expect tab.count(css("dialog")) == 0
    tab.click("Change bo")
    tab.click("Correct shares")
    tab.type("Verified shares", "250")
    tab.click("Cancel")
    expect tab.count(css("dialog")) == 0
    tab.reload()
    expect tab.texts(css(".facts .register dd")) == ["4 shareholders, 5,000 shares"]
  })
}

test "nobody is entered twice, and those who run the meeting aren't entered at all" with scenarios {
  play(() => {
    ((ines, id), _) = (new_meeting(), invited("sam", :secretary))
    ines.send(Server.register.enter(id, entry("ann", 5)))
    expect ines.send(Server.register.enter(id, entry("ANN", 9))) fails e
      and e.message.starts_with("ann@example.com is already on the register")
    for name in ["sam", "ines", "admin"] {
      expect ines.send(Server.register.enter(id, entry(name, 5))) fails e
        and e.message.contains("helps to run the meeting")
    }
  })
}

test "the register closes when the meeting starts, but an invitation can be sent again"
    with scenarios, test_tabs {
  play(() => {
    (first_session, id) = new_meeting()
    first_session.send(Server.register.enter(id, entry("ann", 5)))
    wait(217h)
    ines = signed_in("ines")
    ann = holder_named(ines, id, "ann")
    for call in [
      ines.new_call(Server.register.enter(id, entry("bo", 5))),
      ines.new_call(Server.register.import_file(id, csv_file("Bo,bo@example.com,5"))),
      ines.new_call(Server.register.correct(id, ann.id, Edit.of(ann.shares, 500))),
      ines.new_call(Server.register.remove(id, ann.id, Seen.of(ann.shares))),
    ] {
      expect call.send().contains("The meeting has started, so its register is closed.")
    }

    (tab, since) = (ines.open_tab("/meetings/{id}/register"), checkpoint())
    expect not tab.is_visible("Add a shareholder")
    tab.click("Change ann")
    tab.click("Send the invitation again")
    anonymous().send(Server.reset.set_password(mailed_code("ann", since), "a-password"))
  })
}

test "an admin can't take someone off a register by withdrawing their invitation" with scenarios {
  play(() => {
    (ines, id) = new_meeting()
    ines.send(Server.register.enter(id, entry("ann", 5)))
    withdrawing = Server.people.withdraw(holder_named(ines, id, "ann").id)
    expect signed_in("admin").send(withdrawing) fails e and e.message.contains("on a meeting's")
  })
}

test "an inspector is told if an account has been disabled" with scenarios {
  play(() => {
    (ines, id) = new_meeting()
    ines.send(Server.register.enter(id, entry("ann", 5)))
    ann_id = holder_named(ines, id, "ann").id
    signed_in("admin").send(Server.people.set_disabled(ann_id, true))
    next_year = ines.send(Server.meetings.add(annual_meeting()))
    expect ines.send(Server.register.enter(next_year, entry("ann", 5))) fails e
      and e.message == "An admin has disabled ann@example.com's account."
    expect ines.send(Server.register.invite_again(id, ann_id)) fails e
      and e.message.contains("disabled")
  })
}

// ## An inspector who is on the register

// Returns Ann's line, after an admin has made her an inspector.
fn promote_ann(cast: Cast) -> Holder {
  ann = cast.holder("ann")
  signed_in("admin").send(Server.people.set_role(ann.id, :inspector))
  ann
}

test "an inspector can't turn a result by changing a register that they're on" with scenarios {
  play(() => {
    cast = Cast()
    id = cast.meeting_id
    cast.enter("di", 5)
    question = cast.ask(cast.ann, "Why?", backers: [cast.bo, cast.cy, cast.fund])
    cast.reply(question)
    cast.judge(question, yes: [cast.ann, cast.bo], no: [cast.fund])
    ann = promote_ann(cast)
    (fund, di) = (holder_named(cast.ann, id, "fund"), holder_named(cast.ann, id, "di"))
    for call in [
      cast.ann.new_call(Server.register.correct(id, ann.id, Edit.of(ann.shares, 9_000))),
      cast.ann.new_call(Server.register.correct(id, fund.id, Edit.of(fund.shares, 1))),
      cast.ann.new_call(Server.register.enter(id, entry("ed", 5))),
      cast.ann.new_call(Server.register.import_file(id, csv_file("Ed,ed@example.com,5"))),
      cast.ann.new_call(Server.register.remove(id, di.id, Seen.of(di.shares))),
    ] {
      expect call.send().contains("You're on this register, so another inspector must change it.")
    }

    cast.judge(question, yes: [cast.cy])
    expect cast.card(question).latest?.tally
      == Tally { yes: Weight { people: 3, shares: 600 }, no: Weight { people: 1, shares: 4_400 } }
    expect cast.card(question).status is :returned

    second = cast.ann.send(Server.meetings.add(annual_meeting()))
    cast.ann.send(Server.register.enter(second, entry("bo", 200)))
    expect cast.bo.send(Server.meetings.one(second)).my_shares == 200
  })
}

test "they still read it and send invitations again, and can change it once they're taken off"
    with scenarios, test_tabs {
  play(() => {
    cast = Cast()
    cast.enter("di", 5)
    ann = promote_ann(cast)
    wait(1m)
    (tab, since) = (cast.ann.open_tab("/"), checkpoint())
    expect tab.has_text(
      css("main"),
      "You're on this register, so another inspector must change it.",
    )
    expect tab.texts(css("td.shares")) == ["4,400", "300", "200", "100", "5"]
    for control in ["Add a shareholder", "Import a file", "Change ann", "Change fund"] {
      expect not tab.is_visible(control)
    }

    tab.click("Change di")
    expect tab.texts(css("[role=menuitem]")) == ["Send the invitation again"]
    tab.click("Send the invitation again")
    anonymous().send(Server.reset.set_password(mailed_code("di", since), "a-password"))

    removing = Server.register.remove(cast.meeting_id, ann.id, Seen.of(ann.shares))
    expect cast.ann.send(removing) fails e and e.kind is :forbidden
    cast.ines.send(removing)
    expect becomes_true(5s, () => tab.is_visible("Add a shareholder"))
    cast.ann.send(Server.register.enter(cast.meeting_id, entry("ed", 5)))
  })
}

// ## Importing a file

pub fn csv_file(lines: Str) -> calls.Upload<1_000_000> {
  bytes = concat(["Name,Email,Shares\n", lines])
  calls.Upload { client_file_name: "register.csv", client_content_type: "text/csv", bytes }
}

test "an inspector imports a file, which leaves out those who are already entered"
    with scenarios, test_tabs {
  play(() => {
    (ines, id) = new_meeting()
    ines.send(Server.register.enter(id, entry("ann", 5)))
    (tab, since) = (ines.open_tab("/"), checkpoint())
    tab.click("Import a file")
    tab.add_file(
      "register.csv",
      "text/csv",
      csv_file("ann,ann@example.com,5\nBo,bo@example.com,70\n").bytes,
    )
    tab.drop_files(css(".drop-zone"), ["register.csv"])
    expect tab.is_visible("1 shareholder added.")
    expect tab.texts(css("td.shares")) == ["70", "5"]
    anonymous().send(Server.reset.set_password(mailed_code("bo", since), "a-password"))
  })
}

test "a file with a mistake in it enters nobody and invites nobody" with scenarios {
  play(() => {
    (ines, id) = new_meeting()
    ines.send(Server.register.enter(id, entry("ann", 5)))
    (mistake, since) = (each("Ann,ann@example.com,6", "Ines,ines@example.com,6"), checkpoint())
    expect ines.send(
      Server.register.import_file(id, csv_file("Bo,bo@example.com,70\n{mistake}"))
    ) fails e and e.message.starts_with("Line 3: ")
    wait(1m)
    expect ines.send(Server.register.list(id)).holders.size == 1
    expect mails_to("bo", since).is_empty()
  })
}

test "no entry, import or correction takes a register past a quadrillion shares" with scenarios {
  set_time_limit(2m)
  play(() => {
    ((ines, id), trillion) = (new_meeting(), 1_000_000_000_000)
    scenarios.set_peer("smtp", :down)  // A thousand invitations would take long to simulate.
    lines = List.filled_by(999, number => "H,{number}@example.com,{trillion}")
    _ = ines.send(Server.register.import_file(id, csv_file(lines.join("\n"))))
    ines.send(Server.register.enter(id, entry("ann", 5)))
    ines.send(Server.register.enter(id, entry("fund", trillion - 5)))
    ann = holder_named(ines, id, "ann")
    for call in [
      ines.new_call(Server.register.enter(id, entry("bo", 1))),
      ines.new_call(Server.register.import_file(id, csv_file("Bo,bo@example.com,1"))),
      ines.new_call(Server.register.correct(id, ann.id, Edit.of(ann.shares, 6))),
    ] {
      expect call.send().contains("That would put more than a quadrillion shares on the register.")
    }

    _ = ines.send(Server.register.correct(id, ann.id, Edit.of(ann.shares, 4)))
    expect ines.send(Server.meetings.one(id)).register.shares == 1_000 * trillion - 1
  })
}

// ## Names

test "being entered for another meeting renames nobody at the first" with scenarios {
  is_imported = each(false, true)
  play(() => {
    cast = Cast()
    first = cast.ask(cast.bo, "Why?")
    other = cast.at_another_meeting()
    if is_imported {
      file = csv_file("Somebody Else,bo@example.com,7")
      _ = cast.ines.send(Server.register.import_file(other.meeting_id, file))
    } else {
      renamed = Entry { ..entry("bo", 7), name: "Somebody Else" }
      cast.ines.send(Server.register.enter(other.meeting_id, renamed))
    }

    expect cast.card(first).asker == "bo"
    expect cast.holder("bo").shares == 200

    // The second meeting goes by the name that was entered for it, even after a correction.
    other.correct("Somebody Else", 8)
    second = other.ask(cast.bo, "How?")
    expect cast.sam.send(Server.board.thread(other.meeting_id, second)).card.asker
      == "Somebody Else"
  })
}

test "an admin can't rename someone on a register by inviting them again" with scenarios {
  play(() => {
    (ines, id) = new_meeting()
    ines.send(Server.register.enter(id, entry("ann", 5)))
    signed_in("admin").send(Server.people.invite("Somebody Else", "ann@example.com", :shareholder))
    expect ines.send(Server.register.list(id)).holders.map(it => it.name) == ["ann"]
  })
}
