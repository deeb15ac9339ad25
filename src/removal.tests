// Taking a backer off the register.
import csv
import test_tabs { css }
import server/scenarios { becomes_true, checkpoint, kill, start, wait }
import ../share/judging { Tally }
import ../share/weight { Weight }
import ./account { signed_in }
import ./board
import ./mailbox { recipients }
import ./main { play }
import ./meetings
import ./questions { Wording }
import ./report
import ./stories { Backed, totals, with_bo, without_bo }

with scenarios

test "a backer who is taken off leaves every total and loses the meeting, even after a restart" {
  is_restarted = each(false, true)
  play(() => {
    Backed { cast, bonus, debt } = Backed()
    cast.take_off(cast.ines, "bo")
    if is_restarted {
      kill()
      start([])
    }

    expect totals(cast) == without_bo
    expect cast.sam.send(Server.report.summary(cast.meeting_id)).cards == cast.cards()
    rows = csv.rows(cast.sam.get("/reports/{cast.meeting_id}").body, ',') catch e { panic("{e}") }
    expect rows[1..].map(row => row[..5].join("|"))
      == ["Bonus?|ann|Waiting for a reply|2|400", "Debt?|fund|Waiting for a reply|1|4400"]

    bo = signed_in("bo")
    expect bo.send(Server.account.me()).name == "bo" and bo.send(Server.meetings.list()).is_empty()
    expect bo.send(Server.meetings.one(cast.meeting_id)) fails e and e.kind is :not_found
    expect cast.back(bo, debt) fails e and e.kind is :not_found

    expect cast.reword(cast.ann, bonus, Wording { text: "Pay?" }) fails e
      and e.message.starts_with("Others have backed this question")
    cast.reword(cast.fund, debt, Wording { text: "Loans?" })
    cast.withdraw(cast.fund, debt)
  })
}

test "the confirmation is the same for everyone, and open screens follow the removal"
    with test_tabs {
  play(() => {
    cast = Backed().cast
    cast.enter("di", 5)
    _ = cast.ask(cast.ann, "Pay?", backers: [cast.cy])
    (ines, sam, bo) = (cast.ines.open_tab("/"), cast.sam.open_tab("/"), cast.bo.open_tab("/"))
    expect sam.texts(css(".with-replies h3")) == ["Bonus?", "Debt?", "Pay?"]
    for name in ["di", "bo"] {
      ines.click("Change {name}")
      ines.click("Take off the register")
      expect ines.is_visible("Any backings that they've given at this meeting go too.")
      ines.click("Take them off")
    }

    expect ines.texts(css(".facts .register dd")) == ["3 shareholders, 4,800 shares"]
    expect becomes_true(5s, () => sam.texts(css(".with-replies h3")) == ["Bonus?", "Pay?", "Debt?"])
    expect sam.texts(css(".with-replies .backers strong")) == ["2", "2", "1"]
    expect becomes_true(5s, () => {
      bo.is_visible("There's no such meeting, or you aren't on its register.")
    })
  })
}

test "a group keeps its questions, and its totals lose the backer" {
  play(() => {
    Backed { cast, bonus, debt } = Backed()
    id = cast.group("Money", [bonus, debt])
    listing = Server.board.listing(cast.meeting_id)
    expect cast.ann.send(listing).groups.get(id)?.backing == Weight { people: 4, shares: 5_000 }
    cast.take_off(cast.ines, "bo")
    expect cast.ann.send(listing).groups.get(id)?.backing == Weight { people: 3, shares: 4_800 }
    expect cast.lineup(id).value.subjects.map(it => it.id) == [bonus, debt]
  })
}

test "they get no mail, and a later reply is settled without them" {
  play(() => {
    Backed { cast, bonus, .. } = Backed()
    since = checkpoint()
    cast.take_off(cast.ines, "bo")
    cast.reply(bonus)
    wait(30s)
    expect recipients(since) == ["ann", "cy"]
    cast.judge(bonus, yes: [cast.ann, cast.cy])
    expect cast.card(bonus).status is :answered
    expect cast.card(bonus).latest?.tally == Tally { yes: Weight { people: 2, shares: 400 } }
  })
}

test "someone who is entered again starts with no backings" {
  play(() => {
    Backed { cast, bonus, debt } = Backed()
    cast.take_off(cast.ines, "bo")
    cast.enter("bo", 250)
    expect [bonus, debt].all(id => cast.card_for(cast.bo, id).stake is :onlooker)
    expect totals(cast) == [(4, 5_050), (2, 400), (1, 4_400)]
    cast.back(cast.bo, bonus)
    expect totals(cast) == [(4, 5_050), (3, 650), (1, 4_400)]
  })
}

test "what they've asked or backed at another meeting stays, and doesn't hold them at this one" {
  is_replied = each(false, true)
  play(() => {
    cast = Backed().cast
    other = cast.at_another_meeting([("bo", 50), ("cy", 70)])
    merger = other.ask(other.cy, "Merger?", backers: [other.bo])
    _ = other.ask(other.bo, "Fees?")
    if is_replied { other.reply(merger) }
    cast.take_off(cast.ines, "bo")
    expect totals(cast) == without_bo and totals(other) == [(2, 120), (2, 120), (1, 50)]
    expect other.card_for(other.bo, merger).stake is :backer
  })
}

// ## Refusals

test "an asker stays on the register, with their backings, until their question is withdrawn"
    with test_tabs {
  play(() => {
    Backed { cast, bonus, debt } = Backed()
    cast.back(cast.ann, debt)
    tab = cast.ines.open_tab("/")
    tab.click("Change ann")
    tab.click("Take off the register")
    tab.click("Take them off")
    expect tab.has_text(css("body"), "They've asked a question, so they have to stay")
    expect totals(cast) == [(4, 5_000), (3, 600), (3, 4_700)]

    for name in ["bo", "cy"] { cast.take_off(cast.ines, name) }
    cast.withdraw(cast.ann, bonus)
    cast.take_off(cast.ines, "ann")
    expect totals(cast) == [(1, 4_400), (1, 4_400)]
  })
}

test "only an inspector takes a backer off, and only before the meeting starts" {
  play(() => {
    cast = Backed().cast
    for who in [copy cast.sam, copy cast.cy, copy cast.bo, signed_in("admin")] {
      expect cast.take_off(who, "bo") fails e
        and e.message == "Only an inspector can see or change the register."
    }

    wait(217h)
    expect cast.take_off(cast.ines, "bo") fails e
      and e.message == "The meeting has started, so its register is closed."
    expect totals(cast) == with_bo
  })
}

// Without Bo, the fund's yes would pass this reply, before he had judged it or after it had failed.
test "someone who backs a question that has a reply stays, with all of their backings" {
  stage = each("he hasn't judged", "he has judged", "it's sent back", "it has a second reply")
  is_grouped = each(false, true)
  play(() => {
    Backed { cast, bonus, debt } = Backed()
    if is_grouped {
      cast.reply_to_group(cast.group("Money", [debt, cast.ask(cast.cy, "Loans?")]))
    } else {
      cast.reply(debt)
    }

    if stage != "he hasn't judged" { cast.judge(debt, no: [cast.bo]) }
    if stage != "he has judged" { cast.judge(debt, yes: [cast.fund]) }
    if stage == "it has a second reply" { cast.reply(debt) }
    before = cast.cards()
    expect cast.take_off(cast.ines, "bo") fails e
      and e.message.starts_with(
        "They back a question that the company has replied to, so they have"
      )
    expect cast.cards() == before and totals(cast)[..3] == with_bo

    // That reply doesn't hold anyone else.
    if not is_grouped {
      cast.take_off(cast.ines, "cy")
      expect cast.card(bonus).backing == Weight { people: 2, shares: 300 }
    }
  })
}
