// Making groups and changing them.
import server/scenarios { kill, start, TestClient, wait }
import ./account { signed_in }
import ./cast { Cast }
import ./main { play }
import ./questions { Wording }
import ./stories { as_grouped, Story, ungrouped }

with scenarios

fn outsiders(cast: Cast) -> List<TestClient> { [cast.ann, cast.ines, signed_in("admin")] }

test "a group outlasts a restart, and dissolving it leaves its questions as they were" {
  play(() => {
    story = Story()
    cast = story.cast
    before = cast.cards()
    kill()
    start([])
    expect cast.cards() == before and story.outline() == as_grouped
    cast.dissolve(story.group)
    expect story.outline() == ungrouped
    expect cast.cards().map(card => card.backing) == before.map(card => card.backing)
    expect cast.dissolve(story.group) fails e and e.kind is :not_found
    cast.reply(story.bonus)
  })
}

test "a new group has a heading, and 2 to 20 different questions" {
  play(() => {
    cast = Cast()
    ids = List.filled_by(21, i => cast.ask(cast.ann, "Why {i}?"))
    before = cast.cards()
    for size in [0, 1, 21] {
      expect cast.group("Why", ids[..size]) fails e
        and e.message == "A group has 2 to 20 questions."
    }

    expect cast.group("Why", [ids[0], ids[0]]) fails e and e.message.contains("2 to 20")
    for heading in ["", " ", "é".repeat(101)] {
      body = `{"meeting_id": "M", "heading": "H", "question_ids": ["A", "B"]}`
        .replace(`"M"`, "\"{cast.meeting_id}\"")
        .replace(`"H"`, "\"{heading}\"")
        .replace(`"A", "B"`, "\"{ids[0]}\", \"{ids[1]}\"")
      sent = cast.sam.post("/_calls/groups/make", body)
      expect sent.status() == 400 and sent.contains("Enter a heading of up to 100 characters.")
    }

    expect cast.cards() == before
    full = cast.group("é".repeat(100), ids[..20])
    expect cast.sam.send(Server.groups.add(full, [ids[20]])) fails e and e.kind is :invalid
    expect cast.cards().count(card => card.group is not none) == 20
  })
}

test "no group takes a question that has a reply, is in a group or is from another meeting" {
  play(() => {
    story = Story()
    cast = story.cast
    (replied, free) = (cast.ask(cast.bo, "Auditor?"), cast.ask(cast.bo, "Fees?"))
    cast.reply(replied)
    cast.judge(replied, no: [cast.bo])
    _ = cast.group("Money", [story.debt, cast.ask(cast.bo, "Loans?")])
    elsewhere = cast.at_another_meeting([("ann", 5)]).ask(cast.ann, "Merger?")
    before = cast.cards()
    for (id, reason) in [
      (replied, "has a reply"),
      (copy story.debt, "already in a group"),
      (elsewhere, "another meeting"),
    ] {
      expect cast.group("More", [free, id]) fails e and e.message.contains(reason)
      expect story.add(id) fails e and e.message.contains(reason)
    }

    expect cast.cards() == before
  })
}

test "nobody but the secretary makes or changes a group" {
  play(() => {
    story = Story()
    cast = story.cast
    free: List<Text> = [story.debt, cast.ask(cast.bo, "Loans?")]
    (before, seen) = (cast.cards(), cast.lineup(story.group))
    for other in outsiders(cast) {
      expect other.send(Server.groups.make(cast.meeting_id, "Money", free)) fails e
        and e.kind is :forbidden
      expect other.send(Server.groups.dissolve(seen)) fails e and e.kind is :forbidden
      expect other.send(Server.groups.add(story.group, free)) fails e and e.kind is :forbidden
      expect story.rename(other, "Wages") fails e and e.kind is :forbidden
      expect story.take_out(other, story.pay) fails e and e.kind is :forbidden
    }

    expect cast.cards() == before
  })
}

test "a grouped question takes no first reply by itself" {
  play(() => {
    story = Story()
    expect story.cast.reply(story.bonus) fails e and e.message.contains("in a group")
  })
}

test "a group that a rewording or a withdrawal leaves with one question dissolves" {
  is_reworded = each(true, false)
  play(() => {
    story = Story()
    cast = story.cast
    cast.back(cast.bo, story.bonus, is_backed: false)
    cast.reword(cast.ann, story.bonus, Wording { text: "Bonus?" })
    expect story.outline() == as_grouped
    if is_reworded {
      cast.reword(cast.ann, story.bonus, Wording { text: "Bonus?", background: "See page 4." })
    } else {
      cast.withdraw(cast.ann, story.bonus)
    }

    expect story.outline() == ungrouped[if is_reworded { 0 } else { 1 }..]
    cast.reply(story.pay)
  })
}

test "the secretary changes a group even after questions close, and can undo each change" {
  play(() => {
    story = Story()
    sam = story.cast.sam
    wait(240h)
    story.take_out(sam, story.pay)
    expect story.outline() == ungrouped
    again = Story { ..story, group: story.cast.group("Executive pay", [story.pay, story.debt]) }
    again.add(story.bonus)
    again.take_out(sam, story.debt)
    expect story.outline() == as_grouped
    expect story.take_out(sam, story.pay) fails e and e.message.contains("has left this group")
    again.rename(sam, "Wages")
    expect story.outline() == ["Wages: Bonus?", "Debt?", "Wages: Pay?"]
    expect again.rename(sam, "Salaries") fails _
  })
}

test "a reworded question leaves its group and can come back, and a withdrawn one leaves too" {
  play(() => {
    story = Story()
    cast = story.cast
    fees = cast.ask(cast.ann, "Fees?")
    story.add(fees)
    cast.reword(cast.ann, fees, Wording { text: "What fees?" })
    expect story.outline() == as_grouped + ["What fees?"]
    story.add(fees)
    expect story.outline() == as_grouped + ["Executive pay: What fees?"]
    cast.withdraw(cast.ann, fees)
    expect story.outline() == as_grouped
  })
}

test "a question that its asker takes out is never grouped again, and its partner is free" {
  play(() => {
    story = Story()
    cast = story.cast
    expect story.take_out(cast.bo, story.pay) fails e and e.kind is :forbidden
    expect story.take_out(cast.fund, story.debt) fails e and e.kind is :forbidden
    story.take_out(cast.cy, story.pay)
    expect story.outline() == ungrouped
    again = Story { ..story, group: cast.group("Money", [story.bonus, story.debt]) }

    cast.back(cast.bo, story.pay, is_backed: false)
    cast.reword(cast.cy, story.pay, Wording { text: "Whose pay?" })
    kill()
    start([])
    expect again.add(story.pay) fails e and e.message.contains("can't be grouped again")
    cast.dissolve(again.group)
    expect cast.group("Pay", [story.bonus, story.pay]) fails e and e.kind is :forbidden
    cast.withdraw(cast.cy, story.pay)
  })
}
