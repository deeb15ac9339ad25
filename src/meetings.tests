import test_tabs { css }
import time
import server/scenarios { wait }
import ../share/judging { Status }
import ./account { joined, signed_in }
import ./board
import ./cast { Cast }
import ./main { play }
import ./people { invited }
import ./register { new_meeting }

fn at(timestamp: Str) -> Moment { time.parse(timestamp) else panic("that isn't a timestamp") }

// A scene starts on 1 March 2027, so this meeting is just over nine days away.
pub fn annual_meeting() -> Details {
  Details {
    company: "Tern Line plc",
    title: "Annual meeting 2027",
    starts_at: at("2027-03-10T10:00:00Z"),
    questions_close_at: at("2027-03-10T12:00:00Z"),
    judging_period: :day,
  }
}

test "an inspector sets up a meeting, and is told of a time that has passed"
    with scenarios, test_tabs {
  play(() => {
    (inspector, _) = invited("ines", :inspector)
    tab = inspector.open_tab("/meetings")
    tab.click("Set up a meeting")
    tab.type("Company", "Tern Line plc")
    tab.type("Name of the meeting", "Annual meeting 2027")
    tab.type("The meeting starts", "2027-02-10T10:00")
    tab.type("Questions close", "2027-03-10T12:00")
    tab.type("Time to judge each reply", "day")
    tab.click("Save meeting")
    expect tab.is_visible("That time has already passed.")

    tab.type("The meeting starts", "2027-03-10T10:00")
    tab.click("Save meeting")
    expect inspector.send(Server.meetings.list()).map(it => it.details)
      == [Details { ..annual_meeting(), backing_period: :day }]
    expect tab.is_visible("Nobody is on the register yet.")
  })
}

test "an inspector sets and changes the time to back, beside the time to judge"
    with scenarios, test_tabs {
  play(() => {
    (inspector, _) = new_meeting()
    tab = inspector.open_tab("/meetings")
    tab.click("Set up a meeting")
    expect tab.value("Time to back each question") == "day"
    expect tab.texts(css("option"))[..4] == ["None", "1 hour", "1 day", "3 days"]
    tab.click("Cancel")

    var saved = BackingPeriod.no_time
    for chosen in [BackingPeriod.three_days, :no_time] {
      wait(1s)
      tab.click("Edit Annual meeting 2027")
      expect tab.value("Time to back each question") == saved.name
      tab.type("Time to back each question", chosen.name)
      tab.click("Save meeting")
      saved = inspector.send(Server.meetings.list())[0].details.backing_period
      expect saved == chosen
    }
  })
}

test "meetings are listed with the latest first" with scenarios, test_tabs {
  play(() => {
    admin = signed_in("admin")
    for (title, month) in [("May", "05"), ("June", "06"), ("April", "04")] {
      starts_at = at("2027-{month}-01T10:00:00Z")
      _ = admin.send(Server.meetings.add(Details { ..annual_meeting(), title, starts_at }))
    }

    expect admin.open_tab("/meetings").texts(css(".meeting h2")) == ["June", "May", "April"]
  })
}

test "neither the secretary nor a shareholder can set up or change a meeting"
    with scenarios, test_tabs {
  play(() => {
    id = signed_in("admin").send(Server.meetings.add(annual_meeting()))
    (user, _) = invited("sam", each(:secretary, :shareholder))
    change = Edit.of(annual_meeting(), Details { ..annual_meeting(), judging_period: :hour })
    expect not user.open_tab("/meetings").is_visible("Set up a meeting")
    expect user.send(Server.meetings.add(annual_meeting())) fails e and e.kind is :forbidden
    expect user.send(Server.meetings.update(id, change)) fails e and e.kind is :forbidden
  })
}

test "someone who is on no register sees no meeting, and is told why" with scenarios, test_tabs {
  play(() => {
    id = signed_in("admin").send(Server.meetings.add(annual_meeting()))
    stranger = joined("mal")
    expect stranger.open_tab("/").is_visible("Your shares haven't been verified yet")
    expect stranger.send(Server.meetings.one(id)) fails e and e.kind is :not_found
  })
}

test "once a meeting has started, questions can be given longer but its start stays"
    with scenarios {
  play(() => {
    id = signed_in("admin").send(Server.meetings.add(annual_meeting()))
    wait(240h)
    (admin, later) = (signed_in("admin"), at("2027-04-01T10:00:00Z"))
    moved = Edit.of(annual_meeting(), Details { ..annual_meeting(), starts_at: later })
    expect admin.send(Server.meetings.update(id, moved)) fails e
      and e.message == "The meeting has started, so its start can't be moved."

    extended = Edit.of(annual_meeting(), Details { ..annual_meeting(), questions_close_at: later })
    expect admin.send(Server.meetings.update(id, extended)).questions_close_at == later
  })
}

test "an inspector changes a meeting, which doesn't cut short a reply that's being judged"
    with scenarios, test_tabs {
  play(() => {
    cast = Cast()
    id = cast.ask(cast.ann, "Why?")
    cast.reply(id)
    tab = cast.ines.open_tab("/meetings")
    expect tab.is_visible("4 shareholders on the register")
    tab.click("Edit Annual meeting 2027")
    tab.type("Time to judge each reply", "hour")
    tab.click("Save meeting")
    later = cast.ask(cast.bo, "How?")
    cast.reply(later)
    wait(2h)
    expect cast.card(id).status is :being_judged and cast.card(later).status is :returned
  })
}

test "each reply is judged for the time that was chosen, which is 3 days by default"
    with scenarios {
  (chosen, hours) = each((none, 72), (some(JudgingPeriod.hour), 1), (some(:week), 168))
  play(() => {
    cast = Cast()
    Details { company, title, starts_at, questions_close_at, .. } = annual_meeting()
    var details = Details { company, title, starts_at, questions_close_at }
    if chosen is some(period) { details.judging_period = period }
    _ = cast.ines.send(Server.meetings.update(cast.meeting_id, Edit.of(annual_meeting(), details)))
    id = cast.ask(cast.ann, "Why?", backers: [cast.bo])
    for ending in [Status.returned, Status.unanswered] {
      cast.reply(id)
      wait(1h * hours - 1m)
      cast.judge(id, no: [cast.ann])
      expect cast.card(id).status is :being_judged
      wait(1m)
      expect cast.card(id).status == ending
      expect cast.judge(id, yes: [cast.bo]) fails e and e.message.contains("is over")
    }
  })
}

test "a holding is for one meeting, and opens no other" with scenarios {
  play(() => {
    cast = Cast()
    other = cast.at_another_meeting([("bo", 7)])
    id = other.ask(cast.bo, "Why?")
    expect cast.bo.send(Server.board.thread(other.meeting_id, id)).card.backing.shares == 7
    expect cast.bo.send(Server.board.listing(cast.meeting_id)).cards.is_empty()
    expect cast.ann.send(Server.meetings.list()).map(it => it.id) == [cast.meeting_id]
    meeting_id = each(copy other.meeting_id, copy cast.meeting_id)
    expect cast.ann.send(Server.board.thread(meeting_id, id)) fails e and e.kind is :not_found
  })
}
