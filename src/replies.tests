import test_tabs { css }
import server/scenarios { kill, start, wait }
import ../share/judging { Tally }
import ../share/weight { Weight }
import ./account { joined, signed_in }
import ./cast { Cast }
import ./main { play }
import ./people { id_of }
import ./register { csv_file, Entry, entry }
import ./board

with scenarios

test "a reply that most people and most shares accept answers the question, for good" {
  play(() => {
    cast = Cast()
    id = cast.ask(cast.ann, "Why?", backers: [cast.bo, cast.cy])
    cast.reply(id)
    cast.judge(id, yes: [cast.ann, cast.cy])
    expect cast.card(id).status is :being_judged
    cast.judge(id, no: [cast.bo])
    expect cast.card(id).status is :answered
    expect cast.judge(id, no: [cast.cy]) fails e and e.message == "Judging of this reply is over."
    expect cast.sam.send(Server.replies.publish(Seen.of(cast.card(id).subject), 2, "Also…")) fails e
      and e.message.contains("only if its first has been judged and has failed")
  })
}

test "a reply that fails either test gets one more, which is judged afresh" {
  play(() => {
    cast = Cast()
    id = cast.ask(cast.ann, "Why?", backers: [cast.bo, cast.fund])
    cast.reply(id)
    cast.judge(id, yes: [cast.ann, cast.bo], no: [cast.fund])
    expect cast.card(id).status is :returned

    cast.reply(id)
    expect cast.card(id).latest?.tally == Tally {}
    expect cast.ann.send(Server.replies.judge(id, 1, :answered)) fails e and e.kind is :forbidden
    cast.judge(id, yes: [cast.fund], no: [cast.ann, cast.bo])
    expect cast.card(id).status is :unanswered
    expect cast.sam.send(Server.replies.publish(Seen.of(cast.card(id).subject), 3, "Also…")) fails e
      and e.kind is :forbidden
  })
}

test "only those who backed a question before its first reply judge either reply" {
  play(() => {
    cast = Cast()
    id = cast.ask(cast.ann, "Why?", backers: [cast.bo, cast.cy])
    cast.back(cast.cy, id, is_backed: false)
    expect cast.judge(id, yes: [cast.ann]) fails e and e.message == "There's no reply to judge yet."
    for _ in 1..=2 {
      cast.reply(id)
      for outsider in [copy cast.cy, copy cast.fund, copy cast.sam, copy cast.ines] {
        expect cast.judge(id, yes: [outsider]) fails e and e.kind is :forbidden
      }

      cast.judge(id, no: [cast.ann, cast.bo])
      expect cast.back(cast.fund, id) fails e and e.message.contains("The company has replied")
      expect cast.back(cast.bo, id, is_backed: false) fails e and e.kind is :forbidden
    }

    expect cast.judge(id, yes: [joined("mal")]) fails e and e.kind is :not_found
  })
}

test "a backer can change their verdict while judging goes on, and counts once" {
  play(() => {
    cast = Cast()
    id = cast.ask(cast.ann, "Why?", backers: [cast.bo])
    cast.reply(id)
    cast.judge(id, yes: [cast.bo, cast.bo], no: [cast.bo])
    expect cast.card(id).latest?.tally == Tally { no: Weight { people: 1, shares: 200 } }
    expect cast.card(id).status is :being_judged
  })
}

test "at the deadline, those who have judged decide, and silence sends a question back" {
  play(() => {
    cast = Cast()
    ignored = cast.ask(cast.ann, "How?")
    judged = cast.ask(cast.ann, "Why?", backers: [cast.fund])
    for id in [copy judged, copy ignored] { cast.reply(id) }
    cast.judge(judged, yes: [cast.ann])
    wait(23h + 59m)
    expect cast.card(judged).status is :being_judged and cast.card(ignored).status is :being_judged
    wait(1m)
    expect cast.card(judged).status is :answered and cast.card(ignored).status is :returned
    expect cast.judge(judged, no: [cast.fund]) fails e and e.message.contains("is over")
  })
}

test "only the secretary replies, to the wording that they read, and it then stays" {
  play(() => {
    cast = Cast()
    id = cast.ask(cast.ann, "Why?")
    seen = cast.card(id).subject
    publishing = Server.replies.publish(Seen.of(seen), 1, "Because.")
    for other in [copy cast.ann, copy cast.ines, signed_in("admin")] {
      expect other.send(publishing) fails e and e.message == "Only the company secretary can reply."
    }

    _ = cast.ann.send(Server.questions.reword(id, calls.Edit.of(seen.wording, questions.Wording {
      text: "How?",
    })))

    expect cast.sam.send(publishing) fails e and e.code == "changed_elsewhere"
    cast.reply(id)
    expect cast.ann.send(Server.questions.withdraw(Seen.of(cast.card(id).subject))) fails e
      and e.message.contains("The company has replied")
  })
}

test "a backer who stood in as secretary can't judge their own reply" {
  play(() => {
    (cast, admin) = (Cast(), signed_in("admin"))
    id = cast.ask(cast.ann, "Why?", backers: [cast.bo])
    bo_id = cast.holder("bo").id
    admin.send(Server.people.set_role(bo_id, :secretary))
    cast.bo.send(Server.replies.publish(Seen.of(cast.card(id).subject), 1, "Because."))
    admin.send(Server.people.set_role(bo_id, :shareholder))
    expect cast.judge(id, yes: [cast.bo]) fails e and e.message == "You can't judge your own reply."
  })
}

test "a reply keeps the name that it was published under, whatever its author becomes"
    with test_tabs {
  is_imported = each(false, true)
  play(() => {
    (cast, admin) = (Cast(), signed_in("admin"))
    id = cast.ask(cast.ann, "Why?")
    cast.reply(id)
    admin.send(Server.people.set_role(id_of(admin, "sam"), :shareholder))
    if is_imported {
      file = csv_file("Northgate Nominees,sam@example.com,50")
      _ = cast.ines.send(Server.register.import_file(cast.meeting_id, file))
    } else {
      nominee = Entry { ..entry("sam", 50), name: "Northgate Nominees" }
      cast.ines.send(Server.register.enter(cast.meeting_id, nominee))
    }

    expect cast.sam.send(Server.account.me()).name == "Northgate Nominees"
    expect cast.bo.open_tab(cast.address_of(id)).has_text(css("#reply-1 hgroup"), "sam, Mar 1")
    kill()
    start([])
    expect cast.bo.send(Server.board.thread(cast.meeting_id, id)).replies[0].author == "sam"

    // What he publishes later goes under the name that he has by then.
    admin.send(Server.people.set_role(id_of(admin, "sam"), :secretary))
    cast.judge(id, no: [cast.ann])
    cast.reply(id)
    expect cast.bo.send(Server.board.thread(cast.meeting_id, id)).replies.map(it => it.author)
      == ["sam", "Northgate Nominees"]
  })
}

test "a corrected holding moves a tally that's still open, and never a final one" {
  play(() => {
    cast = Cast()
    settled = cast.ask(cast.ann, "Why?", backers: [cast.bo, cast.fund])
    open = cast.ask(cast.ann, "How?", backers: [cast.bo, cast.fund])
    for id in [copy settled, copy open] {
      cast.reply(id)
      cast.judge(id, yes: [cast.ann], no: [cast.fund])
    }

    cast.judge(settled, yes: [cast.bo])
    cast.correct("fund", 44)
    cast.judge(open, yes: [cast.bo])

    yes = Weight { people: 2, shares: 300 }
    expect cast.card(settled).latest?.tally
      == Tally { yes, no: Weight { people: 1, shares: 4_400 } }
    expect cast.card(open).latest?.tally == Tally { yes, no: Weight { people: 1, shares: 44 } }
    expect cast.card(settled).status is :returned and cast.card(open).status is :answered
  })
}
