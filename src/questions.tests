import server/scenarios { wait }
import ../share/weight { Weight }
import ./account { joined, signed_in }
import ./board
import ./cast { Cast }
import ./main { play }

with scenarios

test "a question starts with its asker's backing, and each backer counts once" {
  play(() => {
    cast = Cast()
    id = cast.ask(cast.ann, "Why?")
    expect cast.card(id).backing == Weight { people: 1, shares: 100 }
    for backer in [copy cast.cy, copy cast.cy, copy cast.fund] { cast.back(backer, id) }
    expect cast.card(id).backing == Weight { people: 3, shares: 4_800 }
    cast.back(cast.fund, id, is_backed: false)
    expect cast.card(id).backing == Weight { people: 2, shares: 400 }
    expect cast.back(cast.ann, id, is_backed: false) fails e
      and e.message == "You always back your own question."
  })
}

test "those who run the meeting can't ask or back, and a stranger can't find the question" {
  play(() => {
    cast = Cast()
    id = cast.ask(cast.ann, "Why?")
    for officer in [copy cast.sam, copy cast.ines, signed_in("admin")] {
      expect not cast.card_for(officer, id).may_back
      expect cast.ask(officer, "How?") fails e and e.kind is :forbidden
      expect cast.back(officer, id) fails e and e.kind is :forbidden
    }

    stranger = joined("mal")
    expect stranger.send(Server.board.listing(cast.meeting_id)) fails e and e.kind is :not_found
    expect cast.ask(stranger, "How?") fails e and e.kind is :not_found
    expect cast.back(stranger, id) fails e and e.kind is :not_found
  })
}

test "only its asker can reword or withdraw a question, and only until someone backs it" {
  play(() => {
    cast = Cast()
    id = cast.ask(cast.ann, "Why?", backers: [cast.bo])
    seen = cast.card(id).subject
    change = Edit.of(seen.wording, Wording { text: "How?" })
    for (user, reason) in [(copy cast.ann, "Others have backed"), (copy cast.bo, "isn't your")] {
      expect not cast.card_for(user, id).may_change
      expect user.send(Server.questions.reword(id, change)) fails e and e.message.contains(reason)
      expect user.send(Server.questions.withdraw(Seen.of(seen))) fails e
        and e.message.contains(reason)
    }

    cast.back(cast.bo, id, is_backed: false)
    cast.ann.send(Server.questions.withdraw(Seen.of(seen)))
    expect cast.bo.send(Server.questions.set_backed(Seen.of(seen), true)) fails e
      and e.message.contains("may have been withdrawn")
  })
}

test "nobody backs a wording that they haven't seen" {
  play(() => {
    cast = Cast()
    id = cast.ask(cast.ann, "Why?")
    seen = cast.card(id).subject
    _ = cast.ann.send(Server.questions.reword(id, Edit.of(seen.wording, Wording { text: "How?" })))
    expect cast.bo.send(Server.questions.set_backed(Seen.of(seen), true)) fails e
      and e.code == "changed_elsewhere"
  })
}

test "once questions close, none is asked or reworded, but backing goes on" {
  play(() => {
    cast = Cast()
    seen = cast.card(cast.ask(cast.ann, "Why?")).subject
    wait(219h)
    (ann, bo) = (signed_in("ann"), signed_in("bo"))
    change = Edit.of(seen.wording, Wording { text: "How?" })
    expect cast.ask(ann, "How?") fails e and e.message == "Questions for this meeting have closed."
    expect ann.send(Server.questions.reword(seen.id, change)) fails e and e.kind is :forbidden
    bo.send(Server.questions.set_backed(Seen.of(seen), true))
  })
}

test "a shareholder has up to 200 questions at each meeting, and can still change those" {
  set_time_limit(2m)
  play(() => {
    cast = Cast()
    for number in 1..200 { _ = cast.ask(cast.ann, "Why {number}?") }
    seen = cast.card(cast.ask(cast.ann, "Why?")).subject
    expect cast.ask(cast.ann, "How?") fails e and e.message.contains("up to 200 questions")
    _ = cast.ask(cast.bo, "How?", backers: [cast.ann])
    _ = cast.at_another_meeting([("ann", 5)]).ask(cast.ann, "How?")

    change = Edit.of(seen.wording, Wording { text: "When?" })
    wording = cast.ann.send(Server.questions.reword(seen.id, change))
    cast.ann.send(Server.questions.withdraw(Seen.of(Subject { id: seen.id, wording })))
    _ = cast.ask(cast.ann, "How?")
  })
}

test "a backing follows a corrected holding" {
  play(() => {
    cast = Cast()
    id = cast.ask(cast.ann, "Why?", backers: [cast.bo])
    cast.correct("bo", 20)
    expect cast.card(id).backing == Weight { people: 2, shares: 120 }
  })
}
