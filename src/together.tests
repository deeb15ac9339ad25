// What happens between people: races, screens that are out of date, lost replies and crashes.
import calls { Seen }
import tasks
import test_tabs { css }
import server/scenarios { becomes_true, kill, start, wait }
import ../share/judging { Tally }
import ../share/weight { Weight }
import ./board
import ./cast { Cast }
import ./groups
import ./main { play }
import ./people { invited }
import ./questions
import ./register
import ./replies
import ./stories { Backed, Story, totals, with_bo, without_bo }

with scenarios

test "of those who back a question as the reply goes out, just the ones who got in may judge" {
  play(() => {
    cast = Cast()
    id = cast.ask(cast.ann, "Why?")
    seen = Seen.of(cast.card(id).subject)
    backers = [copy cast.bo, copy cast.cy, copy cast.fund]
    simulate(only: [], () => {
      got_in = tasks.map_index(backers.size + 1, i => {
        if i == backers.size {
          return cast.sam.post_call(Server.replies.publish(seen, 1, "Because.")).status() == 200
        }

        backers[i].post_call(Server.questions.set_backed(seen, true)).status() == 200
      })

      expect cast.card(id).status is :being_judged
      for i, backer in backers { expect got_in[i] != (cast.judge(id, yes: [backer]) fails _) }
    })
  })
}

test "of two secretaries who reply at once, one is published and the other is told" {
  play(() => {
    (cast, (deputy, _)) = (Cast(), invited("dep", :secretary))
    id = cast.ask(cast.ann, "Why?")
    (seen, secretaries) = (Seen.of(cast.card(id).subject), [copy cast.sam, deputy])
    simulate(only: [], () => {
      sent = tasks.map_index(
        2,
        i => secretaries[i].post_call(Server.replies.publish(seen, 1, "No. {i}")),
      )
      winner = if sent[0].status() == 200 { 0 } else { 1 }
      expect sent[1 - winner].contains("This reply has already been written.")
      expect cast.replies_to(id) == ["No. {winner}"]
    })
  })
}

test "verdicts that arrive together are all counted" {
  play(() => {
    cast = Cast()
    judges = [copy cast.ann, copy cast.bo, copy cast.cy, copy cast.fund]
    id = cast.ask(cast.ann, "Why?", backers: judges[1..])
    cast.reply(id)
    simulate(only: [], () => {
      _ = tasks.map_index(4, i => {
        judges[i].post_call(
          Server.replies.judge(id, 1, if i == 1 { :missing("All.") } else { :answered })
        )
      })

      expect cast.card(id).latest?.tally
        == Tally { yes: Weight { people: 3, shares: 4_800 }, no: Weight { people: 1, shares: 200 } }
    })
  })
}

test "a first reply that arrives late isn't taken for the second" {
  play(() => {
    cast = Cast()
    id = cast.ask(cast.ann, "Why?")
    late = Server.replies.publish(Seen.of(cast.card(id).subject), 1, "No comment.")
    cast.reply(id)
    cast.judge(id, no: [cast.ann])
    expect cast.sam.send(late) fails e and e.message == "This reply has already been written."
    expect cast.card(id).status is :returned
  })
}

test "someone whose backing is overtaken by the reply is told why it didn't count" with test_tabs {
  play(() => {
    cast = Cast()
    id = cast.ask(cast.ann, "Why?")
    tab = cast.bo.open_tab("/")
    tab.set_network(:late_request(2s))
    tab.click("Back Why?")
    cast.reply(id)
    expect becomes_true(10s, () => tab.has_text(css("body"), "backers can no longer change"))
    expect cast.card(id).backing.people == 1
  })
}

test "a question is posted once, whatever the network does" with test_tabs {
  play(() => {
    cast = Cast()
    tab = cast.ann.open_tab("/")
    tab.click("Ask a question")
    tab.type("Your question", "Why?")
    tab.set_network(each(:lost_request(1), :lost_reply(1), :repeat(5s)))
    tab.click("Post question")
    wait(45s)
    expect tab.texts(css(".question h3")) == ["Why?"] and not tab.is_visible("Post question")
  })
}

test "however often a backer wavers, their last choice is saved, and a no has their note"
    with test_tabs {
  says_no = [each(false, true), each(false, true), each(false, true)]
  play(() => {
    cast = Cast()
    id = cast.ask(cast.ann, "Why?")
    cast.reply(id)
    tab = cast.ann.open_tab(cast.address_of(id))
    tab.click("No, it didn't")
    tab.type("What was missing?", "A date.")
    for is_no in says_no {
      tab.click(if is_no { "No, it didn't" } else { "Yes, it did" })
      expect tab.is_visible("What was missing?") == is_no
      if is_no { expect tab.value("What was missing?") == "A date." }
    }

    tab.click("Give your verdict")
    finding: replies.Finding = if says_no[2] { :missing("A date.") } else { :answered }
    expect cast.ann.send(Server.board.thread(cast.meeting_id, id)).replies[0].my_finding == finding
  })
}

test "the deciding verdict is saved once, even if the server crashes or its disk fails" {
  play(() => {
    cast = Cast()
    id = cast.ask(cast.ann, "Why?", backers: [cast.fund])
    cast.reply(id)
    cast.judge(id, yes: [cast.ann])
    wait(30s)
    (same_call, judging) = (
      cast.fund.with_header("idempotency-key", "k1"),
      Server.replies.judge(id, 1, :missing("All.")),
    )
    _ = simulate(() => same_call.post_call(judging))
    same_call.send(judging)
    expect cast.card(id).latest?.tally
      == Tally { yes: Weight { people: 1, shares: 100 }, no: Weight { people: 1, shares: 4_400 } }
  })
}

test "a deadline that passes while the server is down still ends the judging" {
  play(() => {
    cast = Cast()
    id = cast.ask(cast.ann, "Why?", backers: [cast.bo, cast.fund])
    cast.reply(id)
    cast.judge(id, yes: [cast.ann, cast.bo])
    kill()
    wait(25h)
    start([])
    expect cast.card(id).status is :answered
    expect cast.card(id).latest?.tally == Tally { yes: Weight { people: 2, shares: 300 } }
    expect cast.judge(id, no: [cast.fund]) fails e and e.message == "Judging of this reply is over."
  })
}

// ## Groups

test "of a group's reply and an asker who takes their question out, just one gets in" {
  play(() => {
    story = Story()
    cast = story.cast
    story.add(story.debt)
    rivals = [
      cast.sam.new_call(Server.replies.publish_to_group(cast.lineup(story.group), "Because.")),
      cast.cy.new_call(Server.groups.take_out(story.group, story.pay)),
    ]

    simulate(only: [], () => {
      got_in = tasks.map_index(2, i => rivals[i].send().status() == 200)
      expect got_in[0] != got_in[1]
      expect cast.cards().all(card => (card.status is :being_judged) == got_in[0])
      expect (cast.card(story.pay).group is none) == got_in[1]
    })
  })
}

test "of two secretaries who want one question at once, for a group or a reply, just one gets it" {
  is_reply = each(false, true)
  play(() => {
    (story, (deputy, _)) = (Story(), invited("dep", :secretary))
    cast = story.cast
    pair: List<Text> = [cast.ask(cast.bo, "Loans?"), story.debt]
    rivals = [
      cast.sam.new_call(Server.groups.add(story.group, [story.debt])),
      if is_reply {
        deputy.new_call(Server.replies.publish(Seen.of(cast.card(story.debt).subject), 1, "No."))
      } else {
        deputy.new_call(Server.groups.make(cast.meeting_id, "Money", pair))
      },
    ]

    simulate(only: [], () => {
      statuses = tasks.map_index(2, i => rivals[i].send().status())
      expect statuses.sorted() == [200, 403]
      expect (cast.card(story.debt).group?.id == story.group) == (statuses[0] == 200)
    })
  })
}

test "a group's reply is on all of its questions or none, even if the server crashes or its disk fails" {
  play(() => {
    Story { cast, bonus, pay, group, .. } = Story()
    (same_call, replying) = (
      cast.sam.with_header("idempotency-key", "k1"),
      Server.replies.publish_to_group(cast.lineup(group), "Because."),
    )
    _ = simulate(() => same_call.post_call(replying))
    expect cast.card(bonus).latest == cast.card(pay).latest
    same_call.send(replying)
    expect cast.cards().map(card => card.latest?.number else 0) == [1, 0, 1]
  })
}

// ## Taking a backer off the register

test "a backing that's sent as its backer is taken off doesn't stay behind" {
  play(() => {
    cast = Backed().cast
    seen = Seen.of(cast.card(cast.ask(cast.cy, "Pay?")).subject)
    bo = cast.holder("bo")
    rivals = [
      cast.ines.new_call(Server.register.remove(cast.meeting_id, bo.id, Seen.of(bo.shares))),
      cast.bo.new_call(Server.questions.set_backed(seen, true)),
    ]

    simulate(only: [], () => {
      statuses = tasks.map_index(2, i => rivals[i].send().status())
      expect statuses[0] == 200 and statuses[1] is (200 | 404)
      expect totals(cast) == without_bo + [(1, 300)]
    })
  })
}

test "a removal that races their question, or a reply to one that they back, is whole or refused" {
  is_reply = each(false, true)
  play(() => {
    Backed { cast, debt, .. } = Backed()
    bo = cast.holder("bo")
    rivals = [
      cast.ines.new_call(Server.register.remove(cast.meeting_id, bo.id, Seen.of(bo.shares))),
      if is_reply {
        cast.sam.new_call(Server.replies.publish(Seen.of(cast.card(debt).subject), 1, "No."))
      } else {
        cast.bo.new_call(Server.questions.ask(cast.meeting_id, questions.Wording { text: "Pay?" }))
      },
    ]

    simulate(only: [], () => {
      statuses = tasks.map_index(2, i => rivals[i].send().status())
      expect statuses == [400, 200] or statuses == [200, if is_reply { 200 } else { 404 }]
      expect totals(cast)[..3] == if statuses[0] == 200 { without_bo } else { with_bo }
    })
  })
}

test "a removal takes every backing or none, even if the server crashes or its disk fails" {
  play(() => {
    cast = Backed().cast
    bo = cast.holder("bo")
    (same_call, removing) = (
      cast.ines.with_header("idempotency-key", "k1"),
      Server.register.remove(cast.meeting_id, bo.id, Seen.of(bo.shares)),
    )
    _ = simulate(() => same_call.post_call(removing))
    expect totals(cast) == with_bo or totals(cast) == without_bo
    same_call.send(removing)
    expect totals(cast) == without_bo
  })
}
