// The time that shareholders have to back a question, before the company may reply.
import calls { Edit, Seen }
import tasks
import test_tabs { css }
import server/scenarios { becomes_true, kill, start, wait }
import ./cast { Cast }
import ./main { play }
import ./meetings { BackingPeriod }
import ./questions { Wording }
import ./replies
import ./secretary { publish }

with scenarios

fn expect_no_reply_yet(cast: Cast, id: Str) {
  expect cast.reply(id) fails e and e.kind is :forbidden and e.message.contains("time to back")
}

test "a first reply waits for the time to back, and a second doesn't wait" {
  (period, hours) = each((BackingPeriod.hour, 1), (:day, 24), (:three_days, 72))
  play(() => {
    cast = Cast()
    cast.set_time_to_back(period)
    id = cast.ask(cast.ann, "Why?")
    expect_no_reply_yet(cast, id)
    wait(1h * hours - 1m)
    expect_no_reply_yet(cast, id)
    cast.back(cast.bo, id)
    wait(1m)
    cast.reply(id)
    cast.judge(id, no: [cast.ann, cast.bo])
    cast.reply(id)
    expect cast.card(id).latest?.number == 2
  })
}

test "backing stays open until the reply comes" {
  play(() => {
    cast = Cast()
    cast.set_time_to_back(:hour)
    id = cast.ask(cast.ann, "Why?")
    wait(2h)
    cast.back(cast.bo, id)
    cast.reply(id)
    cast.judge(id, yes: [cast.bo])
  })
}

test "rewording starts the time again, and a change to the meeting is only for later questions" {
  reworded = each(Wording { text: "How?" }, Wording { text: "Why?", background: "See page 4." })
  play(() => {
    cast = Cast()
    earlier = cast.ask(cast.cy, "When?")
    cast.set_time_to_back(:day)
    cast.reply(earlier)
    id = cast.ask(cast.ann, "Why?")
    wait(5h)
    cast.reword(cast.ann, id, reworded)
    wait(1h)
    cast.set_time_to_back(:no_time)
    wait(5m)
    cast.reply(cast.ask(cast.bo, "Who?"))

    kill()
    start([])
    wait(22h + 54m)
    expect_no_reply_yet(cast, id)
    wait(1m)
    cast.reply(id)
  })
}

test "saving the same words again neither starts the time again nor ends it" {
  period = each(BackingPeriod.no_time, :three_days)
  play(() => {
    cast = Cast()
    cast.set_time_to_back(:hour)
    id = cast.ask(cast.ann, "Why?")
    cast.set_time_to_back(period)
    wait(59m)
    cast.reword(cast.ann, id, Wording { text: "Why?" })
    expect_no_reply_yet(cast, id)
    wait(1m)
    cast.reply(id)
  })
}

test "of a rewording and a reply that arrive together, just one gets in" {
  play(() => {
    cast = Cast()
    id = cast.ask(cast.ann, "Why?")
    cast.set_time_to_back(:hour)
    subject = cast.card(id).subject
    rivals = [
      cast.ann.new_call(Server.questions.reword(id, Edit.of(subject.wording, Wording {
        text: "How?",
      }))),
      cast.sam.new_call(Server.replies.publish(Seen.of(subject), 1, "Because.")),
    ]

    simulate(only: [], () => {
      got_in = tasks.map_index(2, i => rivals[i].send().status() == 200)
      card = cast.card(id)
      expect got_in[0] != got_in[1]
      expect got_in == [card.waits_until is not none, card.status is :being_judged]
    })
  })
}

// ## The screens

test "each screen says when a reply may first come, and the question keeps its place"
    with test_tabs {
  play(() => {
    cast = Cast()
    _ = cast.ask(cast.fund, "First?", backers: [cast.ann, cast.bo])
    _ = cast.ask(cast.cy, "Last?")
    cast.set_time_to_back(:day)
    wait(1h)
    id = cast.ask(cast.ann, "Why?", backers: [cast.bo])
    (board, page) = (cast.cy.open_tab("/"), cast.cy.open_tab(cast.address_of(id)))
    desk = cast.sam.open_tab("/")
    for tab in [board, page, desk] {
      expect tab.texts(css(".wait")) == ["A reply may first come on Mar 2, 2027, 10:00 AM"]
    }

    for tab in [board, desk] {
      expect tab.texts(css(".question h3")) == ["First?", "Why?", "Last?"]
    }
  })
}

test "the secretary writes while a question waits, and then publishes with no reload"
    with test_tabs {
  is_on_list = each(false, true)
  play(() => {
    cast = Cast()
    cast.set_time_to_back(:hour)
    id = cast.ask(cast.ann, "Why?")
    wait(59m)
    tab = cast.sam.open_tab(if is_on_list { "/" } else { cast.address_of(id) })
    if is_on_list { tab.click("Reply to Why?") }
    tab.type("Your reply to Why?", "Because.")
    wait(55s)
    expect tab.is_disabled("Publish reply to Why?")
    expect becomes_true(8s, () => tab.is_enabled("Publish reply to Why?"))
    expect tab.count(css(".wait")) == 0
    wait(1s)
    _ = publish(tab, "Why?")
    expect cast.replies_to(id) == ["Because."]
  })
}
