// The time that shareholders have to back a question, before the company may reply.
import server/scenarios { kill, start, wait }
import ./cast { Cast }
import ./main { play }
import ./meetings { BackingPeriod }
import ./questions { Wording }

with scenarios

fn expect_no_reply_yet(cast: Cast, id: Str) {
  expect cast.reply(id) fails e and e.kind is :forbidden and e.message.contains("time to back")
}

test "a first reply waits for the time to back, and a second doesn't wait" {
  (period, hours) = each((BackingPeriod.hour, 1), (:day, 24), (:three_days, 72))
  play(() => {
    cast = Cast()
    cast.set_time_to_back(period)
    id = cast.ask(cast.ann, "Why?")
    expect_no_reply_yet(cast, id)
    wait(1h * hours - 1m)
    expect_no_reply_yet(cast, id)
    cast.back(cast.bo, id)
    wait(1m)
    cast.reply(id)
    cast.judge(id, no: [cast.ann, cast.bo])
    cast.reply(id)
    expect cast.card(id).latest?.number == 2
  })
}

test "backing stays open until the reply comes" {
  play(() => {
    cast = Cast()
    cast.set_time_to_back(:hour)
    id = cast.ask(cast.ann, "Why?")
    wait(2h)
    cast.back(cast.bo, id)
    cast.reply(id)
    cast.judge(id, yes: [cast.bo])
  })
}

test "rewording starts the time again, and a change to the meeting is only for later questions" {
  reworded = each(Wording { text: "How?" }, Wording { text: "Why?", background: "See page 4." })
  play(() => {
    cast = Cast()
    earlier = cast.ask(cast.cy, "When?")
    cast.set_time_to_back(:day)
    cast.reply(earlier)
    id = cast.ask(cast.ann, "Why?")
    wait(5h)
    cast.reword(cast.ann, id, reworded)
    wait(1h)
    cast.set_time_to_back(:no_time)
    wait(5m)
    cast.reply(cast.ask(cast.bo, "Who?"))

    kill()
    start([])
    wait(22h + 54m)
    expect_no_reply_yet(cast, id)
    wait(1m)
    cast.reply(id)
  })
}

test "saving the same words again neither starts the time again nor ends it" {
  period = each(BackingPeriod.no_time, :three_days)
  play(() => {
    cast = Cast()
    cast.set_time_to_back(:hour)
    id = cast.ask(cast.ann, "Why?")
    cast.set_time_to_back(period)
    wait(59m)
    cast.reword(cast.ann, id, Wording { text: "Why?" })
    expect_no_reply_yet(cast, id)
    wait(1m)
    cast.reply(id)
  })
}
