// A group's one reply, and what follows from it for each of its questions.
import server/scenarios { wait }
import ../share/judging { Tally }
import ../share/weight { Weight }
import ./main { play }
import ./questions { Wording }
import ./replies
import ./report
import ./stories { Story }

with scenarios

fn weight(people: Int, shares: Int) -> Weight { Weight { people, shares } }

test "one reply goes to each question, which its own backers then judge" {
  play(() => {
    Story { cast, bonus, debt, pay, group } = Story()
    cast.reply_to_group(group, "It's in the report.")
    for id in [copy bonus, copy pay] { expect cast.replies_to(id) == ["It's in the report."] }
    expect cast.replies_to(debt).is_empty()
    expect cast.card(bonus).latest?.ends_at == cast.card(pay).latest?.ends_at
    expect cast.reply_to_group(group) fails e and e.kind is :forbidden

    expect cast.judge(pay, yes: [cast.ann]) fails e and e.message.contains("Only those who backed")
    cast.judge(bonus, yes: [cast.ann, cast.bo])
    cast.judge(pay, no: [cast.bo])
    expect cast.card(bonus).status is :answered and cast.card(pay).status is :being_judged
    cast.judge(pay, yes: [cast.cy])
    expect cast.card(pay).latest?.tally == Tally { yes: weight(1, 300), no: weight(1, 200) }
    expect cast.card(pay).status is :returned

    summary = cast.sam.send(Server.report.summary(cast.meeting_id))
    expect summary.cards.map(card => card.status.name) == ["answered", "waiting", "returned"]
    expect summary.overall == Tally { yes: weight(3, 600), no: weight(1, 200) }

    cast.reply(pay, "4 million.")
    expect cast.replies_to(pay) == ["It's in the report.", "4 million."]
    expect cast.replies_to(bonus) == ["It's in the report."]
  })
}

test "a group's reply waits for every question's time to back" {
  is_taken_out = each(false, true)
  play(() => {
    story = Story(time_to_back: :day)
    cast = story.cast
    wait(24h - 1m)
    expect cast.reply_to_group(story.group) fails e and e.message.contains("time to back")
    expect cast.reply(story.bonus) fails e and e.kind is :forbidden
    expect cast.cards().all(card => card.status is :waiting)
    if is_taken_out {
      story.take_out(cast.sam, story.pay)
      cast.reply(story.bonus)
    } else {
      wait(1m)
      cast.reply_to_group(story.group)
    }

    expect cast.cards().map(card => card.status is :being_judged) == [true, false, not is_taken_out]
  })
}

test "a reply is refused for questions that have changed, and then fixes the group" {
  play(() => {
    story = Story()
    cast = story.cast
    story.add(story.debt)
    late = Server.replies.publish_to_group(cast.lineup(story.group), "Because.")
    expect story.take_out(cast.bo, story.pay) fails e and e.kind is :forbidden
    story.take_out(cast.cy, story.pay)
    expect cast.sam.send(late) fails e and e.message.contains("questions have changed")
    expect cast.cards().all(card => card.status is :waiting)
    expect story.add(story.pay) fails e and e.kind is :forbidden

    cast.reply_to_group(story.group)
    free = cast.ask(cast.bo, "Loans?")
    before = cast.cards()
    expect before.map(card => card.status is :being_judged) == [true, true, false, false]
    fixed = "The company has replied, so this group has to stay as it is."
    for who in [copy cast.fund, copy cast.sam] {
      expect story.take_out(who, story.debt) fails e and e.message == fixed
    }

    expect story.rename(cast.sam, "Wages") fails e and e.message == fixed
    expect cast.dissolve(story.group) fails e and e.message == fixed
    expect story.add(free) fails e and e.message == fixed
    expect cast.cards() == before
  })
}

test "a reply is refused if a question has been added, or has come back in other words" {
  play(() => {
    story = Story()
    cast = story.cast
    fees = cast.ask(cast.ann, "Fees?")
    pair = cast.lineup(story.group)
    story.add(fees)
    three = cast.lineup(story.group)
    cast.reword(cast.ann, fees, Wording { text: "What fees?" })
    story.add(fees)
    for seen in [pair, three] {
      expect cast.sam.send(Server.replies.publish_to_group(seen, "Because.")) fails e
        and e.message.contains("questions have changed")
    }
  })
}

test "only the secretary replies to a group" {
  play(() => {
    Story { cast, group, .. } = Story()
    for other in [copy cast.ann, copy cast.ines] {
      expect other.send(Server.replies.publish_to_group(cast.lineup(group), "Because.")) fails e
        and e.kind is :forbidden
    }
  })
}
