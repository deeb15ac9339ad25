import server/scenarios { checkpoint, kill, last_as_reply, start, wait }
import ./account { signed_in }
import ./cast { Cast }
import ./mailbox { mails_to, only_mail_to, recipients }
import ./main { play }
import ./people
import ./stories { Story }

with scenarios

test "each reply is mailed to its question's backers, with a link and the deadline" {
  play(() => {
    cast = Cast()
    id = cast.ask(cast.ann, "Why?", backers: [cast.fund])
    _ = cast.ask(cast.bo, "How?")
    for opening in ["Tern Line plc has replied to", "Tern Line plc has replied again to"] {
      since = checkpoint()
      cast.reply(id)
      wait(30s)
      expect recipients(since) == ["ann", "fund"]
      body = last_as_reply(mails_to("fund", since)).body
      expect body.starts_with(opening) and body.contains("Why?")
      expect body.contains("https://app.example{cast.address_of(id)}")
      expect body.contains("by 09:0") and body.contains("UTC on 2027-03-02")
      cast.judge(id, no: [cast.ann, cast.fund])
    }
  })
}

test "mail that's held up goes out after a restart, to those who still have to judge" {
  play(() => {
    cast = Cast()
    id = cast.ask(cast.ann, "Why?", backers: [cast.bo, cast.cy])
    scenarios.set_peer("smtp", :down)
    cast.reply(id)
    cast.judge(id, yes: [cast.ann])
    signed_in("admin").send(Server.people.set_disabled(cast.holder("cy").id, true))
    kill()
    since = checkpoint()
    scenarios.set_peer("smtp", :ok)
    start([])
    wait(15m)
    expect recipients(since) == ["bo"]
  })
}

test "a group's reply is mailed once to each backer, with the questions that they backed" {
  play(() => {
    Story { cast, pay, group, .. } = Story()
    since = checkpoint()
    cast.reply_to_group(group)
    wait(30s)
    expect recipients(since) == ["ann", "bo", "cy"]
    for (name, backed) in [("ann", "- Bonus?"), ("bo", "- Bonus?, - Pay?"), ("cy", "- Pay?")] {
      body = only_mail_to(name, since)
      expect body.lines().filter(line => line.starts_with("- ")).join(", ") == backed
      expect body.contains("its heading \"Executive pay\"") and body.contains("UTC on 2027-03-02")
      expect body.contains("https://app.example/meetings/{cast.meeting_id}/groups/{group}")
    }

    cast.judge(pay, yes: [cast.cy], no: [cast.bo])
    later = checkpoint()
    cast.reply(pay)
    wait(30s)
    expect recipients(later) == ["bo", "cy"]
    second = only_mail_to("bo", later)
    expect second.contains(cast.address_of(pay)) and not second.contains("Bonus?")
  })
}

test "a group's mail that's held up still goes to a backer who has any question left to judge" {
  play(() => {
    Story { cast, bonus, group, .. } = Story()
    scenarios.set_peer("smtp", :down)
    cast.reply_to_group(group)
    cast.judge(bonus, yes: [cast.ann, cast.bo])
    kill()
    since = checkpoint()
    scenarios.set_peer("smtp", :ok)
    start([])
    wait(15m)
    expect recipients(since) == ["bo", "cy"] and only_mail_to("bo", since).contains("Pay?")
  })
}
