import server/scenarios { Checkpoint, checkpoint, kill, last_as_reply, start, wait }
import ./account { signed_in }
import ./cast { Cast }
import ./main { play }
import ./people
import ./register { holder_named }

with scenarios

fn mailed(since: Checkpoint) -> List<Str> {
  ["ann", "bo", "cy", "fund", "sam"].filter(name => {
    not since.outgoing_calls("MAIL {name}@example.com").is_empty()
  })
}

test "each reply is mailed to its question's backers, with a link and the deadline" {
  play(() => {
    cast = Cast()
    id = cast.ask(cast.ann, "Why?", backers: [cast.fund])
    _ = cast.ask(cast.bo, "How?")
    for opening in ["Tern Line plc has replied to", "Tern Line plc has replied again to"] {
      since = checkpoint()
      cast.reply(id)
      wait(30s)
      expect mailed(since) == ["ann", "fund"]
      body = last_as_reply(since.outgoing_calls("MAIL fund@example.com")).body
      expect body.starts_with(opening) and body.contains("Why?")
      expect body.contains("https://app.example{cast.address_of(id)}")
      expect body.contains("by 09:0") and body.contains("UTC on 2027-03-02")
      cast.judge(id, no: [cast.ann, cast.fund])
    }
  })
}

test "mail that's held up goes out after a restart, to those who still have to judge" {
  play(() => {
    cast = Cast()
    id = cast.ask(cast.ann, "Why?", backers: [cast.bo, cast.cy])
    scenarios.set_peer("smtp", :down)
    cast.reply(id)
    cast.judge(id, yes: [cast.ann])
    signed_in("admin")
      .send(Server.people.set_disabled(holder_named(cast.ines, cast.meeting_id, "cy").id, true))
    kill()
    since = checkpoint()
    scenarios.set_peer("smtp", :ok)
    start([])
    wait(15m)
    expect mailed(since) == ["bo"]
  })
}
