import server/scenarios { anonymous, checkpoint, start, wait }
import ./account { joined, signed_in }
import ./cast { Cast }
import ./mailbox { mails_to }
import ./main { play }
import ./people
import ./register { csv_file, entry }
import ./reset

with scenarios

test "each of the four mails has its own subject" {
  play(() => {
    (cast, since) = (Cast(), checkpoint())
    _ = joined("di")
    cast.enter("ed", 5)
    anonymous().send(Server.reset.send_link("bo@example.com"))
    cast.reply(cast.ask(cast.ann, "Why?"))
    wait(30s)
    for (name, subject) in [
      ("di", "Your code to join"),
      ("ed", "You're invited to a shareholder question board"),
      ("bo", "Reset your password"),
      ("ann", "Did that answer it? The company has replied"),
    ] {
      expect mails_to(name, since).map(sent => sent.header("subject")) == [subject]
    }
  })
}

test "with no sender's address, nobody joins, is invited or is entered, and everyone signs in" {
  play(() => {
    cast = Cast()
    listing = Server.register.list(cast.meeting_id)
    before = cast.ines.send(listing)
    start(["MAIL_FROM="])
    (admin, ines) = (signed_in("admin"), signed_in("ines"))
    for call in [
      anonymous().new_call(Server.account.join("Di", "di@example.com", "a-password", none)),
      anonymous().new_call(Server.reset.send_link("ann@example.com")),
      admin.new_call(Server.people.invite("Di", "di@example.com", :secretary)),
      ines.new_call(Server.register.enter(cast.meeting_id, entry("di", 5))),
      ines.new_call(Server.register.import_file(cast.meeting_id, csv_file("Di,di@example.com,5"))),
    ] {
      refusal = call.send()
      expect refusal.status() == 403 and refusal.contains("This site can't send email yet.")
    }

    for name in ["admin", "ines", "sam", "ann", "bo", "cy", "fund"] {
      expect signed_in(name).send(Server.account.me()).name.lower_ascii() == name
    }

    expect ines.send(listing) == before
  })
}
