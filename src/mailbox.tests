// Reads the mail that a scene's server has sent since a checkpoint.
import server/scenarios { Checkpoint, OutgoingCall, becomes_true, last_as_reply }

pub fn mails_to(name: Str, since: Checkpoint) -> List<OutgoingCall> {
  since.outgoing_calls("MAIL {name.lower_ascii()}@example.com")
}

// Those of the cast's shareholders and its secretary who have had any.
pub fn recipients(since: Checkpoint) -> List<Str> {
  ["ann", "bo", "cy", "fund", "sam"].filter(name => not mails_to(name, since).is_empty())
}

// Returns its text.
pub fn only_mail_to(name: Str, since: Checkpoint) -> Text {
  sent = mails_to(name, since)
  expect sent.size == 1
  last_as_reply(sent).body
}

// Returns the code in the newest mail to them, which starts with that or with a link that ends in
// it.
pub fn mailed_code(name: Str, since: Checkpoint) -> Text {
  expect becomes_true(20s, () => not mails_to(name, since).is_empty())
  line = copy last_as_reply(mails_to(name, since)).body.lines()[0]
  Text(line.cut('#').1 else line)
}
