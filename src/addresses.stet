// Which email addresses an account may have. A register takes just those that `Email` does, and the
// page's fields for them are in site/src/address_fields.stet.
import calls
import email { Email }
import unicode

// Returns the address for a new account. The server library takes more than a register does, and
// someone who joined with one of those could never be verified.
pub fn verifiable(typed: Str) -> Text {
  address = unicode.trim(typed)
  if Email.read(address) is none { fail calls.invalid(unverifiable, field: "email") }
  address
}

const unverifiable = "That can't be used here, so another address is needed. It has to look like ann@example.com, with no accents and none of % ! / ?"
