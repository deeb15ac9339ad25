// Reads a register from a spreadsheet that was saved as CSV.
import calls
import csv
import email { Email }
import unicode
import ./register { Entry }
import ./state { Name, Shares }

// `line` is where the entry is in the file, for saying what's wrong with it.
pub data Row { line: Int, entry: Entry }

pub fn refusal_at(line: Int, problem: Str) -> calls.CallError {
  calls.invalid("Line {line}: {problem} Nothing was imported.")
}

pub fn read(bytes: [u8]) -> List<Row> {
  text = bytes.utf8() else fail calls.invalid("Save the spreadsheet as CSV UTF-8, and try again.")
  rows = read_rows(text) catch csv.ParseError(e) {
    fail refusal_at(e.line, "It isn't a row of CSV that fits the headings.")
  }

  if rows.is_empty() { fail calls.invalid("That file has no shareholders in it.") }

  // Two lines for one address may be a mistake or two accounts, and only the inspector can tell.
  var addresses = Set<Text>()
  for row in rows {
    address = "{row.entry.email}".lower_ascii()
    if addresses.has(address) { fail refusal_at(row.line, "{address} is in the file twice.") }
    addresses.add(address)
  }

  rows
}

fn read_rows(text: Str) -> List<Row> {
  separator = csv.guess_separator(text)
  var reader = csv.named_reader(text, separator), rows = List<Row>()
  reader.rename_columns(heading => unicode.trim(heading).lower_ascii())
  if not ["name", "email", "shares"].all(heading => reader.names.has(heading)) {
    fail calls.invalid("The file's first line needs the headings Name, Email and Shares.")
  }

  while reader.next() {
    if reader.row.all(cell => cell.is_blank()) { continue }
    rows.push(Row { line: reader.line, entry: read_entry(reader, separator) })
  }

  rows
}

fn read_entry(reader: csv.Reader, separator: csv.Separator) -> Entry {
  Entry {
    name: Name.of(cell(reader, "name"))
      else fail refusal_at(reader.line, "The name needs 1 to 100 characters."),
    email: Email.read(cell(reader, "email"))
      else fail refusal_at(reader.line, "That isn't an email address."),
    shares: read_shares(cell(reader, "shares"), separator) else fail refusal_at(
      reader.line,
      "The shares need to be a whole number in digits alone, from 1 to a trillion.",
    ),
  }
}

fn cell(reader: csv.Reader, heading: Str) -> Text { unicode.trim(reader.get(heading) else "") }

// Commas are taken only between thousands, so that a decimal such as 12,5 isn't read as 125. A file
// with another separator may be from where 12,500 is a decimal too, so there they aren't taken.
fn read_shares(text: Str, separator: csv.Separator) -> Shares? {
  number = try text.replace(",", "").parse_digits(10)
  if text.has(',') and (separator != ',' or number.with_commas() != text) { return none }
  Shares.of(number)
}
