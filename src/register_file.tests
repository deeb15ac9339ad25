fn lines_of(file: Str) -> List<Text> {
  read(file).map(row => "{row.line} {row.entry.name} {row.entry.email} {row.entry.shares}")
}

test "a file can have its columns in any order, others besides, and empty rows" {
  file = "\u{feff}Shares;Account; EMAIL ;Name\r\n1250;7;ann@example.com;Reyes, Ann\r\n;;;\r\n5;8; bo@example.com;Bo\r\n"
  expect lines_of(file) == ["2 Reyes, Ann ann@example.com 1250", "4 Bo bo@example.com 5"]
}

test "shares that could be misread are refused" {
  expect read_shares(each("", "0", "-5", "1.250", "12,5", "1,25,000", "1e3", "1000000000001"), ',')
    is none
  expect read_shares("1,000,000,000,000", ',') == 1_000_000_000_000
  expect lines_of("Name,Email,Shares\nAnn,ann@example.com,\"1,250\"")
    == ["2 Ann ann@example.com 1250"]
}

test "twelve and a bit shares, in a file with semicolons, aren't read as twelve thousand" {
  expect read("Name;Email;Shares\nAnn;ann@example.com;12,345\n") fails e
    and e.message.starts_with("Line 2: The shares need")
}

// How a spreadsheet writes numbers, and so which separators it may save with.
table Dialect         | separator: Str | decimal_mark: Str {
  point_and_comma     | ","            | "."
  point_and_tab       | "\t"           | "."
  comma_and_semicolon | ";"            | ","
  comma_and_tab       | "\t"           | ","
}

fn Dialect.file_with(self, shares: Str) -> Text {
  ["Name", "Email", "Shares"].join(@separator)
    + "\n"
    + ["Ann", "ann@example.com", shares].join(@separator)
}

type Whole = Int where 1 <= it <= 9_999
type Decimals = Int where 1 <= it <= 4

test "a whole holding is read as it is, and one with a fraction is refused" (
  dialect: Dialect,
  whole: Whole,
  digits: Whole,
  decimals: Decimals,
) {
  expect read(dialect.file_with("{whole}")).map(row => Int(row.entry.shares)) == [Int(whole)]
  fraction = digits.zero_pad(4)[..decimals]
  expect read(dialect.file_with("{whole}{dialect.decimal_mark}{fraction}")) fails e
    and e.message.starts_with("Line 2: The shares need")
}

test "a mistake is reported with its line" {
  for (line, problem) in [
    (",bo@example.com,5", "The name needs"),
    ("Bo,bo,5", "That isn't an email address"),
    ("Bo,bo@example.com,five", "The shares need"),
    ("Bo,bo@example.com,1,250", "It isn't a row of CSV"),
    ("Bo,ANN@example.com,5", "ann@example.com is in the file twice"),
  ] {
    expect read("Name,Email,Shares\nAnn,ann@example.com,5\n{line}\n") fails e
      and e.message.starts_with("Line 3: {problem}")
  }
}

test "a file that isn't a register is refused" {
  expect read(each("", "Ann,ann@example.com,5")) fails e and e.message.contains("the headings")
  expect read("Name,Email,Shares\n") fails e and e.message.contains("no shareholders")
  expect read([0x50, 0x4b, 0xff]) fails e and e.message.contains("as CSV UTF-8")
}

test "no file makes the reader panic" (rest: Text) {
  _ = read("Name,Email,Shares\n{rest}") catch _ { return }
}
