// How numbers are put into words.

// Gives "1 share" or "1,250 shares".
pub fn counted(number: Int, noun: Str) -> Text {
  "{number.with_commas()} {noun}{if number == 1 { "" } else { "s" }}"
}

expect counted(1, "share") == "1 share" and counted(1_250, "share") == "1,250 shares"
