const pieces: List<Text> = [
  "a",
  "É",
  " ",
  "  ",
  "\t",
  "\u{b}",
  "\u{c}",
  "\u{1}",
  "\u{a0}",
  "\u{2003}",
  "\u{202e}",
  " consolidation consolidation ",
]

// A docket text has no line breaks, since it's joined into one line as it's read.
test "a text is compared by just what its quote shows" (choices: List<u8>) {
  text = choices.map(choice => pieces[choice % pieces.size]).join("")
  expect as_quoted(text) == quote_rows(text).map(row => printable(row)).join(" ")
}
