// Short ways to write docket text, for the tests of the wording and of the whole command.

// Writes #101 out as 1:24-cv-101. A # that's not before a digit is left alone.
pub fn in_full(text: Str) -> Text {
  var full = ""
  for at, piece in text.split('#').list() {
    is_number = piece.bytes.first() is some('0'..='9')
    if at > 0 {
      full.add(if is_number { "1:24-cv-" } else { "#" })
    }

    full.add(piece)
  }

  full
}

expect in_full("# Note #2: #101-103, #") == "# Note 1:24-cv-2: 1:24-cv-101-103, #"

pub type Choice = Int where 0 <= it < 1000

// Returns one of the choices that bars separate. A line may end after any bar.
pub fn pick(choices: Str, choice: Choice) -> Text {
  all = choices.split('|').list()
  all[choice % all.size].trim_prefix("\n")
}

expect List.filled_by(4, at => pick("| a|\nb", at)) == ["", " a", "b", ""]
