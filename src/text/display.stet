// How text from the mail is shown. The report prints by these, and the rule for replaced notices
// compares by them, so that it sees no difference which the clerk can't.
pub module

import printf
import unicode/wrapping

const quote_width = 88.0

// Returns a text with nothing in it that could forge a line or control the terminal.
pub fn printable(text: Str) -> Text { printf.replace_control_chars(text) }

// Returns the rows in which a text is quoted. Each is then made `printable`, with its line.
pub fn quote_rows(text: Str) -> List<Text> {
  if text.is_empty() { return [] }
  wrapping.at_spaces(text, quote_width, word => F64(word.char_count()))
}

// Returns all that a quote shows of a docket text, without the work of breaking it into rows.
pub fn as_quoted(text: Str) -> Text { printable(text.words().list().join(" ")) }
