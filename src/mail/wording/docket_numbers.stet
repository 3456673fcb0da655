// Recognises the words that are docket numbers.
import history/dockets { DocketList, federal_number, normal_number }
import text/words { has_digit }
import ./vocabulary { is_month }

// What's needed to tell which words name dockets. `stands` is whether the clerk says that the
// filing's "entered in error" is about something else.
pub data Context { dockets: read DocketList, court: Str, mailed_under: Str, stands: Bool = false }

// Returns the docket that a word names. It needn't be listed, so that a mistake can be reported.
pub fn Context.docket(self, word: Str) -> Text? {
  bare = word.trim_prefix("no.")
  number = try normal_number(bare)
  if @dockets.id(@court, number) is not none { return number }
  if federal_number(bare) is not none {
    is_date = bare.split('-').any(it => is_month(it))
    full = @dockets.complete(@court, number)
    return if is_date or @dockets.id(@court, full) is none and ends_in_range(full) {
      none
    } else {
      full
    }
  }

  is_alike = shape(number) == shape(@mailed_under) and number.parse_digits(10) is none
  if is_alike { number } else { none }
}

// Tells 1:24-cv-102-104 from 1:24-cr-102-2, which is the docket of a second defendant.
fn ends_in_range(number: Str) -> Bool {
  pieces = number.split('-').list()
  pieces[1] != "cr" and pieces[3..].any(piece => has_digit(piece))
}

fn shape(number: Str) -> List<u8> {
  number.bytes.map(byte => if byte.is_digit() { u8('0') } else { byte })
}
