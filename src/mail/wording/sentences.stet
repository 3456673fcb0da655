// Splits docket text into sentences, and each into words.
import unicode
import text/words { has_digit, has_letter_or_digit, is_one_of }
import ./vocabulary { is_month }

// The words of a sentence, with ":" and ";" for those marks, and "," for a comma or a bracket.
pub type Sentence = List<Text>

pub fn split_sentences(text: Str) -> List<Sentence> {
  var spaced: Text = text.replace(";", " ; ").replace(": ", " : ")
  for mark in [",", "(", ")"] { spaced = spaced.replace(mark, " {mark} ") }

  var all = List<Sentence>(), sentence = List<Text>()
  raws = spaced.words().list()
  closings = bracket_pairs(raws)
  var brackets_end = 0
  for at, raw in raws {
    if closings.get(at) is some(closing) { brackets_end = max(brackets_end, closing) }
    word = match raw {
      ":" => ":"
      "(" | ")" => ","
      else => raw.trim_chars(decoration)
    }

    if has_full_stop(word) and not is_one_of(raws.get(at + 1) else "", ", ; and & v.") {
      last = word.trim_suffix(".").trim_chars(decoration)
      is_bracketed = at < brackets_end
      if not last.is_empty() {
        sentence.push(if is_bracketed { "{last}." } else { last })
      }

      if not is_bracketed { all.push(replace(edit sentence, [])) }
    } else if not word.is_empty() {
      sentence.push(word)
    }
  }

  all.push(sentence)
  all.filter(words => not words.is_empty())
}

const decoration = ascii_set("\"'[]*#:")

// Returns where each pair of round brackets closes, by where it opens.
fn bracket_pairs(words: [Str]) -> Map<Int, Int> {
  var pairs = Map<Int, Int>(), open = List<Int>()
  for at, word in words {
    if word == "(" { open.push(at) }
    if word == ")" and open.pop() is some(start) { pairs[start] = at }
  }

  pairs
}

// Whether a word ends in a period that isn't an abbreviation's.
pub fn has_full_stop(word: Str) -> Bool {
  word.strip_suffix(".") is some(stem) and not is_abbreviation(stem.lower_ascii())
}

// README.md lists these and the months, so keep the two alike.
const abbreviations = """
  al assn bros civ co corp cr crim cv dept dkt doc dr fed hon inc ins jr litig ltd mfg mr mrs ms nat
  no nos pharm sec sept sr st univ vs
  """

fn is_abbreviation(stem: Str) -> Bool {
  // Something may stand against it, as in "mid-Mar." But a docket's number may end in initials.
  (before, letters) = unicode.split_suffix_where(stem, unicode.is_letter)
  is_listed = is_one_of(letters, abbreviations) or is_month(letters) and letters != "may"
  is_listed and before.bytes.count(byte => byte.is_digit()) <= 2
    or letters.size == 1 and not has_letter_or_digit(before)
    or stem.has('.') and not has_digit(stem)
}
