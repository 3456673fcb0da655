// Reads a judge's name.
import text/words { is_one_of }
import ./sentences { has_full_stop }
import ./vocabulary { plain_word }

// Reads the title and the name in "to Magistrate Judge Ann B. Lee", if they begin at `start`.
// `written` and `plain` are the same words, as they're written and as they're compared.
pub fn judge_at(written: [Text], plain: [Text], start: Int) -> Text? {
  to = if plain.get(start - 1) is some("the") { start - 2 } else { start - 1 }
  if plain.get(to) is not some("to") { return none }

  var end = start
  while end < plain.size and has_capital(written[end]) and not follows_name(plain[end..]) {
    end += 1
    if has_full_stop(written[end - 1]) { break }  // as in "(to Judge Lee. Judge Kim is off)"
  }

  if not plain[start..end].any(word => is_one_of(word, titles)) { return none }
  name = written[start..end].join(" ")
  if has_full_stop(written[end - 1]) { name.trim_suffix(".") } else { name }
}

const titles = "judge hon honorable justice"

fn has_capital(word: Str) -> Bool { not word.starts_with(plain_word(word)) }

// Whether the sentence goes on with these words, which capitals can't show if all are capitals.
fn follows_name(rest: [Text]) -> Bool {
  is_one_of(rest[0], "the to for and as in from by pursuant effective signed")
    or is_one_of(rest[0], "due owing") and rest.get(1) is some("to")
}
