// Decides whether a reassignment goes straight to the docket or the judge after its "to".
// README.md lists the words that may stand between, so keep the two alike.
import text/words { is_one_of }
import ./outlines { case_names, is_initials, is_name_word }
import ./tokens { Word }
import ./vocabulary { is_case_word }

// Whether a docket after "to" may only say which judge is meant, as in "to the judge handling X".
pub fn has_indirect_lead(words: [Word]) -> Bool {
  for at, word in words {
    if not is_reassigning(word) { continue }
    own = before_next_verb(words[at + 1..])
    lead = find_lead(own) else continue
    if not is_direct(own, lead) or begins_with_judge(own[lead + 1..]) { return true }
  }

  false
}

// Whether the first judge after a "to" may not be the new one, as in "reassigned due to Judge Kim's
// recusal to Judge Lee".
pub fn has_doubtful_judge(words: [Word]) -> Bool {
  for at, word in words {
    // With no "is" before it, the verb may only have been read as a mention.
    if not is_reassigning(word) and not (word.token == :mention and word.plain == "reassigned") {
      continue
    }

    rest = words[at + 1..]
    first = before_next_verb(rest).find_where(it => it.token is some(:judge(_))) else continue
    has_second = rest.any(it => it.token is some(:judge(_)) and it.token != rest[first].token)
    if has_second and not is_direct(rest, first) { return true }
    if is_reassigning(word) and ends_in_aside(rest[..first]) { return true }
  }

  false
}

// Whether the last "to" is another word's, as in "due to" and "to Ann Lee and referred to".
fn ends_in_aside(words: [Word]) -> Bool {
  to = words.find_last_where(word => word.plain == "to") else return false
  previous = words.get(to - 1)?.plain else ""
  is_one_of(previous, "due owing")
    or previous == "referred" and words[..to].any(word => word.plain == "to")
}

fn is_reassigning(word: Word) -> Bool {
  word.token is some(:passive(:reassign) | :active(:reassign))
}

fn before_next_verb(words: [Word]) -> [Word] {
  words[..words.find_where(word => word.token is some(it) and it.is_verb()) else words.size]
}

// Finds the first docket that falls under "to", and not under "from" or "with".
fn find_lead(words: [Word]) -> Int? {
  var is_target = false
  for at, word in words {
    match word.token {
      some(:preposition(:into)) => is_target = true
      some(:preposition(:from | :alongside)) => is_target = false
      some(:docket(_)) if is_target => return at
      else => {}
    }
  }

  none
}

// These and the words for a case may stand before a new lead. They aren't the linking words that
// may stand before a verb: "new" is only here, and "related" is only there.
const words_before_target = """
  , & and from to into under the this these both it them new current former lead member civil civ
  docket dockets dkt matter matters no nos number numbers
  """

// Whether there are only dockets, case names and those words before `target`.
fn is_direct(words: [Word], target: Int) -> Bool {
  names = case_names(words, 0)
  var at = 0
  while at < target {
    word = words[at]
    if names.get(at) is some(end) {
      at = end
    } else if words[at..].first_items(3).map(it => it.plain) == ["as", "well", "as"] {
      at += 3
    } else if word.token is some(:docket(_))
        or is_case_word(word.plain)
        or is_one_of(word.plain, words_before_target)
        or is_initials(words, at) {
      at += 1
    } else {
      return false
    }
  }

  true
}

// Whether the words go on as they do after X in "to the X judge". "X (Judge Lee)" only says who has
// the new lead.
fn begins_with_judge(words: [Word]) -> Bool {
  judge = words.find_where(word => word.plain == "judge") else return false
  before = words[..judge]
  is_kind = is_one_of(before.last()?.plain else "", "district magistrate presiding trial")
  is_title = words.get(judge + 1) is some(next) and is_name_word(next)
  not is_title
    and not before.any(word => word.token is some(:preposition(_) | :conjunction))
    and is_direct(before, if is_kind { judge - 1 } else { judge })
}
