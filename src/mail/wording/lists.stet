// Finds where a list of dockets runs on past a semicolon, and whether all of it can be read.
import history/notices { this_case }
import text/words { has_digit, is_one_of }
import ./docket_numbers { Context }
import ./outlines { Part, has_verb, is_verb, outline }
import ./sentences { Sentence }
import ./tokens { Word, tokenize, tokens_in }
import ./vocabulary { is_case_word }

// Splits a sentence at each semicolon that isn't between two items of a list.
pub fn split_outside_lists(sentence: Sentence, context: Context) -> List<List<Text>> {
  written = sentence.split_where(word => word == ";").filter(words => not words.is_empty())
  if written.size < 2 { return written.map(words => copy words) }

  pieces = written.map(words => Piece.of(tokenize(words, context), context))
  var continues = List.filled(pieces.size, false), is_subject = false
  for at in reverse 1..pieces.size {
    is_subject =
      pieces[at].has_own_verb() or is_subject and pieces[at].is_bare() and continues[at + 1]
    continues[at] = is_one_list(pieces[at - 1], pieces[at], is_subject)
  }

  var clauses = List<List<Text>>()
  for at, words in written {
    if continues[at] { clauses[clauses.size - 1].push(";") } else { clauses.push([]) }
    clauses[clauses.size - 1].extend(words)
  }

  clauses
}

// `is_subject` is whether `after` begins the subject of a later verb. Where it's unclear, the
// pieces are kept together, since they're then left to the clerk whole.
fn is_one_list(before: Piece, after: Piece, is_subject: Bool) -> Bool {
  if before.has_list() and after.is_described { return true }
  if not before.has_list() or not after.has_list() { return false }
  if not after.begins_with_item() and (after.has_any_verb() or before.is_closed()) { return false }
  if before.is_bare() { return true }
  if after.is_singular() { return false }
  if before.is_closed() { return not is_subject }
  if before.is_order() { return not after.has_own_verb() }
  not before.has_own_verb() or before.ends_with_item()
}

// What stands between two semicolons.
type Piece { parts: List<Part>, has_singular_verb: Bool, is_described: Bool }

fn Piece.of(words: [Word], context: Context) -> Piece {
  predicate = words[words.find_where(word => word.token == :auxiliary) else words.size..]
  Piece {
    parts: without_gaps(outline(words, context)),
    is_described: adds_described_item(words, follows_verb: true),
    has_singular_verb: predicate.first()?.plain == "is"
      or tokens_in(predicate).first_where(token => token != :auxiliary) == :lead,
  }
}

fn without_gaps(parts: [Part]) -> List<Part> {
  parts.filter(part => part is not :token(:pause | :lead) | :unknown("no"))
}

fn is_item(part: Part) -> Bool {
  part is :token(:docket(_)) | :case_name
    or part is :unknown(word) and (has_digit(word) or is_one_of(word, case_kinds))
}

fn is_in_list(part: Part) -> Bool {
  is_item(part) or part == :token(:conjunction) or is_range_word(part)
}

fn is_any_verb(part: Part) -> Bool {
  is_verb(part) or part == :token(:auxiliary) or part is :unknown(word) and word.ends_with("ed")
}

fn Piece.is_bare(self) -> Bool { @parts.all(part => is_in_list(part)) }
fn Piece.ends_with_item(self) -> Bool { @parts.last() is some(part) and is_item(part) }

fn Piece.begins_with_item(self) -> Bool {
  @parts.first_where(part => part != :token(:conjunction)) is some(part) and is_item(part)
}

fn Piece.has_list(self) -> Bool {
  objects = @parts[(@parts.find_last_where(part => is_verb(part)) else -1) + 1..]
  @parts.any(part => part is :token(:docket(_)) or is_short_form(part))
    or not objects.is_empty() and objects.all(part => is_in_list(part))
}

fn Piece.has_any_verb(self) -> Bool {
  @parts.any(part => is_any_verb(part) or part is :token(:mention | :granted | :denial))
}

fn Piece.has_own_verb(self) -> Bool {
  @parts.first_where(part => not is_in_list(part)) is some(part) and is_any_verb(part)
}

// Whether it begins as "X is …", "X shall be the lead" or "Case closed" does, which the end of a
// list can't.
fn Piece.is_singular(self) -> Bool {
  @has_own_verb()
    and @parts[0] != :token(:conjunction)
    and (@has_singular_verb or @parts[0] == :token(:docket(this_case)))
}

// Whether it's an order as it stands, which "ORDER consolidating X" isn't yet.
fn Piece.is_order(self) -> Bool {
  has_verb(@parts) and @parts.any(part => part is :token(:passive(_) | :preposition(:alongside)))
}

// Whether it's an order that ends with its lead, of which there's only one.
fn Piece.is_closed(self) -> Bool {
  has_verb(@parts)
    and @parts.last_where(
      part => is_verb(part) or part is :token(:preposition(:into | :from | :alongside))
    ) is some(:token(:preposition(:into | :from)))
}

// Whether a clause lists a case in any way but by its full number.
pub fn has_unread_item(words: [Word], parts: [Part]) -> Bool {
  spaced = parts.filter(part => part is not :case_name | :token(:lead) | :unknown("no"))
  for at, part in spaced {
    if is_short_form(part)
        or is_range_word(part) and is_in_range(spaced, at)
        or is_listed_number(spaced, at) {
      return true
    }
  }

  items = without_gaps(parts)
  for at, part in items {
    if part == :case_name and has_no_number(items, at) { return true }
  }

  has_range_with_to(words) or has_described_item(words)
}

// Whether a clause numbers a case in any way but in full. It may have no full number at all, and
// cite other things freely, so a bare number counts only where a case would stand.
pub fn has_unread_number(words: [Word]) -> Bool {
  kept = words.filter(
    word => word.token != :auxiliary and not is_one_of(word.plain, "this no nos number numbers")
  )

  for at, word in kept {
    if word.token != :other or not has_digit(word.plain) { continue }
    previous = kept.get(at - 1)?.plain else ""
    (before, after) = (kept.get(at - 1)?.token, kept.get(at + 1)?.token)
    if is_short_form(:unknown(word.plain))
        or is_case_word(previous)
        or is_one_of(previous, case_kinds)
        or before is some(:active(_))
        or after is some(:passive(_))
        or before == :conjunction and kept.get(at - 2)?.token is some(:docket(_))
        or after == :conjunction and kept.get(at + 2)?.token is some(:docket(_)) {
      return true
    }
  }

  false
}

// Whether one such as "103" stands where a case would. A shorter one may count or cite something.
pub fn has_bare_number(words: [Word]) -> Bool {
  has_unread_number(
    words.filter(
      word => not has_digit(word.plain) or word.plain.size > 2 and is_number(:unknown(word.plain))
    )
  )
}

const case_kinds = "cv civ cr crim mc misc md mj bk"

// Such as "-103", "24cv103" or "1:24-cv-102/103".
fn is_short_form(part: Part) -> Bool {
  :unknown(word) = part else return false
  has_digit(word)
    and (["-", "–", "—"].any(dash => word.starts_with(dash))
      or word.bytes
        .split_where(byte => not byte.is_letter())
        .any(letters => case_kinds.words().any(kind => kind.bytes == letters)))
}

fn is_range_word(part: Part) -> Bool {
  part is :unknown(word) and is_one_of(word, "through thru between - -- – — et seq")
}

// Such as "103" or "24-103", but not a date.
fn is_number(part: Part) -> Bool {
  part is :unknown(word)
    and word.count("-") <= 1
    and word.replace("-", "").parse_digits(10) is not none
}

fn is_separator(part: Part) -> Bool { part is :token(:pause | :conjunction) }

// Returns the nearest parts on each side, apart from commas and "and".
fn neighbors(parts: [Part], at: Int) -> (Part?, Part?) {
  (
    copy parts[..at].last_where(part => not is_separator(part)),
    copy parts[at + 1..].first_where(part => not is_separator(part)),
  )
}

fn is_in_range(parts: [Part], at: Int) -> Bool {
  (before, some(after)) = neighbors(parts, at) else return false
  (before is some(:token(:docket(_))) or parts[at] == :unknown("between"))
    and (after is :token(:docket(_)) | :unknown("seq") or is_number(after))
}

// Whether a number stands for a docket, as in "X, 103 and 24 Civ. 104".
fn is_listed_number(parts: [Part], at: Int) -> Bool {
  :unknown(digits) = parts[at] else return false
  if not is_number(parts[at]) { return false }
  (previous, next) = (parts.get(at - 1), parts.get(at + 1))
  if [previous, next].any(it => it is some(:unknown(word)) and is_one_of(word, case_kinds)) {
    return true
  }

  // "X [12]" and "Rule 42, and X" cite something, and "X, and 30 days" counts something.
  if previous is some(:token(:docket(_)) | :unknown("rule" | "dkt" | "doc")) { return false }
  if digits.size <= 2 and next is some(:unknown(word)) and word != "for" { return false }
  if next is some(:token(:pause)) and is_opening(parts[..at]) { return false }

  (before, after) = neighbors(parts, at)
  before is some(:token(:docket(_) | :preposition(:into | :alongside)))
    or after is some(:token(:docket(_)))
}

// Whether these are the words before the last number of "Under General Order 14, X" or "On May 4,
// 2024, X".
fn is_opening(parts: [Part]) -> Bool {
  has_day = parts is [.., day, :token(:pause)] and is_number(day)
  parts.get(parts.size - if has_day { 3 } else { 1 }) is some(:unknown(word))
    and not has_digit(word)
    and not parts.any(part => is_verb(part) or part is :token(:docket(_)))
}

fn has_no_number(parts: [Part], at: Int) -> Bool {
  beside = [parts.get(at - 1), parts.get(at + 1)]
  not beside.any(part => part is some(:token(:docket(_))))
    and beside.any(part => part is some(:case_name | :token(:conjunction)))
}

fn has_described_item(words: [Word]) -> Bool {
  var follows_docket = false, follows_verb = false
  for at, word in words {
    if follows_docket and adds_described_item(words[at..], follows_verb) { return true }
    if word.token is some(:docket(_)) { follows_docket = true }
    if word.token is some(token) and token.is_verb() { follows_verb = true }
  }

  false
}

// Whether the words begin as "and the Birch action" or "and all related cases" does.
fn adds_described_item(words: [Word], follows_verb: Bool) -> Bool {
  [first, article, ..] = words else return false
  if first.token != :conjunction or not is_one_of(article.plain, "the all any its their other") {
    return false
  }

  end = words.first_items(5).find_where(word => is_case_word(word.plain)) else return false
  if words[1..=end].any(word => word.token is not none | some(:other)) { return false }

  // It may have a number after all, or begin a statement, as "and the cases are stayed" does.
  next =
    words[end + 1..].first_where(word => word.token is not none | some(:pause)) else return true
  is_verb = next.token is some(:auxiliary | :passive(_)) or next.plain.ends_with("ed")
  next.token is not some(:docket(_)) and not (follows_verb and is_verb)
}

// "Consolidating 102 to 104" may be a range, which "consolidating 102 to 101" can't be.
fn has_range_with_to(words: [Word]) -> Bool {
  kept = words.filter(word => word.token is not none)
  var is_consolidation = false
  for at, word in kept {
    if word.token is some(:passive(verb) | :active(verb)) {
      is_consolidation = verb == :consolidate
    }

    if is_consolidation
        and word.plain == "to"
        and kept[at - 1].token is some(:docket(first))
        and has_digit(first)
        and kept.get(at + 1)?.token is some(:docket(last))
        and has_digit(last)
        and first < last {
      return true
    }
  }

  false
}
