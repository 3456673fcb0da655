// Decides from an entry's first clause whether it's the court's, or a party's paper.
import text/words { is_one_of }
import ./clauses { Clause }
import ./outlines { heading_words }
import ./vocabulary { plain_word }

pub type Author = court | party | unknown

// Docket text begins with the kind of document, in this many words at most.
const max_kind_words = 4

// Only the court's own entries change the groups, whatever a party's paper says.
pub fn author(first: Clause) -> Author {
  words = first.written.map(word => plain_word(word))
  heading = words.first_items(max_kind_words)
  for at, word in heading {
    rest = words[at + 1..]
    if is_one_of(word, "order ordered minute") {
      is_draft = is_one_of(rest.first_where(it => it != ",") else "", "proposed draft")
        or words[..at].any(it => is_one_of(it, "draft unsigned lodged lodging"))
      return if is_draft { :unknown } else { :court }
    }

    if is_one_of(word, "memorandum stipulation") and is_signed(rest) { return :court }
    if is_one_of(word, party_papers) {
      return if word != "proposed" and may_be_ruling(rest) { :unknown } else { :party }
    }
  }

  if not first.has_verb() and is_submitted(words) { return :unknown }

  // A clerk's entry may have no heading, or one such as "NOTICE OF CASE REASSIGNMENT".
  opening = if words.starts_with(["notice", "of"]) { first.tokens[2..] } else { first.tokens[..] }
  match opening.first_where(token => token != :lead) {
    some(:docket(_) | :passive(_) | :mention) => :court
    else => :unknown
  }
}

// Whether a heading goes on as "MEMORANDUM DECISION AND ORDER" does.
fn is_signed(rest: [Text]) -> Bool {
  kind = rest.first_where(word => word != "of" and not is_one_of(word, heading_words)) else ""
  is_one_of(kind, "order opinion")
}

// Whether it goes on as "LETTER ORDER" or "Motion Hearing" does.
fn may_be_ruling(rest: [Text]) -> Bool {
  next = rest.first_where(word => not is_one_of(word, "and & - /")) else ""
  is_one_of(next, "order opinion decision endorsement ruling hearing")
}

// Whether it says "filed by", or the like.
fn is_submitted(words: [Text]) -> Bool {
  by = words.find("by") else return false
  is_one_of(words.get(by - 1) else "", "filed requested submitted")
}

const party_papers = """
  affidavit answer appeal application brief complaint declaration letter memorandum motion objection
  opposition petition proposed recommendation reply report request response stipulation
  """
