// Decides whether a first clause that isn't understood only announces the rest of its order.
import history/notices { Event }
import text/words { is_one_of }
import ./clauses { Clause }
import ./lists { has_bare_number, has_unread_item, has_unread_number }
import ./outlines { is_name_word }
import ./tokens { Word }
import ./vocabulary { is_case_word }

// A title such as "ORDER CONSOLIDATING CASES" names no case, and `events` carry out all of it.
pub fn is_title(clause: Clause, events: [Event]) -> Bool {
  kinds = clause.words.flat_map(word => kinds_in(word))
  not names_case(clause)
    and (clause.is_plain() or not clause.tokens.any(token => token is :passive(_)))
    and kinds.all(kind => events.any(event => kind_of(event) == kind))
}

fn names_case(clause: Clause) -> Bool {
  clause.tokens.any(token => token is :docket(_))
    or has_unread_item(clause.words, clause.parts)
    or clause.has_judge() and has_unread_number(clause.words)
    or has_bare_number(clause.words)
    or clause.parts.has(:case_name)
    or has_party_case(clause.words)
}

// Whether it names a case as "the Birch action" does.
fn has_party_case(words: [Word]) -> Bool {
  for at, word in words {
    if word.plain != "the" { continue }
    rest = words[at + 1..]
    end = rest.find_where(it => not is_name_word(it)) else continue

    // It has to be in lower case, since "the Member Case" names none. "Matter" will do here too.
    noun = rest[end].written
    if end > 0 and (is_case_word(noun) or noun == "matter") { return true }
  }

  false
}

// Deconsolidating is a severance too.
type Kind = consolidation | severance | reassignment

fn kind_of(event: Event) -> Kind {
  match event {
    :consolidation(_, _) => :consolidation
    :severance(_, _) => :severance
    :new_lead(_, _, _) | :new_judge(_, _) => :reassignment
  }
}

// One word may have several, as "sever/reassign" does. An adjective has none.
fn kinds_in(word: Word) -> List<Kind> {
  if word.token is not some(:passive(_) | :active(_) | :mention) { return [] }
  letters = word.plain.replace("-", "").replace("deconsolidat", "sever")
  var kinds = List<Kind>()
  if letters.contains("consolidat") { kinds.push(:consolidation) }
  if letters.contains("sever") { kinds.push(:severance) }
  if letters.contains("reassign") { kinds.push(:reassignment) }
  kinds
}
