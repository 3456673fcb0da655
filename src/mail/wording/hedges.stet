// Decides which of a sentence's clauses are plain, and why the others aren't.
import text/words { is_one_of }
import ./clauses { Clause }
import ./doubts { Hedge }
import ./leads { named_leads }
import ./outlines { Part, has_verb, is_verb, request_start }
import ./targets { has_indirect_lead }
import ./tokens { Word, tokens_in }

pub fn add_hedges(edit sentence: [Clause]) {
  // A condition in one clause may be about any of them.
  if sentence.any(clause => clause.parts.has(:condition)) {
    for edit clause in sentence { clause.hedge = :condition }
    return
  }

  var is_reported = false, follows_order = true
  for edit clause in sentence {
    clause.hedge = if is_reported {
      :reported
    } else if not follows_order and not stands_alone(clause.words, clause.parts) {
      :run_on
    } else {
      own_hedge(clause.words, clause.parts)
    }

    follows_order = is_order(clause)
    if not follows_order and introduces_more(clause.words, clause.parts) { is_reported = true }
  }
}

fn own_hedge(words: [Word], parts: [Part]) -> Hedge? {
  if parts.any(part => part is :token(:caveat | :denial)) { return :caveat }
  if not lead_in(parts).all(part => is_understood(part)) { return :unknown_lead_in }
  if asks_for_lead(words) { return :requested_lead }
  if has_indirect_lead(words) { return :indirect_lead }
  none
}

// Whether a clause is the court's own order, or only its heading, so that the next may go on from
// it. One with an indirect lead is, though it isn't clear what it orders.
fn is_order(clause: Clause) -> Bool {
  clause.hedge is none | some(:indirect_lead)
    and (has_verb(clause.parts) or clause.parts.all(part => is_understood(part)))
}

// Returns what stands before the last verb, leaving out a closing "and reassigned to Judge Lee". A
// clause with no verb can still choose the lead, so there it's what stands before "lead".
fn lead_in(parts: [Part]) -> [Part] {
  last = parts.find_last_where(part => is_verb(part)) else return before_lead(parts)
  is_new_judge = parts[last] is :token(:passive(:reassign) | :active(:reassign))
    and parts[last..].any(part => part is :token(:judge(_)))
  earlier = parts[..last].find_last_where(part => is_verb(part))
  parts[..if is_new_judge { earlier else last } else { last }]
}

// "In lead case X" only recalls which the lead is, whatever comes before it.
fn before_lead(parts: [Part]) -> [Part] {
  lead = parts.find(:token(:lead)) else return parts[..0]
  if parts.get(lead - 1) == :token(:preposition(:within)) { parts[..0] } else { parts[..lead] }
}

// The lead-in doesn't cover what follows the verb, as in ", and Acme asks that X be the lead".
fn asks_for_lead(words: [Word]) -> Bool {
  words.any(word => word.token == :lead)
    and request_start(words) is some(start)
    and not named_leads(tokens_in(words[start..])).is_empty()
}

fn is_understood(part: Part) -> Bool {
  match part {
    :token(token) => token is not :mention | :denial | :caveat
    :case_name | :unknown("that") => true
    :condition | :unknown(_) => false
  }
}

// Whether a clause can't be the rest of the one before, as "and X severed" is after "Acme moved to
// have discovery stayed".
fn stands_alone(words: [Word], parts: [Part]) -> Bool {
  first = words.first()?.plain else ""
  has_own_verb =
    lead_in(parts).has(:token(:auxiliary)) or parts.starts_with([:token(:lead), :token(:auxiliary)])
  first == "granting" or not is_one_of(first, "and that") and has_own_verb
}

// Whether a clause that isn't an order may cover all that follow, as "Acme contends that …" does.
fn introduces_more(words: [Word], parts: [Part]) -> Bool {
  has_verb(parts)
    or parts.has(:unknown("that"))
    or words.any(word => is_one_of(word.plain, "following follows"))
}
