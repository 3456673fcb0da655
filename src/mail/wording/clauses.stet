// Splits a sentence at its semicolons, and decides which clauses may change who is joined.
import text/words { is_one_of }
import ./docket_numbers { Context }
import ./leads { named_leads }
import ./lists { has_unread_item, has_unread_number, split_outside_lists }
import ./objects { has_stray_docket }
import ./outlines { Part, has_verb, is_verb, outline, request_start, tokens_without_caption }
import ./sentences { Sentence }
import ./subjects { Subjects, find_subjects }
import ./targets { has_doubtful_judge, has_indirect_lead }
import ./tokens { Token, Word, tokenize, tokens_in }
import ./vocabulary { Verb }

pub data Clause {
  written: List<Text>,
  tokens: List<Token>,
  // Nothing in the sentence could make it a request, a refusal, a condition, or a change of judge
  // that only looks like a change of lead.
  is_plain: Bool,
  // It lists a case by a range, a short form or a description.
  has_unread_item: Bool,
  // It names a judge, and gives a case's number in a form that isn't read.
  has_unread_number: Bool,
  // The first judge that it names may not be the new one.
  has_doubtful_judge: Bool,
  // After its verb, it names a docket that other words may be about.
  has_stray_docket: Bool,
  // Which of its dockets a new judge may be for.
  subjects: Subjects,
  // It speaks of an action that it doesn't plainly deny.
  is_undecided: Bool,
  // A request or a refusal stands before its verb.
  is_request: Bool,
}

pub fn Clause.has_verb(self) -> Bool { @tokens.any(token => token.is_verb()) }

pub fn split(sentence: Sentence, context: Context) -> List<Clause> {
  var clauses = List<Clause>(), is_conditional = false, is_reported = false, follows_order = true
  all = split_outside_lists(sentence, context)
  for written in all {
    words = tokenize(written, context)

    // Most sentences order nothing, and an outline is slow to make.
    is_needed = all.size > 1
      or words.any(word => word.token is some(:passive(_) | :active(_) | :mention | :lead))
    parts = if is_needed { outline(words, context) } else { List<Part>() }
    is_plain = not is_reported
      and (follows_order or stands_alone(words, parts))
      and not parts.any(part => part is :token(:doubt | :denial))
      and lead_in(parts).all(part => is_understood(part))
      and not asks_for_lead(words)
    tokens = tokens_without_caption(words)
    has_judge = tokens.any(token => token is :judge(_))
    clauses.push(Clause {
      written,
      tokens,
      is_plain: is_plain and not has_indirect_lead(words),
      has_unread_item: has_unread_item(words, parts),
      has_unread_number: has_judge and has_unread_number(words),
      has_doubtful_judge: has_judge and has_doubtful_judge(words),
      has_stray_docket: has_stray_docket(parts, named_leads(tokens)),
      subjects: if has_judge { find_subjects(words, parts) } else { :one_list },
      is_undecided: is_undecided(words),
      is_request: is_request(words),
    })

    follows_order = is_plain and (has_verb(parts) or parts.all(part => is_understood(part)))
    if not follows_order and introduces_more(words, parts) { is_reported = true }
    if parts.has(:condition) { is_conditional = true }
  }

  // A condition in one clause may be about any of them.
  if is_conditional {
    for edit clause in clauses { clause.is_plain = false }
  }

  clauses
}

fn is_request(words: [Word]) -> Bool {
  verb = words.find_where(word => word.token is some(it) and it.is_verb()) else return false
  request_start(words) is some(start) and start < verb
}

// Past an "and", a denial covers only what's asked for, and not "denying a stay and severing X".
fn is_undecided(words: [Word]) -> Bool {
  if not has_token(words, :mention) { return false }
  if has_token(words, :granted) or not has_token(words, :denial) { return true }

  pieces = words.split_where(word => word.token == :conjunction)
  for at, piece in pieces {
    mention = piece.find_where(word => word.token == :mention) else continue
    is_asked = piece[..mention].any(word => is_one_of(word.plain, requests))

    // As in "motion to sever and reassign".
    is_asked_too = Verb.all.any(verb => verb.infinitive == piece[0].plain)
      and pieces.get(at - 1)?.last()?.token == :mention
    if not (has_token(piece, :denial) or is_asked or is_asked_too) { return true }
  }

  false
}

const requests = "motion motions request application"

fn has_token(words: [Word], token: Token) -> Bool { words.any(word => word.token == token) }

// Returns what stands before the last verb, leaving out a closing "and reassigned to Judge Lee". A
// clause with no verb can still choose the lead, so there it's what stands before "lead".
fn lead_in(parts: [Part]) -> [Part] {
  last = parts.find_last_where(part => is_verb(part)) else return before_lead(parts)
  is_new_judge = parts[last] is :token(:passive(:reassign) | :active(:reassign))
    and parts[last..].any(part => part is :token(:judge(_)))
  earlier = parts[..last].find_last_where(part => is_verb(part))
  parts[..if is_new_judge { earlier else last } else { last }]
}

// "In lead case X" only recalls which the lead is, whatever comes before it.
fn before_lead(parts: [Part]) -> [Part] {
  lead = parts.find(:token(:lead)) else return parts[..0]
  if parts.get(lead - 1) == :token(:preposition(:within)) { parts[..0] } else { parts[..lead] }
}

// The lead-in doesn't cover what follows the verb, as in ", and Acme asks that X be the lead".
fn asks_for_lead(words: [Word]) -> Bool {
  words.any(word => word.token == :lead)
    and request_start(words) is some(start)
    and not named_leads(tokens_in(words[start..])).is_empty()
}

fn is_understood(part: Part) -> Bool {
  match part {
    :token(token) => token is not :mention | :denial | :doubt
    :case_name | :unknown("that") => true
    :condition | :unknown(_) => false
  }
}

// Whether a clause can't be the rest of the one before, as "and X severed" is after "Acme moved to
// have discovery stayed".
fn stands_alone(words: [Word], parts: [Part]) -> Bool {
  first = words.first()?.plain else ""
  has_own_verb =
    lead_in(parts).has(:token(:auxiliary)) or parts.starts_with([:token(:lead), :token(:auxiliary)])
  first == "granting" or not is_one_of(first, "and that") and has_own_verb
}

// Whether a clause that isn't an order may cover all that follow, as "Acme contends that …" does.
fn introduces_more(words: [Word], parts: [Part]) -> Bool {
  has_verb(parts)
    or parts.has(:unknown("that"))
    or words.any(word => is_one_of(word.plain, "following follows"))
}
