// Recognises consolidation, severance and reassignment in a notice's docket text. Its steps are in
// the folder wording/.
import history/notices { Event, Statement, this_case }
import text/words { is_one_of }
import ./wording/clauses { Clause }
import ./wording/docket_numbers { Context }
import ./wording/outlines { heading_words }
import ./wording/sentences { split_sentences }
import ./wording/statements { Unclear, named_leads, read_sentence }
import ./wording/titles { is_title }
import ./wording/tokens { Token }
import ./wording/vocabulary { has_verb_stem, plain_word }

pub data Wording {
  statements: List<Statement> = [],
  // The text may order something that isn't among the statements, so the clerk should read it.
  is_unclear: Bool = false,
}

pub fn read_events(text: Str, context: Context) -> Wording {
  lower = text.lower_ascii()
  if not has_verb_stem(lower) { return Wording {} }

  all = split_sentences(text).flat_map(sentence => clauses.split(sentence, context))
  is_relevant = all.any(clause => has_verb(clause.tokens) or clause.is_undecided)
  match author(all[0].written, all[0].tokens) {
    :party => Wording {
      is_unclear: is_relevant and ["granted", "so ordered"].any(it => lower.contains(it)),
    }
    :unknown => Wording { is_unclear: is_relevant }
    :court => read_order(all, is_relevant, context)
  }
}

fn has_verb(sentence: [Token]) -> Bool { sentence.any(token => token.is_verb()) }

fn read_order(all: [Clause], is_relevant: Bool, context: Context) -> Wording {
  // A lead that a docket is taken from isn't the lead of a consolidation in the same order.
  plain = all.filter(clause => clause.is_plain)
  leads = Set.of(plain.flat_map(clause => named_leads(clause.tokens)))
    .difference(Set.of(plain.flat_map(clause => former_leads(clause.tokens))))

  // But if it's called the lead elsewhere, as in "with lead case X", choosing it is no guess.
  named = Set.of(plain.flat_map(clause => {
    former = Set.of(former_leads(clause.tokens))
    named_leads(clause.tokens).filter(lead => not former.has(lead))
  }))

  var statements = List<Statement>(), unread = List<Int>()
  for at, clause in all {
    if not has_verb(clause.tokens) {
      if clause.is_undecided { unread.push(at) }
      continue
    }

    var statement = read_clause(clause, leads, context.mailed_under) catch _ {
      unread.push(at)
      continue
    }

    statement.assumed_leads.retain(lead => not named.has(lead))
    statements.push(statement)
  }

  events = statements.flat_map(it => it.events)
  is_unclear = unread.any(at => at > 0 or not is_title(all[at], events, context))
    or is_relevant and statements.is_empty()
    or has_other_lead(all, events)
  Wording { statements, is_unclear }
}

fn read_clause(clause: Clause, leads: Set<Text>, mailed_under: Str) -> Statement fails Unclear {
  if clause.is_request or clause.has_doubtful_judge { fail Unclear {} }

  var statement = read_sentence(clause.tokens, leads, mailed_under) catch _ {
    read_as_own_copy(clause.tokens, leads, mailed_under)
  }

  is_list_unclear = clause.has_unread_item or clause.has_stray_docket
  if statement.events.any(event => event is not :new_judge(_, _)) {
    if is_list_unclear or not clause.is_plain { fail Unclear {} }
    return statement
  }

  // A new judge doesn't change who is joined, so its wording needn't be plain. But it has to be
  // shown with all the dockets that it's for, and no others.
  if clause.subjects == :only_this_case {
    statement.events.retain(event => event is :new_judge(none, _))
  }

  has_number = statement.events.any(event => event is :new_judge(some(_), _))
  if clause.has_unread_number or has_number and (is_list_unclear or clause.subjects == :unclear) {
    fail Unclear {}
  }

  statement
}

// "X is consolidated with this case. The lead is L" only makes sense on L's copy.
fn read_as_own_copy(sentence: [Token], leads: Set<Text>, mailed_under: Str) -> Statement
    fails Unclear {
  own = Token.docket(mailed_under)
  numbered = sentence.map(token => if token == :docket(this_case) { own } else { token })
  var statement = read_sentence(numbered, leads, mailed_under)

  // A new judge is only shown with a number that the sentence gives.
  for edit event in statement.events {
    if event is :new_judge(some(docket), judge) and not sentence.has(:docket(docket)) {
      event = :new_judge(none, judge)
    }
  }

  statement
}

// Whether wording that isn't plain names a lead, and the order was taken to have other ones.
fn has_other_lead(all: [Clause], events: [Event]) -> Bool {
  chosen =
    Set.of(events.filter_map(event => if event is :consolidation(_, lead) { lead } else { none }))
  not chosen.is_empty()
    and all.any(
      clause => not clause.is_plain and named_leads(clause.tokens).any(lead => not chosen.has(lead))
    )
}

fn former_leads(sentence: [Token]) -> List<Text> {
  words = sentence.filter(token => token is not :lead | :pause)
  var leads = List<Text>()
  for at in 1..words.size {
    if words[at - 1] == :preposition(:from) and words[at] is :docket(number) { leads.push(number) }
  }

  leads
}

type Author = court | party | unknown

// Docket text begins with the kind of document, in this many words at most.
const max_kind_words = 4

// Only the court's own entries change the groups, whatever a party's paper says.
fn author(first_sentence: [Text], first_tokens: [Token]) -> Author {
  words = first_sentence.map(word => plain_word(word))
  heading = words.first_items(max_kind_words)
  for at, word in heading {
    rest = words[at + 1..]
    if is_one_of(word, "order ordered minute") {
      is_draft = is_one_of(rest.first_where(it => it != ",") else "", "proposed draft")
        or words[..at].any(it => is_one_of(it, "draft unsigned lodged lodging"))
      return if is_draft { :unknown } else { :court }
    }

    if is_one_of(word, "memorandum stipulation") and is_signed(rest) { return :court }
    if is_one_of(word, party_papers) {
      return if word != "proposed" and may_be_ruling(rest) { :unknown } else { :party }
    }
  }

  if not has_verb(first_tokens) and is_submitted(words) { return :unknown }

  // A clerk's entry may have no heading, or one such as "NOTICE OF CASE REASSIGNMENT".
  opening = if words.starts_with(["notice", "of"]) { first_tokens[2..] } else { first_tokens[..] }
  match opening.first_where(token => token != :lead) {
    some(:docket(_) | :passive(_) | :mention) => :court
    else => :unknown
  }
}

// Whether a heading goes on as "MEMORANDUM DECISION AND ORDER" does.
fn is_signed(rest: [Text]) -> Bool {
  kind = rest.first_where(word => word != "of" and not is_one_of(word, heading_words)) else ""
  is_one_of(kind, "order opinion")
}

// Whether it goes on as "LETTER ORDER" or "Motion Hearing" does.
fn may_be_ruling(rest: [Text]) -> Bool {
  next = rest.first_where(word => not is_one_of(word, "and & - /")) else ""
  is_one_of(next, "order opinion decision endorsement ruling hearing")
}

// Whether it says "filed by", or the like.
fn is_submitted(words: [Text]) -> Bool {
  by = words.find("by") else return false
  is_one_of(words.get(by - 1) else "", "filed requested submitted")
}

const party_papers = """
  affidavit answer appeal application brief complaint declaration letter memorandum motion objection
  opposition petition proposed recommendation reply report request response stipulation
  """
