// Recognises consolidation, severance and reassignment in a notice's docket text. Its steps are in
// the folder wording/.
import history/notices { Statement, this_case }
import ./wording/authors { author }
import ./wording/clauses { Clause }
import ./wording/docket_numbers { Context }
import ./wording/leads { Leads, has_other_lead }
import ./wording/sentences { split_sentences }
import ./wording/statements { Unclear, read_sentence }
import ./wording/titles { is_title }
import ./wording/tokens { Token }
import ./wording/vocabulary { has_verb_stem }

pub data Wording {
  statements: List<Statement> = [],
  // The text may order something that isn't among the statements, so the clerk should read it.
  is_unclear: Bool = false,
}

pub fn read_events(text: Str, context: Context) -> Wording {
  lower = text.lower_ascii()
  if not has_verb_stem(lower) { return Wording {} }

  all = split_sentences(text).flat_map(sentence => clauses.split(sentence, context))
  is_relevant = all.any(clause => clause.has_verb() or clause.is_undecided)
  match author(all[0]) {
    :party => Wording {
      is_unclear: is_relevant and ["granted", "so ordered"].any(it => lower.contains(it)),
    }
    :unknown => Wording { is_unclear: is_relevant }
    :court => read_order(all, is_relevant, context)
  }
}

fn read_order(all: [Clause], is_relevant: Bool, context: Context) -> Wording {
  leads = Leads.of(all)
  var statements = List<Statement>(), unread = List<Int>()
  for at, clause in all {
    if not clause.has_verb() {
      if clause.is_undecided { unread.push(at) }
      continue
    }

    statement = read_clause(clause, leads, context.mailed_under) catch _ {
      unread.push(at)
      continue
    }

    statements.push(statement)
  }

  events = statements.flat_map(it => it.events)
  is_unclear = unread.any(at => at > 0 or not is_title(all[at], events, context))
    or is_relevant and statements.is_empty()
    or has_other_lead(all, events)
  Wording { statements, is_unclear }
}

fn read_clause(clause: Clause, leads: Leads, mailed_under: Str) -> Statement fails Unclear {
  if clause.is_request or clause.has_doubtful_judge { fail Unclear {} }

  var statement = read_sentence(clause.tokens, leads, mailed_under) catch _ {
    read_as_own_copy(clause.tokens, leads, mailed_under)
  }

  is_list_unclear = clause.has_unread_item or clause.has_stray_docket
  if statement.events.any(event => event is not :new_judge(_, _)) {
    if is_list_unclear or not clause.is_plain { fail Unclear {} }
    return statement
  }

  // A new judge doesn't change who is joined, so its wording needn't be plain. But it has to be
  // shown with all the dockets that it's for, and no others.
  if clause.subjects == :only_this_case {
    statement.events.retain(event => event is :new_judge(none, _))
  }

  has_number = statement.events.any(event => event is :new_judge(some(_), _))
  if clause.has_unread_number or has_number and (is_list_unclear or clause.subjects == :unclear) {
    fail Unclear {}
  }

  statement
}

// "X is consolidated with this case. The lead is L" only makes sense on L's copy.
fn read_as_own_copy(sentence: [Token], leads: Leads, mailed_under: Str) -> Statement
    fails Unclear {
  own = Token.docket(mailed_under)
  numbered = sentence.map(token => if token == :docket(this_case) { own } else { token })
  var statement = read_sentence(numbered, leads, mailed_under)

  // A new judge is only shown with a number that the sentence gives.
  for edit event in statement.events {
    if event is :new_judge(some(docket), judge) and not sentence.has(:docket(docket)) {
      event = :new_judge(none, judge)
    }
  }

  statement
}
