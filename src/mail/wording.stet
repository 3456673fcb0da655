// Recognises consolidation, severance and reassignment in a notice's docket text. It gives up
// rather than guess, and wording/doubts.stet lists every reason why it may.
//
// The files in wording/ work in this order:
// 1. sentences.stet splits the text into sentences, and those into words.
// 2. clauses.stet splits each sentence at its semicolons, unless lists.stet finds a list there.
//    tokens.stet gives each word a token, with docket_numbers.stet and judges.stet, and then
//    outlines.stet reduces the clause to the parts that matter.
// 3. hedges.stet decides which clauses are plain.
// 4. authors.stet decides whether the entry is the court's. If it isn't, that's the last step.
// 5. leads.stet finds the leads that the plain clauses name.
// 6. statements.stet turns each clause into events. `read_clause`, below, keeps them only if
//    lists.stet, objects.stet, subjects.stet and targets.stet find nothing that they leave out.
// 7. titles.stet decides whether a first clause that wasn't understood can be passed over.
import history/notices { Statement }
import ./wording/authors { author }
import ./wording/clauses { Clause, split_clauses }
import ./wording/docket_numbers { Context }
import ./wording/doubts { Doubt }
import ./wording/hedges { add_hedges }
import ./wording/leads { Leads, has_other_lead, named_leads }
import ./wording/lists { has_unread_item, has_unread_number }
import ./wording/objects { has_stray_docket }
import ./wording/sentences { split_sentences }
import ./wording/statements { read_statement }
import ./wording/subjects { find_subjects }
import ./wording/targets { has_doubtful_judge }
import ./wording/titles { is_title }
import ./wording/vocabulary { has_verb_stem }

pub data Wording { statements: List<Statement> = [], doubts: List<Doubt> = [] }

// Whether the text may order something that isn't among the statements, so the clerk should read
// it.
pub fn Wording.is_unclear(self) -> Bool { not @doubts.is_empty() }

pub fn read_events(text: Str, context: Context) -> Wording {
  lower = text.lower_ascii()
  if not has_verb_stem(lower) { return Wording {} }

  var all = List<Clause>()
  for sentence in split_sentences(text) {
    var next = split_clauses(sentence, context)
    add_hedges(edit next)
    all.append(next)
  }

  if not all.any(clause => clause.may_order()) { return Wording {} }
  match author(all[0]) {
    :court => read_order(all, context.mailed_under)
    :unknown => Wording { doubts: [:unknown_author] }
    :party if is_granted(lower) => Wording { doubts: [:granted_paper] }
    :party => Wording {}
  }
}

fn is_granted(lower: Str) -> Bool { lower.contains("granted") or lower.contains("so ordered") }

fn read_order(all: [Clause], mailed_under: Str) -> Wording {
  leads = Leads.of(all)
  var statements = List<Statement>(), doubts = List<Doubt>(), is_first_unread = false
  for at, clause in all {
    if not clause.may_order() { continue }
    statements.push(read_clause(clause, leads, mailed_under)) catch doubt {
      doubts.push(doubt)
      if at == 0 { is_first_unread = true }
    }
  }

  if statements.is_empty() { return Wording { doubts } }

  events = statements.flat_map(statement => statement.events)
  if is_first_unread and is_title(all[0], events) { _ = doubts.remove(0) }
  if has_other_lead(all, events) { doubts.push(:other_lead) }
  Wording { statements, doubts }
}

fn read_clause(clause: Clause, leads: Leads, mailed_under: Str) -> Statement fails Doubt {
  if not clause.has_verb() { fail Doubt.only_mentioned }
  if clause.is_request() { fail Doubt.requested }
  if clause.has_judge() and has_doubtful_judge(clause.words) { fail Doubt.doubtful_judge }

  var statement = read_statement(clause.tokens, leads, mailed_under)
  if statement.events.any(event => event is not :new_judge(_, _)) {
    if clause.hedge is some(hedge) { fail Doubt.hedged(hedge) }
    check_list(clause)
  } else if clause.has_judge() {
    keep_judges_dockets(edit statement, clause)
  }

  statement
}

// A list moves whole or not at all, and no other docket moves with it.
fn check_list(clause: Clause) fails Doubt {
  if has_unread_item(clause.words, clause.parts) { fail Doubt.unread_item }
  if has_stray_docket(clause.parts, named_leads(clause.tokens)) { fail Doubt.stray_docket }
}

// A new judge doesn't change who is joined, so its wording needn't be plain. But it has to be shown
// with all the dockets that it's for, and no others.
fn keep_judges_dockets(edit statement: Statement, clause: Clause) fails Doubt {
  if has_unread_number(clause.words) { fail Doubt.unread_number }
  if statement.events.all(event => event is :new_judge(none, _)) { return }

  match find_subjects(clause.words, clause.parts) {
    :one_list => check_list(clause)
    :only_this_case => statement.events.retain(event => event is :new_judge(none, _))
    :unclear => fail Doubt.unclear_subjects
  }
}
