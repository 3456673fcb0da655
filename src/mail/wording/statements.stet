// Works out from a clause's tokens which dockets it acts on, and what it does to them.
import history/notices { Event, Statement, this_case }
import ./doubts { Doubt }
import ./leads { Leads }
import ./tokens { Preposition, Token }
import ./vocabulary { Verb }

// One verb, and the dockets around it by the part that they play.
data Predicate {
  verb: Verb? = none,
  is_active: Bool = false,
  subjects: Set<Text> = Set(),
  // The subjects that are the verb's own: those before a passive verb, or after an active one.
  own_subjects: Set<Text> = Set(),
  into: Set<Text> = Set(),
  alongside: Set<Text> = Set(),
  from: Set<Text> = Set(),
  judge: Text? = none,
  // The preposition that the next docket falls under.
  preposition: Preposition? = none,
}

pub fn read_statement(clause: [Token], leads: Leads, mailed_under: Str) -> Statement fails Doubt {
  read_tokens(clause, leads, mailed_under) catch _ { read_as_own_copy(clause, leads, mailed_under) }
}

// "X is consolidated with this case. The lead is L" only makes sense on L's copy.
fn read_as_own_copy(clause: [Token], leads: Leads, mailed_under: Str) -> Statement fails Doubt {
  own = Token.docket(mailed_under)
  numbered = clause.map(token => if token == :docket(this_case) { own } else { token })
  var statement = read_tokens(numbered, leads, mailed_under)

  // A new judge is only shown with a number that the clause gives.
  for edit event in statement.events {
    if event is :new_judge(some(docket), judge) and not clause.has(:docket(docket)) {
      event = :new_judge(none, judge)
    }
  }

  statement
}

fn read_tokens(clause: [Token], leads: Leads, mailed_under: Str) -> Statement fails Doubt {
  if clause.any(token => token is :caveat | :denial) { fail Doubt.negated }

  tokens = clause.filter(token => token is not :pause)
  var statement = Statement { mailed_under, events: [] }, predicate = Predicate {}
  for at, token in tokens {
    match token {
      :docket(number) => {
        if begins_another_statement(tokens[at + 1..]) { fail Doubt.loose_docket }
        predicate.add_docket(number, tokens.get(at - 1), leads)
      }
      :passive(verb) | :active(verb) => {
        is_active = token is :active(_)
        if predicate.verb is not none and not predicate.is_heading_for(verb) {
          // The subjects carry over, as in "X is severed from Y and consolidated into Z".
          if tokens[..at].last_where(it => it is not :auxiliary) != :conjunction {
            fail Doubt.run_together
          }

          predicate.add_to(edit statement, leads)
          has_own = is_active and tokens.get(at + 1) is some(:docket(_))
          predicate = Predicate { subjects: if has_own { Set() } else { predicate.subjects } }
        } else if is_active and not predicate.subjects.is_empty() {
          fail Doubt.loose_docket
        }

        predicate.verb = verb
        predicate.is_active = is_active
        predicate.own_subjects = if is_active { Set() } else { predicate.subjects }
        predicate.preposition = none
      }
      :preposition(preposition) => if predicate.verb is not none and preposition != :within {
        predicate.preposition = preposition
      }
      :judge(name) => if predicate.verb == :reassign and predicate.judge is none {
        predicate.judge = name
      }
      :mention | :lead | :auxiliary | :conjunction | :pause | :granted | :denial | :caveat
        | :other => {}
    }
  }

  predicate.add_to(edit statement, leads)
  statement
}

// Whether the docket before `rest` has a verb of its own, as in "and X is dismissed".
fn begins_another_statement(rest: [Token]) -> Bool {
  rest.first() == :auxiliary
    and rest.first_where(token => token is not :auxiliary)
      is not some(:passive(_) | :lead | :granted)
}

// Whether the predicate so far only announces the action, as in "ORDER SEVERING CASE: X is
// severed".
fn Predicate.is_heading_for(self, verb: Verb) -> Bool {
  @verb == verb and @into.is_empty() and @alongside.is_empty() and @from.is_empty()
}

fn Predicate.add_docket(edit self, number: Str, previous: Token?, leads: Leads) {
  if previous is some(:preposition(preposition)) and (preposition == :within or @verb is none) {
    // "The claims in X" aren't X itself. But "all filings are made in Y" may follow an order.
    if @into.has(number) or @alongside.has(number) { return }
    fail Doubt.loose_docket
  }

  match @preposition {
    some(:into) => @into.add(number)
    some(:alongside) => @alongside.add(number)
    some(:from) => @from.add(number)
    some(:within) | none => {
      if @verb is not none and not @is_active and not leads.chosen.has(number) {
        fail Doubt.loose_docket
      }

      @subjects.add(number)
      if @is_active { @own_subjects.add(number) }
    }
  }
}

fn at_most_one(numbers: Set<Text>) -> Text? {
  if numbers.size > 1 { fail Doubt.two_leads }
  copy numbers.keys().first()
}

fn Predicate.add_to(self, edit statement: Statement, leads: Leads) {
  statement.events.append(@events(leads))
  if @verb == :consolidate and @into.is_empty() and leads.chosen.is_empty() {
    statement.assumed_leads.append(@alongside.difference(leads.former).keys())
  }
}

// A list may have the lead in it, and a docket is never joined to itself, or taken from itself.
fn Predicate.events(self, leads: Leads) -> List<Event> {
  from = at_most_one(@from)
  members = @subjects.filter(number => number != from)
  has_target = not @into.is_empty() or not @alongside.is_empty()
  if @judge is some(name) {
    if has_target { fail Doubt.wrong_preposition }
    if @subjects.is_empty() and from is not none { fail Doubt.no_docket }
    if @subjects.is_empty() { return [:new_judge(none, name)] }
    reassigned = if @own_subjects.is_empty() { @subjects } else { @own_subjects }
    return reassigned.map(it => Event.new_judge(if it == this_case { none } else { it }, name))
  }

  if @subjects.is_empty() { fail Doubt.no_docket }
  match @verb else fail Doubt.no_docket {
    :sever | :deconsolidate => {
      if has_target { fail Doubt.wrong_preposition }
      members.map(member => Event.severance(member, from))
    }
    :reassign => {
      lead = at_most_one(@into) else fail Doubt.no_lead
      members.filter(member => member != lead).map(member => Event.new_lead(member, from, lead))
    }
    :consolidate => {
      if from is not none { fail Doubt.wrong_preposition }
      lead = at_most_one(@into)
        else at_most_one(leads.chosen)
        else at_most_one(@alongside)
        else fail Doubt.no_lead
      named = @subjects.union(@alongside)

      // A lead from another sentence may be another group's.
      if @into.is_empty() and has_target and not named.has(lead) { fail Doubt.two_leads }
      named.filter(member => member != lead).map(member => Event.consolidation(member, lead))
    }
  }
}
