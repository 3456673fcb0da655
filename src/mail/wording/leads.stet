// Finds the dockets that an order calls the lead, in any of its clauses.
import history/notices { Event }
import ./clauses { Clause }
import ./tokens { Token }

// The dockets that plain clauses call the lead. Each is in just one of the sets.
pub data Leads {
  // These may lead a consolidation that doesn't say "into".
  chosen: Set<Text> = Set(),
  // Another clause takes a docket from these, so being called the lead doesn't make them lead. But
  // if one leads anyway, as in "with lead case X", that's no guess.
  former: Set<Text> = Set(),
}

pub fn Leads.of(clauses: [Clause]) -> Leads {
  var called = Set<Text>(), left = Set<Text>()
  for clause in clauses {
    if not clause.is_plain() { continue }

    // "Severed from lead case X" only says which lead is left.
    sources = Set.of(dockets_after_from(clause.tokens))
    called.extend(named_leads(clause.tokens).filter(lead => not sources.has(lead)))
    left.add_all(sources)
  }

  Leads { chosen: called.difference(left), former: called.intersection(left) }
}

// Returns the dockets that a sentence calls the lead, as in "lead case X" or "X is the lead".
pub fn named_leads(tokens: [Token]) -> List<Text> {
  var leads = List<Text>()
  words = tokens.filter(token => token is not :pause | :auxiliary)
  var position = 0  // in `words`
  for at, token in tokens {
    if token is :pause | :auxiliary { continue }
    if token is :lead {
      // "With X, the lead case is Y" isn't about X.
      if tokens.get(at + 1) != :pause and words.get(position + 1) is some(:docket(number)) {
        leads.push(number)
      } else if words.get(position - 1) is some(:docket(number)) {
        leads.push(number)
      } else if words.get(position + 1) is some(:docket(number)) {
        leads.push(number)
      }
    }

    position += 1
  }

  leads
}

fn dockets_after_from(sentence: [Token]) -> List<Text> {
  words = sentence.filter(token => token is not :lead | :pause)
  var leads = List<Text>()
  for at in 1..words.size {
    if words[at - 1] == :preposition(:from) and words[at] is :docket(number) { leads.push(number) }
  }

  leads
}

// Whether wording that isn't plain names a lead, and the order was taken to have other ones.
pub fn has_other_lead(all: [Clause], events: [Event]) -> Bool {
  chosen =
    Set.of(events.filter_map(event => if event is :consolidation(_, lead) { lead } else { none }))
  not chosen.is_empty()
    and all.any(
      clause => not clause.is_plain()
        and named_leads(clause.tokens).any(lead => not chosen.has(lead))
    )
}
