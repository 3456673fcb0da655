// Decides what a filing orders, from all its copies. The same text is mailed to a whole group, so
// which docket "this case" means depends on the other copies, and on who is joined.
pub module

import ./dockets { DocketId, DocketList, is_later }
import ./notices { Event, Filing, Statement, this_case }
import ./order_rules { are_groups }

pub data Ruling {
  events: List<Event> = [],
  // A sentence was left to the clerk because of where its copies were mailed.
  is_unclear: Bool = false,
  // The dockets that only the order of the words makes the lead of an earlier case, sorted.
  doubtful_leads: List<Text> = [],
}

// In `leads`, a docket that isn't a member is its own lead.
pub fn combine(filing: Filing, leads: [DocketId], dockets: DocketList) -> Ruling {
  proved require are_groups(leads, dockets)
  claim if filing.copies.all(notice => notice.statements.is_empty()) { result.events.is_empty() }

  statements = filing.copies.flat_map(notice => notice.statements)
  if statements.is_empty() { return Ruling {} }

  mailing = Mailing.of(filing, statements, leads, dockets)
  var events = Set<Event>(), counted = Set<Event>(), passed_over = Set<Event>(), is_unclear = false
  var stated = Set<Event>()  // the consolidations whose lead some sentence names
  for statement in statements {
    if mailing.is_ambiguous(statement) {
      is_unclear = true
    } else if mailing.counts(statement) {
      for event in statement.resolved() {
        if event is :consolidation(_, lead) and not statement.assumes(lead) { stated.add(event) }
        events.add(event)
      }

      counted.extend(statement.events)
    } else {
      passed_over.extend(statement.events.filter(event => event.member() != this_case))
    }
  }

  Ruling {
    events: events.keys(),
    // A copy that doesn't count may order something that no other copy does.
    is_unclear: is_unclear or not counted.has_all(passed_over),
    doubtful_leads: later_leads(events.difference(stated)),
  }
}

fn later_leads(events: Set<Event>) -> List<Text> {
  var leads = Set<Text>()
  for event in events {
    if event is :consolidation(member, lead) and is_later(lead, member) { leads.add(lead) }
  }

  leads.keys().sorted()
}

type Mailing {
  // The members that "this case" could mean, where it's severed and where it gets another lead.
  severed: Set<Text> = Set(),
  reassigned: Set<Text> = Set(),
  // The members whose lead has a copy too.
  followers: Set<Text> = Set(),
  // The new leads that both a member and its lead would move to, each by its own copy.
  shared_targets: Set<Text> = Set(),
}

fn Mailing.of(
  filing: Filing,
  statements: [Statement],
  leads: [DocketId],
  dockets: DocketList,
) -> Mailing {
  proved require are_groups(leads, dockets)

  recipients = Set.of(filing.copies.map(it => it.docket) + statements.map(it => it.mailed_under))
  var mailing = Mailing {}
  for statement in statements {
    docket = statement.mailed_under
    id = dockets.id(filing.key.court, docket) else continue
    if leads[id] == id { continue }
    if recipients.has(dockets.all[leads[id]].number) { mailing.followers.add(docket) }
    if severs_this_case(statement) { mailing.severed.add(docket) }
    if new_lead(statement) is some(lead) and lead != docket { mailing.reassigned.add(docket) }
  }

  var member_moves = Set<(DocketId, Text)>(), group_moves = Set<(DocketId, Text)>()
  for statement in statements {
    target = new_lead(statement) else continue
    id = dockets.id(filing.key.court, statement.mailed_under) else continue
    if target == statement.mailed_under or not mailing.counts(statement) { continue }
    if leads[id] != id {
      member_moves.add((leads[id], target))
    } else if statement.events.has(:new_lead(this_case, none, target)) {
      group_moves.add((id, target))  // With "from", it can only be about a member.
    }
  }

  for (_, target) in member_moves.intersection(group_moves) { mailing.shared_targets.add(target) }
  mailing
}

fn Mailing.is_ambiguous(self, statement: Statement) -> Bool {
  severs_this_case(statement) and @severed.size > 1
    or new_lead(statement) is some(target) and (@reassigned.size > 1 or @shared_targets.has(target))
}

fn Mailing.counts(self, statement: Statement) -> Bool {
  docket = statement.mailed_under
  if statement.events.any(event => event.leads().has(this_case)) {
    is_named = statement.events.any(event => event.member() == docket or event.leads().has(docket))
    if is_named or @followers.has(docket) { return false }
  }

  // If no member has a copy of a severance, all count, so that the contradiction is found.
  not severs_this_case(statement) or @severed.is_empty() or @severed.has(docket)
}

fn severs_this_case(statement: Statement) -> Bool {
  statement.events.any(event => event is :severance(member, _) and member == this_case)
}

// Returns the lead that "this case" is reassigned to.
fn new_lead(statement: Statement) -> Text? {
  for event in statement.events {
    if event is :new_lead(member, _, lead) and member == this_case { return lead }
  }

  none
}
