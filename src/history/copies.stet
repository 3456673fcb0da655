// Decides what a filing orders, from all its copies. The same text is mailed to a whole group, so
// which docket "this case" means depends on the other copies, and on who is joined. The clerk's
// corrections outweigh the copies, and a stamp outweighs both unless the filing `stands`.
pub module

import ./copy_rules { Copies, is_severance, is_this_lead, names_own_docket, target_of }
import ./dockets { DocketId, DocketList, is_later }
import ./notices { Event, Filing, Statement, this_case }
import ./order_rules { are_groups }
import ./stamps

pub data Ruling {
  events: List<Event> = [],
  // A sentence was left to the clerk because of where its copies were mailed.
  is_unclear: Bool = false,
  // The dockets that only the order of the words makes the lead of an earlier case, sorted.
  doubtful_leads: List<Text> = [],
  // The filing was entered in error, and would otherwise order something or be left to the clerk.
  has_withdrawn_order: Bool = false,
  // The clerk has said what it orders, so there's no doubt left about its wording.
  is_corrected: Bool = false,
}

// In `leads`, a docket that isn't a member is its own lead.
pub fn combine(filing: Filing, leads: [DocketId], dockets: DocketList) -> Ruling {
  proved require are_groups(leads, dockets)

  spec copies = Copies.of(filing, leads, dockets)
  claim every event: Event { result.events.has(event) == copies.orders(event) }

  // The clerk is told of an order that's withdrawn, in place of any doubt about it.
  claim result.has_withdrawn_order == (copies.is_withdrawn() and copies.may_order())
  claim if copies.is_withdrawn() { result.events.is_empty() }
  claim result.is_corrected == copies.is_corrected()
  claim if copies.is_withdrawn() or copies.is_corrected() {
    not result.is_unclear and result.doubtful_leads.is_empty()
  }

  // The clerk is told of an ambiguous sentence, and of a docket that's named in one that doesn't
  // count, unless another says the same of it.
  claim result.is_unclear
    or result.has_withdrawn_order
    or copies.is_corrected()
    or every statement in copies.statements() {
      not copies.is_ambiguous(statement) and every event in statement.events {
        event.has_member(this_case)
          or copies.statements().any(it => copies.is_obeyed(it) and it.events.has(event))
      }
    }

  is_withdrawn = stamps.is_withdrawn(filing)
  if filing.corrections.any(correction => correction.action != :stands) {
    ordered = Set.of(filing.corrections.filter_map(correction => correction.event()))
    if is_withdrawn {
      return Ruling { has_withdrawn_order: not ordered.is_empty(), is_corrected: true }
    }

    return Ruling { events: ordered.keys(), is_corrected: true }
  }

  if is_withdrawn {
    return Ruling { has_withdrawn_order: filing.copies.any(notice => notice.may_order()) }
  }

  statements = filing.copies.flat_map(notice => notice.statements)
  if statements.is_empty() { return Ruling {} }

  mailing = Mailing.of(filing, statements, leads, dockets)
  var events = Set<Event>(), counted = Set<Event>(), passed_over = Set<Event>(), is_unclear = false
  var stated = Set<Event>()  // the consolidations whose lead some sentence names
  for at, statement in statements {
    invariant every event: Event {
      events.has(event) == statements[..at].any(it => copies.is_obeyed(it) and it.means(event))
    }

    invariant every event in counted {
      statements.any(it => copies.is_obeyed(it) and it.events.has(event))
    }

    invariant is_unclear or every done in statements[..at] {
      not copies.is_ambiguous(done)
        and (copies.counts(done)
          or every event in done.events { event.has_member(this_case) or passed_over.has(event) })
    }

    if mailing.is_ambiguous(statement) {
      is_unclear = true
    } else if mailing.counts(statement) {
      resolved = statement.resolved()
      spec earlier = events
      for next, event in resolved {
        invariant every other: Event {
          events.has(other) == (earlier.has(other) or resolved[..next].has(other))
        }

        if event is :consolidation(_, lead) and not statement.assumes(lead) { stated.add(event) }
        events.add(event)
      }

      counted.extend(statement.events)
    } else {
      passed_over.extend(statement.events.filter(event => event.member() != this_case))
    }
  }

  Ruling {
    events: events.keys(),
    // A copy that doesn't count may order something that no other copy does.
    is_unclear: is_unclear or not counted.has_all(passed_over),
    doubtful_leads: later_leads(events.difference(stated)),
  }
}

fn later_leads(events: Set<Event>) -> List<Text> {
  var leads = Set<Text>()
  for event in events {
    if event is :consolidation(member, lead) and is_later(lead, member) { leads.add(lead) }
  }

  leads.keys().sorted()
}

type Mailing {
  // The members that "this case" could mean, where it's severed and where it gets another lead.
  severed: Set<Text> = Set(),
  reassigned: Set<Text> = Set(),
  // The members whose lead has a copy too.
  followers: Set<Text> = Set(),
  // The new leads that both a member and its lead would move to, each by its own copy.
  shared_targets: Set<Text> = Set(),
}

fn Mailing.of(
  filing: Filing,
  statements: [Statement],
  leads: [DocketId],
  dockets: DocketList,
) -> Mailing {
  proved require are_groups(leads, dockets)
  spec copies = Copies.of(filing, leads, dockets)
  proved require statements == copies.statements()
  claim every statement in statements { result.counts(statement) == copies.counts(statement) }
  claim every statement in statements {
    result.is_ambiguous(statement) == copies.is_ambiguous(statement)
  }

  recipients = Set.of(filing.copies.map(it => it.docket) + statements.map(it => it.mailed_under))
  var mailing = Mailing {}
  for at, statement in statements {
    invariant every docket: Text {
      mailing.followers.has(docket)
        == (copies.is_follower(docket) and statements[..at].any(it => it.mailed_under == docket))
    }

    invariant every docket: Text {
      mailing.severed.has(docket)
        == statements[..at].any(it => it.mailed_under == docket and copies.severs_member(it))
    }

    invariant every docket: Text {
      mailing.reassigned.has(docket)
        == statements[..at].any(it => it.mailed_under == docket and copies.reassigns_member(it))
    }

    docket = statement.mailed_under
    id = dockets.id(filing.key.court, docket) else continue
    if leads[id] == id { continue }
    if recipients.has(dockets.all[leads[id]].number) { mailing.followers.add(docket) }
    if severs_this_case(statement) { mailing.severed.add(docket) }
    if new_lead(statement) is some(lead) and lead != docket { mailing.reassigned.add(docket) }
  }

  prove every statement in statements {
    mailing.severed.has(statement.mailed_under) or not copies.severs_member(statement)
  }

  prove every statement in statements {
    mailing.reassigned.has(statement.mailed_under) or not copies.reassigns_member(statement)
  }

  prove (mailing.severed.size > 1) == copies.severs_two() by { has_two(mailing.severed) }
  prove (mailing.reassigned.size > 1) == copies.reassigns_two() by { has_two(mailing.reassigned) }

  // The sets so far settle which copies count, and the next loop asks that.
  prove every statement in statements { mailing.counts(statement) == copies.counts(statement) }

  var member_moves = Set<(DocketId, Text)>(), group_moves = Set<(DocketId, Text)>()
  for at, statement in statements {
    invariant every move: (DocketId, Text) {
      member_moves.has(move) == statements[..at].any(it => copies.sends_member(it, move.0, move.1))
    }

    invariant every move: (DocketId, Text) {
      group_moves.has(move) == statements[..at].any(it => copies.sends_group(it, move.0, move.1))
    }

    target = new_lead(statement) else continue
    id = dockets.id(filing.key.court, statement.mailed_under) else continue
    if target == statement.mailed_under or not mailing.counts(statement) { continue }
    if leads[id] != id {
      member_moves.add((leads[id], target))
    } else if statement.events.has(:new_lead(this_case, none, target)) {
      group_moves.add((id, target))  // With "from", it can only be about a member.
    }
  }

  shared = member_moves.intersection(group_moves)
  for (_, target) in shared { mailing.shared_targets.add(target) }
  prove every target in mailing.shared_targets {
    any move in shared { move.1 == target }
  }

  prove every move in shared { copies.is_shared(move.1) }
  prove every target: Text {
    every group: DocketId {
      if statements.any(it => copies.sends_member(it, group, target))
          and statements.any(it => copies.sends_group(it, group, target)) {
        shared.has((group, target))
      }
    }
  }

  prove every target: Text {
    mailing.shared_targets.has(target) == copies.is_shared(target)
  }

  mailing
}

proof fn has_two(dockets: Set<Text>) {
  claim (dockets.size > 1) == any a in dockets {
    any b in dockets { a != b }
  }

  if dockets.keys() is [a, b, ..] { prove dockets.has(a) and dockets.has(b) and a != b }
}

fn Mailing.is_ambiguous(self, statement: Statement) -> Bool {
  severs_this_case(statement) and @severed.size > 1
    or new_lead(statement) is some(target) and (@reassigned.size > 1 or @shared_targets.has(target))
}

fn Mailing.counts(self, statement: Statement) -> Bool {
  claim result
    == (not (is_this_lead(statement)
        and (names_own_docket(statement) or @followers.has(statement.mailed_under)))
      and (not is_severance(statement)
        or @severed.is_empty()
        or @severed.has(statement.mailed_under)))

  docket = statement.mailed_under
  if statement.events.any(event => event.leads().has(this_case)) {
    is_named = statement.events.any(event => event.member() == docket or event.leads().has(docket))
    if is_named or @followers.has(docket) { return false }
  }

  // If no member has a copy of a severance, all count, so that the contradiction is found.
  not severs_this_case(statement) or @severed.is_empty() or @severed.has(docket)
}

fn severs_this_case(statement: Statement) -> Bool {
  claim result == is_severance(statement)

  statement.events.any(event => event is :severance(member, _) and member == this_case)
}

// Returns the lead that "this case" is reassigned to.
fn new_lead(statement: Statement) -> Text? {
  claim result == target_of(statement)

  for event in statement.events {
    if event is :new_lead(member, _, lead) and member == this_case { return lead }
  }

  none
}
