// What an order does to the groups, and when it contradicts them.
pub module

import ./dockets { DocketId, DocketList }
import ./notices { Event }

// Why an order can't be true of the groups as they stand.
pub type Conflict =
  | unlisted(number: Text)
  | not_joined(member: DocketId)
  | other_lead(member: DocketId, named: DocketId, actual: DocketId)
  | already_joined(member: DocketId, lead: DocketId)
  | two_leads(member: DocketId)
  | lead_is_member(lead: DocketId, of: DocketId)

// Returns each docket's lead after an order. Here and in `before`, a docket that isn't a member is
// its own lead. The events take effect together, so their order doesn't matter.
pub fn leads_after(
  before: [DocketId],
  events: [Event],
  dockets: DocketList,
  court: Str,
) -> List<DocketId> fails Conflict {
  var draft = Draft { leads: copy before, targets: Map(), consolidated: [] }
  for event in events {
    match event {
      :severance(number, from) => {
        member = listed(dockets, court, number)
        if before[member] == member { fail Conflict.not_joined(member) }
        if from is some(named) { check_lead(before, member, listed(dockets, court, named)) }
        draft.leads[member] = member
      }
      :consolidation(number, lead) => {
        member = listed(dockets, court, number)
        draft.send(member, listed(dockets, court, lead))
        draft.consolidated.push(member)
      }
      :new_lead(number, from, lead) => {
        member = listed(dockets, court, number)
        if from is some(named) { check_lead(before, member, listed(dockets, court, named)) }
        draft.send(member, listed(dockets, court, lead))
      }
      :new_judge(_) => {}
    }
  }

  draft.finish()
}

fn listed(dockets: DocketList, court: Str, number: Str) -> DocketId {
  dockets.id(court, number) else fail Conflict.unlisted(number)
}

fn check_lead(leads: [DocketId], member: DocketId, named: DocketId) {
  actual = leads[member]
  if actual == member { fail Conflict.not_joined(member) }
  if actual != named { fail Conflict.other_lead(member, named, actual) }
}

// An order whose severances are in `leads`, and whose joins are still to be made.
type Draft { leads: List<DocketId>, targets: Map<DocketId, DocketId>, consolidated: List<DocketId> }

fn Draft.send(edit self, member: DocketId, lead: DocketId) {
  if @targets.get_or_insert(member, lead) != lead { fail Conflict.two_leads(member) }
}

// Where a docket ends up. A lead that joins another group takes its members with it.
fn Draft.destination(self, docket: DocketId) -> DocketId {
  lead = @leads[docket]
  @targets.get(docket) else @targets.get(lead) else lead
}

fn Draft.finish(self) -> List<DocketId> {
  // Unlike a reassignment, a consolidation can't take a member from its lead, or make it a lead.
  for member in @consolidated {
    (lead, target) = (@leads[member], @destination(member))
    if lead != member and @destination(lead) != target {
      fail Conflict.already_joined(member, lead)
    }

    if @leads[target] != target { fail Conflict.lead_is_member(target, @leads[target]) }
  }

  for _, lead in @targets {
    if @destination(lead) != lead { fail Conflict.lead_is_member(lead, @destination(lead)) }
  }

  List.filled_by(@leads.size, docket => @destination(docket))
}
