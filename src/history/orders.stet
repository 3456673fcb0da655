// What an order does to the groups, and when it contradicts them.
pub module

import ./dockets { DocketId, DocketList }
import ./notices { Event }
import ./order_rules { Order, are_groups }

// Why an order can't be true of the groups as they stand.
pub type Conflict =
  | unlisted(number: Text)
  | not_joined(member: DocketId)
  | other_lead(member: DocketId, named: DocketId, actual: DocketId)
  | already_joined(member: DocketId, lead: DocketId)
  | two_leads(member: DocketId)
  | lead_is_member(lead: DocketId, of: DocketId)

// Returns each docket's lead after an order. Here and in `before`, a docket that isn't a member is
// its own lead. The events take effect together, so their order doesn't matter.
pub fn leads_after(
  before: [DocketId],
  events: [Event],
  dockets: DocketList,
  court: Str,
) -> List<DocketId> fails Conflict {
  proved require are_groups(before, dockets)
  spec order = Order { before, events, dockets, court }
  claim succeeds == order.is_possible()
  claim if succeeds { result.size == before.size and order.leaves_groups() }
  claim if succeeds {
    every docket, lead in result { lead == order.lead_after(docket) }
  }

  // Every docket that it names is listed, and goes where it's sent.
  claim if succeeds {
    every event in events {
      match event {
        :consolidation(member, to) | :new_lead(member, _, to) =>
          order.id(member) is some(docket) and result[docket] == order.id(to)
        :severance(member, _) => order.id(member) is some(docket)
          and before[docket] != docket
          and (result[docket] == docket or order.sends(docket, result[docket]))
        :new_judge(_, _) => true
      }
    }
  }

  // No other docket moves, unless its lead takes it along.
  claim if succeeds {
    every docket, lead in result {
      order.sends(docket, lead)
        or if order.severs(docket) {
          lead == docket
        } else {
          lead == before[docket] or order.sends(before[docket], lead)
        }
    }
  }

  var draft = Draft { leads: copy before, targets: Map(), consolidated: [] }
  for at, event in events {
    spec done = Order { before, events: events[..at], dockets, court }

    invariant every docket in draft.consolidated {
      any earlier in events[..at] {
        earlier is :consolidation(member, _) and order.id(member) == docket
      }
    }

    invariant every earlier in events[..at] {
      match earlier {
        :consolidation(member, _) =>
          order.id(member) is some(docket) and draft.consolidated.has(docket)
        :severance(member, some(from)) | :new_lead(member, some(from), _) =>
          order.id(member) is some(docket) and order.finds_joined(docket, from)
        else => true
      }
    }

    invariant every docket, lead in draft.targets { done.sends(docket, lead) }
    invariant every earlier in events[..at] {
      match earlier {
        :consolidation(member, to) | :new_lead(member, _, to) => order.id(member) is some(docket)
          and order.id(to) is some(lead)
          and draft.targets.get(docket) == lead
        :severance(member, _) => order.id(member) is some(docket) and before[docket] != docket
        :new_judge(_, _) => true
      }
    }

    match event {
      :severance(number, from) => {
        member = listed(dockets, court, number)
        if before[member] == member { fail Conflict.not_joined(member) }
        if from is some(named) { check_lead(before, member, listed(dockets, court, named)) }
        draft.leads[member] = member
      }
      :consolidation(number, lead) => {
        member = listed(dockets, court, number)
        draft.send(member, listed(dockets, court, lead))
        draft.consolidated.push(member)
      }
      :new_lead(number, from, lead) => {
        member = listed(dockets, court, number)
        if from is some(named) { check_lead(before, member, listed(dockets, court, named)) }
        draft.send(member, listed(dockets, court, lead))
      }
      :new_judge(_, _) => {}
    }
  }

  prove every docket in 0..before.size { draft.targets.get(docket) == order.target(docket) }
  prove every docket in 0..before.size { draft.leads[docket] == order.kept_lead(docket) }
  draft.finish()
}

fn listed(dockets: DocketList, court: Str, number: Str) -> DocketId {
  dockets.id(court, number) else fail Conflict.unlisted(number)
}

fn check_lead(leads: [DocketId], member: DocketId, named: DocketId) {
  proved require member < leads.size

  actual = leads[member]
  if actual == member { fail Conflict.not_joined(member) }
  if actual != named { fail Conflict.other_lead(member, named, actual) }
}

// An order whose severances are in `leads`, and whose joins are still to be made.
type Draft { leads: List<DocketId>, targets: Map<DocketId, DocketId>, consolidated: List<DocketId> }

fn Draft.send(edit self, member: DocketId, lead: DocketId) {
  if @targets.get_or_insert(member, lead) != lead { fail Conflict.two_leads(member) }
}

// Where a docket ends up. A lead that joins another group takes its members with it.
fn Draft.destination(self, docket: DocketId) -> DocketId {
  proved require docket < @leads.size

  lead = @leads[docket]
  @targets.get(docket) else @targets.get(lead) else lead
}

fn Draft.finish(self) -> List<DocketId> {
  proved require @consolidated.all(member => member < @leads.size)
  proved require @leads.all(lead => lead < @leads.size)
  proved require every _, lead in @targets { lead < @leads.size }

  // Unlike a reassignment, a consolidation can't take a member from its lead, or make it a lead.
  for member in @consolidated {
    (lead, target) = (@leads[member], @destination(member))
    if lead != member and @destination(lead) != target {
      fail Conflict.already_joined(member, lead)
    }

    if @leads[target] != target { fail Conflict.lead_is_member(target, @leads[target]) }
  }

  for _, lead in @targets {
    if @destination(lead) != lead { fail Conflict.lead_is_member(lead, @destination(lead)) }
  }

  List.filled_by(@leads.size, docket => @destination(docket))
}
