// What an order does to the groups, and when it contradicts them.
pub module

import ./dockets { DocketId, DocketList }
import ./notices { Event }

// Why an order can't be true of the groups as they stand.
pub type Conflict =
  | unlisted(number: Text)
  | not_joined(member: DocketId)
  | other_lead(member: DocketId, named: DocketId, actual: DocketId)
  | already_joined(member: DocketId, lead: DocketId)
  | two_leads(member: DocketId)
  | lead_is_member(lead: DocketId, of: DocketId)

// Each docket has a lead in its own court, and no lead is a member.
pub spec fn are_groups(leads: [DocketId], dockets: DocketList) -> Bool {
  leads.size == dockets.all.size and every docket, lead in leads {
    lead < leads.size
      and leads[lead] == lead
      and dockets.all[lead].court == dockets.all[docket].court
  }
}

// An order, and the groups that it finds. Only the claims use it.
pub spec data Order {
  before: List<DocketId>,
  events: List<Event>,
  dockets: DocketList,
  court: Text,
}

spec fn Order.id(self, number: Str) -> DocketId? { @dockets.position(@court, number) }

spec fn Order.severs(self, docket: DocketId) -> Bool {
  any event in @events { event is :severance(member, _) and @id(member) == docket }
}

spec fn Order.sends(self, docket: DocketId, lead: Int) -> Bool {
  any event in @events {
    event is :consolidation(member, to) | :new_lead(member, _, to)
      and @id(member) == docket
      and @id(to) == lead
  }
}

spec fn Order.target(self, docket: DocketId) -> Int? {
  opaque

  claim if result is some(lead) { 0 <= lead < @before.size and @sends(docket, lead) }
  claim every lead in 0..@before.size {
    if @sends(docket, lead) { result is some(first) and first <= lead }
  }

  range_list(0, @before.size).first_where(lead => @sends(docket, lead))
}

spec fn Order.kept_lead(self, docket: DocketId) -> DocketId {
  if @severs(docket) { docket } else { @before.get(docket) else docket }
}

// A docket goes where it's sent, or else where its lead is sent, unless it's severed.
pub spec fn Order.lead_after(self, docket: DocketId) -> Int {
  @target(docket) else @target(@kept_lead(docket)) else @kept_lead(docket)
}

// It moves dockets only within its own court, and makes no member a lead.
pub spec fn Order.leaves_groups(self) -> Bool {
  @before.size == @dockets.all.size and every docket, was in @before {
    lead = @lead_after(docket)
    0 <= lead < @before.size
      and @lead_after(lead) == lead
      and (lead == was
        or @dockets.all[docket].court == @court and @dockets.all[lead].court == @court)
  }
}

// Whether a docket is a member, and of the lead that's named, if one is.
spec fn Order.finds_joined(self, docket: DocketId, named: Text?) -> Bool {
  @before.get(docket) is some(lead)
    and lead != docket
    and if named is some(number) { @id(number) == lead } else { true }
}

spec fn Order.allows(self, event: Event) -> Bool {
  match event {
    :severance(member, from) => @id(member) is some(docket) and @finds_joined(docket, from)
    :new_lead(member, from, to) => @id(member) is some(docket)
      and @id(to) is some(lead)
      and @lead_after(docket) == lead
      and @lead_after(lead) == lead
      and (from is none or @finds_joined(docket, from))
    :consolidation(member, to) => @id(member) is some(docket)
      and @id(to) is some(lead)
      and @lead_after(docket) == lead
      and @lead_after(lead) == lead
      and @kept_lead(lead) == lead
      and @lead_after(@kept_lead(docket)) == lead
    :new_judge(_) => true
  }
}

pub spec fn Order.is_possible(self) -> Bool {
  every event in @events { @allows(event) }
}

// The order of the events changes neither whether an order is possible, nor what it does.
pub proof fn order_of_events_is_ignored(a: Order, b: Order) {
  require identical(a, Order { ..b, events: a.events })
  require a.events.all(event => b.events.has(event)) and b.events.all(event => a.events.has(event))
  claim every docket: DocketId { a.lead_after(docket) == b.lead_after(docket) }
  claim a.is_possible() == b.is_possible()

  prove every docket: DocketId { a.severs(docket) == b.severs(docket) }
  prove every docket: DocketId {
    every lead in 0..a.before.size { a.sends(docket, lead) == b.sends(docket, lead) }
  }

  prove every docket: DocketId { a.target(docket) == b.target(docket) }
  prove every docket: DocketId { a.lead_after(docket) == b.lead_after(docket) }
  prove every event in a.events { a.allows(event) == b.allows(event) }
}

// Returns each docket's lead after an order. Here and in `before`, a docket that isn't a member is
// its own lead. The events take effect together, so their order doesn't matter.
pub fn leads_after(
  before: [DocketId],
  events: [Event],
  dockets: DocketList,
  court: Str,
) -> List<DocketId> fails Conflict {
  proved require are_groups(before, dockets)
  spec order = Order { before, events, dockets, court }
  claim succeeds == order.is_possible()
  claim if succeeds { result.size == before.size and order.leaves_groups() }
  claim if succeeds {
    every docket, lead in result { lead == order.lead_after(docket) }
  }

  // Every docket that it names is listed, and goes where it's sent.
  claim if succeeds {
    every event in events {
      match event {
        :consolidation(member, to) | :new_lead(member, _, to) =>
          order.id(member) is some(docket) and result[docket] == order.id(to)
        :severance(member, _) => order.id(member) is some(docket)
          and before[docket] != docket
          and (result[docket] == docket or order.sends(docket, result[docket]))
        :new_judge(_) => true
      }
    }
  }

  // No other docket moves, unless its lead takes it along.
  claim if succeeds {
    every docket, lead in result {
      order.sends(docket, lead)
        or if order.severs(docket) {
          lead == docket
        } else {
          lead == before[docket] or order.sends(before[docket], lead)
        }
    }
  }

  var draft = Draft { leads: copy before, targets: Map(), consolidated: [] }
  for at, event in events {
    spec done = Order { before, events: events[..at], dockets, court }

    invariant draft.leads.size == before.size
    invariant draft.consolidated.all(member => member < before.size)
    invariant every docket in draft.consolidated {
      any earlier in events[..at] {
        earlier is :consolidation(member, _) and order.id(member) == docket
      }
    }

    invariant every earlier in events[..at] {
      match earlier {
        :consolidation(member, _) =>
          order.id(member) is some(docket) and draft.consolidated.has(docket)
        :severance(member, some(from)) | :new_lead(member, some(from), _) =>
          order.id(member) is some(docket) and order.finds_joined(docket, from)
        else => true
      }
    }

    invariant every docket, lead in draft.leads {
      lead == if done.severs(docket) { docket } else { before[docket] }
    }

    invariant every docket, lead in draft.targets { done.sends(docket, lead) }
    invariant every earlier in events[..at] {
      match earlier {
        :consolidation(member, to) | :new_lead(member, _, to) => order.id(member) is some(docket)
          and order.id(to) is some(lead)
          and draft.targets.get(docket) == lead
        :severance(member, _) => order.id(member) is some(docket) and before[docket] != docket
        :new_judge(_) => true
      }
    }

    match event {
      :severance(number, from) => {
        member = listed(dockets, court, number)
        if before[member] == member { fail Conflict.not_joined(member) }
        if from is some(named) { check_lead(before, member, listed(dockets, court, named)) }
        draft.leads[member] = member
      }
      :consolidation(number, lead) => {
        member = listed(dockets, court, number)
        draft.send(member, listed(dockets, court, lead))
        draft.consolidated.push(member)
      }
      :new_lead(number, from, lead) => {
        member = listed(dockets, court, number)
        if from is some(named) { check_lead(before, member, listed(dockets, court, named)) }
        draft.send(member, listed(dockets, court, lead))
      }
      :new_judge(_) => {}
    }
  }

  prove every docket in 0..before.size { draft.targets.get(docket) == order.target(docket) }
  prove every docket in 0..before.size { draft.leads[docket] == order.kept_lead(docket) }
  prove every docket in 0..before.size { draft.destination(docket) == order.lead_after(docket) }
  draft.finish()
}

fn listed(dockets: DocketList, court: Str, number: Str) -> DocketId {
  dockets.id(court, number) else fail Conflict.unlisted(number)
}

fn check_lead(leads: [DocketId], member: DocketId, named: DocketId) {
  proved require member < leads.size

  actual = leads[member]
  if actual == member { fail Conflict.not_joined(member) }
  if actual != named { fail Conflict.other_lead(member, named, actual) }
}

// An order whose severances are in `leads`, and whose joins are still to be made.
type Draft { leads: List<DocketId>, targets: Map<DocketId, DocketId>, consolidated: List<DocketId> }

fn Draft.send(edit self, member: DocketId, lead: DocketId) {
  if @targets.get_or_insert(member, lead) != lead { fail Conflict.two_leads(member) }
}

// Where a docket ends up. A lead that joins another group takes its members with it.
fn Draft.destination(self, docket: DocketId) -> DocketId {
  proved require docket < @leads.size

  lead = @leads[docket]
  @targets.get(docket) else @targets.get(lead) else lead
}

fn Draft.finish(self) -> List<DocketId> {
  proved require @consolidated.all(member => member < @leads.size)
  proved require @leads.all(lead => lead < @leads.size)
  proved require every _, lead in @targets { lead < @leads.size }

  // Unlike a reassignment, a consolidation can't take a member from its lead, or make it a lead.
  for member in @consolidated {
    (lead, target) = (@leads[member], @destination(member))
    if lead != member and @destination(lead) != target {
      fail Conflict.already_joined(member, lead)
    }

    if @leads[target] != target { fail Conflict.lead_is_member(target, @leads[target]) }
  }

  for _, lead in @targets {
    if @destination(lead) != lead { fail Conflict.lead_is_member(lead, @destination(lead)) }
  }

  List.filled_by(@leads.size, docket => @destination(docket))
}
