// The rules for orders, stated plainly. None of this runs: orders.stet is proved to follow it.
import ./dockets { DocketId, DocketList }
import ./notices { Event }

// Each docket has a lead in its own court, and no lead is a member.
pub spec fn are_groups(leads: [DocketId], dockets: DocketList) -> Bool {
  leads.size == dockets.all.size and every docket, lead in leads {
    lead < leads.size
      and leads[lead] == lead
      and dockets.all[lead].court == dockets.all[docket].court
  }
}

// An order, and the groups that it finds.
pub spec data Order {
  before: List<DocketId>,
  events: List<Event>,
  dockets: DocketList,
  court: Text,
}

pub spec fn Order.id(self, number: Str) -> DocketId? { @dockets.position(@court, number) }

pub spec fn Order.severs(self, docket: DocketId) -> Bool {
  any event in @events { event is :severance(member, _) and @id(member) == docket }
}

pub spec fn Order.sends(self, docket: DocketId, lead: Int) -> Bool {
  any event in @events {
    event is :consolidation(member, to) | :new_lead(member, _, to)
      and @id(member) == docket
      and @id(to) == lead
  }
}

pub spec fn Order.target(self, docket: DocketId) -> Int? {
  opaque

  claim if result is some(lead) { 0 <= lead < @before.size and @sends(docket, lead) }
  claim every lead in 0..@before.size {
    if @sends(docket, lead) { result is some(first) and first <= lead }
  }

  range_list(0, @before.size).first_where(lead => @sends(docket, lead))
}

pub spec fn Order.kept_lead(self, docket: DocketId) -> DocketId {
  if @severs(docket) { docket } else { @before.get(docket) else docket }
}

// A docket goes where it's sent, or else where its lead is sent, unless it's severed.
pub spec fn Order.lead_after(self, docket: DocketId) -> Int {
  @target(docket) else @target(@kept_lead(docket)) else @kept_lead(docket)
}

// Whether a docket joins or leaves a group.
pub spec fn Order.changes(self, group: DocketId) -> Bool {
  any docket, was in @before {
    @lead_after(docket) != was and (was == group or @lead_after(docket) == group)
  }
}

// It moves dockets only within its own court, and makes no member a lead.
pub spec fn Order.leaves_groups(self) -> Bool {
  @before.size == @dockets.all.size and every docket, was in @before {
    lead = @lead_after(docket)
    0 <= lead < @before.size
      and @lead_after(lead) == lead
      and (lead == was
        or @dockets.all[docket].court == @court and @dockets.all[lead].court == @court)
  }
}

// Whether a docket is a member, and of the lead that's named, if one is.
pub spec fn Order.finds_joined(self, docket: DocketId, named: Text?) -> Bool {
  @before.get(docket) is some(lead)
    and lead != docket
    and if named is some(number) { @id(number) == lead } else { true }
}

spec fn Order.allows(self, event: Event) -> Bool {
  match event {
    :severance(member, from) => @id(member) is some(docket) and @finds_joined(docket, from)
    :new_lead(member, from, to) => @id(member) is some(docket)
      and @id(to) is some(lead)
      and @lead_after(docket) == lead
      and @lead_after(lead) == lead
      and (from is none or @finds_joined(docket, from))
    :consolidation(member, to) => @id(member) is some(docket)
      and @id(to) is some(lead)
      and @lead_after(docket) == lead
      and @lead_after(lead) == lead
      and @kept_lead(lead) == lead
      and @lead_after(@kept_lead(docket)) == lead
    :new_judge(_, _) => true
  }
}

pub spec fn Order.is_possible(self) -> Bool {
  every event in @events { @allows(event) }
}

// The order of the events changes neither whether an order is possible, nor what it does.
pub proof fn order_of_events_is_ignored(a: Order, b: Order) {
  require identical(a, Order { ..b, events: a.events })
  require a.events.all(event => b.events.has(event)) and b.events.all(event => a.events.has(event))
  claim every docket: DocketId { a.lead_after(docket) == b.lead_after(docket) }
  claim a.is_possible() == b.is_possible()

  prove every docket: DocketId { a.severs(docket) == b.severs(docket) }
  prove every docket: DocketId {
    every lead in 0..a.before.size { a.sends(docket, lead) == b.sends(docket, lead) }
  }
}
