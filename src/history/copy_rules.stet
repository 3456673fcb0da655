// The rules for weighing a filing's copies, stated plainly. None of this runs: copies.stet is
// proved to follow it.
import ./corrections { Correction }
import ./dockets { DocketId, DocketList }
import ./notices { Event, Filing, Notice, Statement, this_case }
import ./stamps { is_stamped }

// A filing's copies and corrections, and the groups that it finds.
pub spec data Copies {
  notices: List<Notice>,
  replaced: List<Notice>,  // Only their stamps count.
  corrections: List<Correction>,
  leads: List<DocketId>,
  dockets: DocketList,
  court: Text,
}

pub spec fn Copies.of(filing: Filing, leads: [DocketId], dockets: DocketList) -> Copies {
  Copies {
    notices: filing.copies,
    replaced: filing.replaced,
    corrections: filing.corrections,
    leads,
    dockets,
    court: filing.key.court,
  }
}

pub spec fn Copies.statements(self) -> [Statement] {
  @notices.flat_map(notice => notice.statements)
}

pub spec fn Copies.id(self, docket: Str) -> DocketId? { @dockets.position(@court, docket) }

// Returns none unless the docket is a member.
pub spec fn Copies.lead(self, docket: Str) -> DocketId? {
  id = try @id(docket)
  lead = try @leads.get(id)
  if lead == id { none } else { lead }
}

pub spec fn Copies.has_copy(self, docket: Str) -> Bool {
  @notices.any(it => it.docket == docket) or @statements().any(it => it.mailed_under == docket)
}

// Whether it's a member whose lead has a copy too.
pub spec fn Copies.is_follower(self, docket: Str) -> Bool {
  @lead(docket) is some(lead) and @dockets.all.get(lead) is some(it) and @has_copy(it.number)
}

pub spec fn is_severance(statement: Statement) -> Bool {
  any event in statement.events { event is :severance(member, _) and member == this_case }
}

// The lead that "this case" is reassigned to.
pub spec fn target_of(statement: Statement) -> Text? {
  event =
    try statement.events.first_where(it => it is :new_lead(member, _, _) and member == this_case)
  if event is :new_lead(_, _, lead) { lead } else { none }
}

pub spec fn Copies.severs_member(self, statement: Statement) -> Bool {
  @lead(statement.mailed_under) is not none and is_severance(statement)
}

pub spec fn Copies.reassigns_member(self, statement: Statement) -> Bool {
  @lead(statement.mailed_under) is not none
    and target_of(statement) is some(lead)
    and lead != statement.mailed_under
}

pub spec fn is_this_lead(statement: Statement) -> Bool {
  statement.events.any(it => it.has_lead(this_case))
}

pub spec fn names_own_docket(statement: Statement) -> Bool {
  docket = statement.mailed_under
  statement.events.any(it => it.has_member(docket) or it.has_lead(docket))
}

// Whether "this case" could be the docket that the sentence was mailed under.
pub spec fn Copies.counts(self, statement: Statement) -> Bool {
  not (is_this_lead(statement)
      and (names_own_docket(statement) or @is_follower(statement.mailed_under)))
    and (not is_severance(statement)
      or @severs_member(statement)
      or not @statements().any(it => @severs_member(it)))
}

// Whether a copy that counts sends a member of `group` to `target`.
pub spec fn Copies.sends_member(self, statement: Statement, group: DocketId, target: Str) -> Bool {
  @sends(statement, target) and @lead(statement.mailed_under) == group
}

// Whether a copy that counts sends the whole of `group` to `target`.
pub spec fn Copies.sends_group(self, statement: Statement, group: DocketId, target: Str) -> Bool {
  @sends(statement, target)
    and @id(statement.mailed_under) == group
    and @lead(statement.mailed_under) is none
    and statement.events.any(
      it => it is :new_lead(member, none, lead) and member == this_case and lead == target
    )
}

spec fn Copies.sends(self, statement: Statement, target: Str) -> Bool {
  target_of(statement) == target and target != statement.mailed_under and @counts(statement)
}

pub spec fn Copies.is_shared(self, target: Str) -> Bool {
  any group: DocketId {
    @statements().any(it => @sends_member(it, group, target))
      and @statements().any(it => @sends_group(it, group, target))
  }
}

pub spec fn Copies.severs_two(self) -> Bool {
  any a in @statements() {
    any b in @statements() {
      a.mailed_under != b.mailed_under and @severs_member(a) and @severs_member(b)
    }
  }
}

pub spec fn Copies.reassigns_two(self) -> Bool {
  any a in @statements() {
    any b in @statements() {
      a.mailed_under != b.mailed_under and @reassigns_member(a) and @reassigns_member(b)
    }
  }
}

// Whether the sentence is left to the clerk on every copy.
pub spec fn Copies.is_ambiguous(self, statement: Statement) -> Bool {
  is_severance(statement) and @severs_two()
    or target_of(statement) is some(target) and (@reassigns_two() or @is_shared(target))
}

pub spec fn Copies.is_obeyed(self, statement: Statement) -> Bool {
  @counts(statement) and not @is_ambiguous(statement)
}

pub spec fn Copies.is_withdrawn(self) -> Bool {
  (@notices.any(it => is_stamped(it)) or @replaced.any(it => is_stamped(it)))
    and not @corrections.any(it => it.action is :stands)
}

pub spec fn Copies.is_corrected(self) -> Bool {
  @corrections.any(it => it.action is :order(_) | :nothing)
}

// Whether, but for a stamp, it would have an order or wording that's left to the clerk.
pub spec fn Copies.may_order(self) -> Bool {
  if @is_corrected() {
    @corrections.any(it => it.action is :order(_))
  } else {
    @notices.any(it => it.may_order())
  }
}

// Unless it's withdrawn, a filing orders all that its corrections say, or if it isn't corrected,
// all that its obeyed sentences say. It orders nothing else.
pub spec fn Copies.orders(self, event: Event) -> Bool {
  not @is_withdrawn()
    and if @is_corrected() {
      @corrections.any(it => it.action == :order(event))
    } else {
      any statement in @statements() { @is_obeyed(statement) and statement.means(event) }
    }
}

// The order of the mail doesn't change what a filing orders, and nor does a copy that comes twice.
pub proof fn order_of_copies_is_ignored(a: Copies, b: Copies) {
  require identical(a, Copies { ..b, notices: a.notices, replaced: a.replaced })
  require a.replaced.any(it => is_stamped(it)) == b.replaced.any(it => is_stamped(it))
  require a.notices.all(it => b.notices.any(other => say_the_same(it, other)))
  require b.notices.all(it => a.notices.any(other => say_the_same(it, other)))
  claim every event: Event { a.orders(event) == b.orders(event) }

  prove every it in a.statements() { b.statements().has(it) }
  prove every it in b.statements() { a.statements().has(it) }
  prove every it in a.statements() {
    a.severs_member(it) == b.severs_member(it) and a.reassigns_member(it) == b.reassigns_member(it)
  }

  prove every it in a.statements() {
    a.is_follower(it.mailed_under) == b.is_follower(it.mailed_under)
  }

  prove a.severs_two() == b.severs_two()
  prove a.reassigns_two() == b.reassigns_two()
  prove every it in a.statements() {
    if target_of(it) is some(target) { a.is_shared(target) == b.is_shared(target) }
  }
}

// Nor does the order of the corrections, or one that's repeated.
pub proof fn order_of_corrections_is_ignored(a: Copies, b: Copies) {
  require identical(a, Copies { ..b, corrections: a.corrections })
  require a.corrections.all(it => b.corrections.any(other => other.action == it.action))
  require b.corrections.all(it => a.corrections.any(other => other.action == it.action))
  claim every event: Event { a.orders(event) == b.orders(event) }

  prove a.is_withdrawn() == b.is_withdrawn() and a.is_corrected() == b.is_corrected()
  prove a.statements() == b.statements()
  prove a.severs_two() == b.severs_two()
  prove a.reassigns_two() == b.reassigns_two()
  prove every it in a.statements() { a.counts(it) == b.counts(it) }
  prove every it in a.statements() {
    if target_of(it) is some(target) { a.is_shared(target) == b.is_shared(target) }
  }
}

// A notice's number is its place in the mail, so it's left out.
spec fn say_the_same(a: Notice, b: Notice) -> Bool {
  a.docket == b.docket and a.statements == b.statements and is_stamped(a) == is_stamped(b)
}

// The same words are mailed to a whole group, so obeying every copy would break the group up.
pub proof fn this_case_is_one_member(copies: Copies, a: Statement, b: Statement) {
  require copies.statements().has(a) and copies.is_obeyed(a)
  require copies.statements().has(b) and copies.is_obeyed(b)
  require copies.severs_member(a) and is_severance(b)
    or copies.reassigns_member(a) and copies.reassigns_member(b)
  claim a.mailed_under == b.mailed_under
}

// A sentence that gives every docket's number is obeyed whole, unless the filing is withdrawn or
// corrected.
pub proof fn numbers_are_obeyed(copies: Copies, statement: Statement) {
  require copies.statements().has(statement)
    and not copies.is_withdrawn()
    and not copies.is_corrected()
  require every event in statement.events {
    not event.has_member(this_case) and not event.has_lead(this_case)
  }

  claim every event in statement.events { copies.orders(event) }
}

// What only a replaced notice orders never takes effect. `mailed` has all the filing's notices.
pub proof fn replaced_orders_are_void(
  mailed: [Notice],
  filing: Filing,
  leads: [DocketId],
  dockets: DocketList,
  event: Event,
) {
  require filing.is_split_from(mailed)
  require not filing.corrections.any(it => it.action == :order(event))
  require every notice in mailed {
    notice.is_replaced_in(mailed) or not notice.statements.any(it => it.means(event))
  }

  spec copies = Copies.of(filing, leads, dockets)
  claim not copies.orders(event)

  prove every notice in filing.copies { not notice.statements.any(it => it.means(event)) }
  prove every statement in copies.statements() { not statement.means(event) }
}
