// The rules for placing a filing, stated plainly. None of this runs: lineage.stet is proved to
// follow it.
part of lineage

// Each history has only its own court's filings.
spec fn Lineage.keeps_courts_apart(self, dockets: DocketList) -> Bool {
  @histories.size == dockets.all.size and every group, history in @histories {
    every entry in history.entries {
      @accepted[entry.filing].filing.key.court == dockets.all[group].court
    }
  }
}

// Whether a filing with this key may follow all the accepted ones.
spec fn Lineage.comes_before(self, key: FilingKey) -> Bool {
  every earlier in @accepted { earlier.filing.key.precedes(key) }
}

// How many times a filing is among the accepted and the rejected ones.
spec fn Lineage.places_of(self, filing: Filing) -> Int {
  @accepted.count(it => identical(it.filing, filing))
    + @rejected.count(it => identical(it.filing, filing))
}

// Whether a copy was mailed under a docket that the stays now show in this group.
spec fn Lineage.is_mailed_to(self, dockets: DocketList, filing: Filing, group: DocketId) -> Bool {
  any notice in filing.copies {
    dockets.position(filing.key.court, notice.docket) is some(docket)
      and (@roster.memberships.get(docket)?.lead() else docket) == group
  }
}

// Whether a filing is mailed to a group, or its order changes that group.
spec fn Lineage.concerns(self, filing: Filing, order: Order, group: DocketId) -> Bool {
  @is_mailed_to(order.dockets, filing, group) or order.changes(group)
}

// A filing needs a group, a possible order, and a sequence number that's free wherever it goes.
spec fn Lineage.admits(self, filing: Filing, order: Order) -> Bool {
  (any group in 0..@histories.size { @is_mailed_to(order.dockets, filing, group) })
    and order.is_possible()
    and every group, history in @histories {
      not (@concerns(filing, order, group) and history.has(filing.key.sequence))
    }
}

// Whether a docket joins or leaves a group.
spec fn is_changed(moves: [Move], group: DocketId) -> Bool {
  moves.any(move => move.from == group or move.to == group)
}

// Whether there's one move for each docket whose lead changes, and no other.
spec fn are_moves(moves: [Move], order: Order) -> Bool {
  moves.all_distinct(move => move.docket)
    and moves.all(move => is_made_by(move, order))
    and order.leaves_groups()
    and every docket, lead in order.before {
      order.lead_after(docket) == lead or moves.any(move => move.docket == docket)
    }
}

spec fn is_made_by(move: Move, order: Order) -> Bool {
  order.before.get(move.docket) == move.from
    and move.to == order.lead_after(move.docket)
    and move.from != move.to
}

// By the stays, a group that has members comes first, then one that once had, and then the lower
// docket.
spec fn Lineage.is_preferred(self, group: DocketId, other: DocketId) -> Bool {
  if @roster.has_members(group) != @roster.has_members(other) { return @roster.has_members(group) }
  if @roster.ever_led(group) != @roster.ever_led(other) { return @roster.ever_led(group) }
  group <= other
}

// Whether it lists each group that the filing concerns, once, and no other.
spec fn Lineage.has_concerned_groups(
  self,
  placement: Placement,
  filing: Filing,
  order: Order,
) -> Bool {
  placement.groups.all_distinct(group => group) and every group: DocketId {
    placement.groups.has(group) == @concerns(filing, order, group)
  }
}

// Whether each of its groups is in the filing's court, and has only earlier entries.
spec fn Lineage.has_room_for(
  self,
  placement: Placement,
  key: FilingKey,
  dockets: DocketList,
) -> Bool {
  every group in placement.groups {
    dockets.all.get(group)?.court == key.court and @histories[group].is_before(key.sequence)
  }
}

// Whether its home, and both ends of each move, are among its groups.
spec fn Placement.has_its_groups(self) -> Bool {
  @groups.has(@home) and every move in @moves { @groups.has(move.from) and @groups.has(move.to) }
}

// Whether the histories of just these groups have gained the entry, at their ends.
spec fn have_gained_entry(
  now: [History],
  was: [History],
  groups: [DocketId],
  entry: Entry,
) -> Bool {
  now.size == was.size and every group, history in now {
    history.entries == was[group].entries + if groups.has(group) { [entry] } else { [] }
  }
}

// One filing's turn, with the lineage as it was before. Each method below takes the lineage as it
// is afterward, and most are promises that `Lineage.add` makes.
spec data Turn { was: Lineage, filing: Filing, dockets: DocketList }

spec fn Turn.is_accepted(self, now: Lineage) -> Bool { now.accepted.size > @was.accepted.size }
spec fn Turn.is_rejected(self, now: Lineage) -> Bool { now.rejected.size > @was.rejected.size }

// What the filing was taken to order.
spec fn Turn.order(self, now: Lineage) -> Order {
  ruling = if @is_accepted(now) { now.accepted.last()?.ruling } else { now.rejected.last()?.ruling }
  Order {
    before: @was.roster.leads,
    events: ruling?.events else [],
    dockets: @dockets,
    court: @filing.key.court,
  }
}

spec fn Turn.lets_later_filings_follow(self, now: Lineage) -> Bool {
  every later: FilingKey {
    if @was.comes_before(later) and @filing.key.precedes(later) { now.comes_before(later) }
  }
}

// It's accepted or rejected, once, and no other filing is lost or made up.
spec fn Turn.places_filing_once(self, now: Lineage) -> Bool {
  every other: Filing {
    now.places_of(other) == @was.places_of(other) + if identical(@filing, other) { 1 } else { 0 }
  }
}

// It orders what its copies or its corrections say, by copy_rules.stet.
spec fn Turn.orders_what_filing_says(self, now: Lineage) -> Bool {
  copies = Copies.of(@filing, @was.roster.leads, @dockets)
  every event: Event { @order(now).events.has(event) == copies.orders(event) }
}

// Whatever it orders, it never changes who was joined before its sequence number.
spec fn Turn.keeps_earlier_stays(self, now: Lineage) -> Bool {
  every docket, memberships in now.roster.memberships {
    memberships.agrees_before(@was.roster.memberships[docket], @filing.key.sequence)
  }
}

spec fn Turn.keeps_other_courts(self, now: Lineage) -> Bool {
  every id, docket in @dockets.all {
    docket.court == @filing.key.court
      or identical(now.roster.memberships[id], @was.roster.memberships[id])
        and now.histories[id].entries == @was.histories[id].entries
  }
}

// Whether any copy has a stamp, even one that's replaced, and no correction says `stands`. This is
// spelled out apart from stamps.stet and copy_rules.stet, so that a slip in those can't hide here.
spec fn Turn.has_binding_stamp(self) -> Bool {
  (@filing.copies + @filing.replaced).any(it => has_stamp(it.text) or it.stamped_rows != [])
    and @filing.corrections.all(correction => correction.action != :stands)
}

spec fn Turn.moves_no_docket(self, now: Lineage) -> Bool {
  every docket, memberships in now.roster.memberships {
    identical(memberships, @was.roster.memberships[docket])
  }
}

// It leaves no mark on the history, or on how later filings are placed.
spec fn Turn.changes_only_contradictions(self, now: Lineage) -> Bool {
  identical(now, Lineage { ..@was, rejected: now.rejected })
}

// Each docket goes where the order puts it, at the filing's own sequence number.
spec fn Turn.moves_dockets_as_ordered(self, now: Lineage) -> Bool {
  every docket, lead in now.roster.leads {
    lead == @order(now).lead_after(docket)
      and if lead == @was.roster.leads[docket] {
        identical(now.roster.memberships[docket], @was.roster.memberships[docket])
      } else {
        now.roster.memberships[docket].last_change() == @filing.key.sequence
      }
  }
}

// The moves that it's printed with are those changes, once each.
spec fn Turn.records_its_moves(self, now: Lineage) -> Bool {
  are_moves(now.accepted[now.accepted.size - 1].placement.moves, @order(now))
}

// It's added once to each group that it concerns, and to no other.
spec fn Turn.enters_each_group_once(self, now: Lineage) -> Bool {
  entry = Entry { sequence: @filing.key.sequence, filing: @was.accepted.size }
  every group, history in now.histories {
    history.entries
      == @was.histories[group].entries
        + if @was.concerns(@filing, @order(now), group) { [entry] } else { [] }
  }
}
