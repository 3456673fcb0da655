// Replays the filings in order, to rebuild who was joined to whom and what was filed meanwhile.
pub module

part lineage_rules

must only panic explicitly

import ./copies { Ruling, combine }
import ./copy_rules { Copies }
import ./corrections { Correction }
import ./dockets { DocketId, DocketList }
import ./notices { Event, Filing, FilingKey, Notice, collate }
import ./order_rules { Order, are_groups }
import ./orders { Conflict, leads_after }
import ./rosters { Move, Roster }
import ./stamps { has_stamp }
import ./timelines { Entry, History }

pub data Placement {
  // The group that the filing belongs to. Any others that it concerns only refer to it.
  home: DocketId,
  moves: List<Move>,
  // Every group that it concerns, including those that a copy was mailed to.
  groups: List<DocketId>,
  // The position of the copy that stands for the filing. The others are its duplicates.
  original: Size,
  // The numbers of the notices that were mailed under a docket which it doesn't concern.
  strays: Set<Int>,
}

pub data Accepted { filing: Filing, ruling: Ruling, placement: Placement }

pub type Reason =
  | unlisted_docket
  | sequence_taken(group: DocketId, by: FilingKey)
  | impossible_order(Conflict)

pub data Rejected { filing: Filing, ruling: Ruling, reason: Reason }

pub type Lineage {
  pub readonly accepted: List<Accepted> = [],
  pub readonly rejected: List<Rejected> = [],
  // The corrections that match no filing, in the file's order.
  pub readonly unmatched: List<Correction>,
  // Each listed docket's history, and who is joined to whom.
  pub readonly histories: List<History>,
  pub readonly roster: Roster,
}
  claim @histories.size == @roster.leads.size
  // An entry has the sequence number of the filing that it points to.
  claim every history in @histories {
    every entry in history.entries {
      @accepted.get(entry.filing)?.filing.key.sequence == entry.sequence
    }
  }
  // A docket's latest move is in the history of the group that it's now in.
  claim every docket, lead in @roster.leads {
    lead < @histories.size
      and if @roster.memberships[docket].last_change() is some(sequence) {
        @histories[lead].has(sequence)
      }
  }
  // The report finds each accepted filing through an entry in its home's history.
  claim every at, accepted in @accepted {
    accepted.placement.original < accepted.filing.copies.size
      and @histories.get(accepted.placement.home) is some(history)
      and history.entries.has(Entry { sequence: accepted.filing.key.sequence, filing: at })
  }
  // A stay begins with an entry in its lead's history, so the report has one to show for it.
  claim every memberships in @roster.memberships {
    every stay in memberships.stays {
      @histories.get(stay.lead) is some(history) and history.has(stay.joined)
    }
  }

pub fn rebuild(dockets: DocketList, notices: [Notice], corrections: [Correction] = []) -> Lineage {
  // Each filing, with all its notices and corrections, is accepted or rejected, once. No other is
  // made up.
  claim every filing: Filing {
    result.places_of(filing) == collate(notices, corrections).count(it => identical(it, filing))
  }

  claim result.unmatched
    == corrections.filter(it => not notices.any(notice => notice.key == it.key))

  // Each docket ends with a lead in its own court, and no lead is a member.
  claim are_groups(result.roster.leads, dockets)
  claim result.keeps_courts_apart(dockets)

  count = dockets.all.size
  var lineage = Lineage {
    unmatched: unmatched(corrections, notices),
    histories: List.filled(count, History.new()),
    roster: Roster.new(count),
  }

  filings = collate(notices, corrections)
  spec all = filings
  for at, next in take filings {
    // Each filing so far has its place, and none of the rest belongs before an accepted one.
    invariant every filing: Filing {
      lineage.places_of(filing) == all[..at].count(it => identical(it, filing))
    }

    invariant every later in all[at..] { lineage.comes_before(later.key) }

    lineage.add(dockets, next)
  }

  lineage
}

fn unmatched(corrections: [Correction], notices: [Notice]) -> List<Correction> {
  claim result == corrections.filter(it => not notices.any(notice => notice.key == it.key))

  if corrections.is_empty() { return [] }
  keys = Set.of(notices.map(notice => notice.key))
  prove every it in corrections {
    keys.has(it.key) == notices.any(notice => notice.key == it.key)
  }

  corrections.filter(correction => not keys.has(correction.key))
}

// Accepts the next filing, or lists it as a contradiction.
fn Lineage.add(edit self, dockets: DocketList, take filing: Filing) {
  proved require are_groups(@roster.leads, dockets) and @keeps_courts_apart(dockets)
  proved require @comes_before(filing.key)
  spec turn = Turn { was: old self, filing: old filing, dockets }
  claim are_groups(@roster.leads, dockets) and @keeps_courts_apart(dockets)
  claim turn.lets_later_filings_follow(self)
  claim turn.places_filing_once(self)
  claim turn.orders_what_filing_says(self)
  claim turn.is_accepted(self) == turn.was.admits(turn.filing, turn.order(self))
  claim turn.keeps_earlier_stays(self)
  claim turn.keeps_other_courts(self)
  claim if turn.has_binding_stamp() { turn.moves_no_docket(self) }
  claim if turn.is_rejected(self) { turn.changes_only_contradictions(self) }
  claim if turn.is_accepted(self) { turn.moves_dockets_as_ordered(self) }
  claim if turn.is_accepted(self) { turn.records_its_moves(self) }
  claim if turn.is_accepted(self) { turn.enters_each_group_once(self) }

  ruling = combine(filing, @roster.leads, dockets)
  prove if turn.has_binding_stamp() { ruling.events.is_empty() }
  placement = @place(dockets, filing, ruling.events) catch reason {
    @rejected.push(Rejected { filing, ruling, reason })
    return
  }

  entry = Entry { sequence: filing.key.sequence, filing: @accepted.size }
  @roster.apply(placement.moves, entry.sequence)
  add_entry(edit @histories, placement.groups, entry)
  @accepted.push(Accepted { filing, ruling, placement })
}

fn add_entry(edit histories: [History], groups: [DocketId], entry: Entry) {
  proved require groups.all_distinct(group => group)
  proved require every group in groups {
    group < histories.size and histories[group].is_before(entry.sequence)
  }

  claim have_gained_entry(histories, old histories, groups, entry)

  for at, group in groups {
    invariant have_gained_entry(histories, old histories, groups[..at], entry)

    histories[group].add(entry)
  }
}

// Decides where the next filing goes, or fails if it contradicts the history so far.
fn Lineage.place(self, dockets: DocketList, filing: Filing, events: [Event]) -> Placement
    fails Reason {
  proved require are_groups(@roster.leads, dockets) and @keeps_courts_apart(dockets)
  proved require @comes_before(filing.key)
  spec order = Order { before: @roster.leads, events, dockets, court: filing.key.court }
  claim succeeds == @admits(filing, order)
  claim if succeeds { @has_concerned_groups(result, filing, order) }
  claim if succeeds { @has_room_for(result, filing.key, dockets) }
  claim if succeeds {
    result.has_its_groups() and result.original < filing.copies.size
  }

  claim if succeeds { are_moves(result.moves, order) }
  claim if succeeds and events.is_empty() { result.moves.is_empty() }

  mailed_under = filing.copies.map(notice => dockets.id(filing.key.court, notice.docket))
  mailed_groups = mailed_under.filter_map(docket => docket.map(id => @roster.leads[id]))
  prove every group in mailed_groups { @is_mailed_to(dockets, filing, group) }

  if mailed_groups.is_empty() { fail Reason.unlisted_docket }

  // Naming one such group makes the proof much quicker.
  prove mailed_groups[0] < @histories.size and @is_mailed_to(dockets, filing, mailed_groups[0])

  moves = @moves(dockets, filing.key.court, events) catch conflict {
    fail Reason.impossible_order(conflict)
  }

  prove every group: DocketId { is_changed(moves, group) == order.changes(group) }
  home = @home(moves, mailed_groups)
  own = own_groups(home, moves)
  groups = sorted_union(own, mailed_groups)
  prove every group: DocketId { groups.has(group) == @concerns(filing, order, group) }

  @check_sequence_is_free(dockets, groups, filing.key)

  // The lead's copy stands for the filing, or else the first that isn't a stray, or else the first.
  is_stray = mailed_under.map(docket => not (docket is some(id) and own.has(@roster.leads[id])))
  original = mailed_under.find(home) else is_stray.find(false) else 0
  Placement { home, moves, groups, original, strays: numbers_where(filing.copies, is_stray) }
}

// Returns the groups that a filing is about. A copy that was mailed to any other is a stray.
fn own_groups(home: DocketId, moves: [Move]) -> Set<DocketId> {
  claim every group: DocketId {
    result.has(group) == (group == home or is_changed(moves, group))
  }

  var groups = Set.of([home])
  for at, move in moves {
    invariant every group: DocketId {
      groups.has(group) == (group == home or is_changed(moves[..at], group))
    }

    groups.extend([move.from, move.to])
  }

  groups
}

fn sorted_union(groups: Set<DocketId>, others: [DocketId]) -> List<DocketId> {
  claim every group: DocketId {
    result.has(group) == (groups.has(group) or others.has(group))
  }

  claim result.all_distinct(group => group)

  groups.union(Set.of(others)).keys().sorted()
}

fn Lineage.check_sequence_is_free(self, dockets: DocketList, groups: [DocketId], key: FilingKey)
    fails Reason {
  proved require @keeps_courts_apart(dockets) and @comes_before(key)
  proved require every group in groups { dockets.all.get(group)?.court == key.court }
  claim fails == any group in groups { @histories[group].has(key.sequence) }
  claim if succeeds {
    groups.all(group => @histories[group].is_before(key.sequence))
  }

  for at, group in groups {
    invariant every done in groups[..at] { @histories[done].is_before(key.sequence) }

    if @histories[group].entries.last() is some(last) and last.sequence == key.sequence {
      fail Reason.sequence_taken(group, @accepted[last.filing].filing.key)
    }
  }
}

fn numbers_where(notices: [Notice], is_chosen: [Bool]) -> Set<Int> {
  proved require is_chosen.size == notices.size

  var numbers = Set<Int>()
  for at, notice in notices {
    if is_chosen[at] { numbers.add(notice.number) }
  }

  numbers
}

fn Lineage.moves(self, dockets: DocketList, court: Str, events: [Event]) -> List<Move> {
  proved require are_groups(@roster.leads, dockets)
  spec order = Order { before: @roster.leads, events, dockets, court }
  claim succeeds == order.is_possible()
  claim if succeeds { are_moves(result, order) }
  claim if succeeds and events.is_empty() { result.is_empty() }

  var moves = List<Move>()
  if events.is_empty() { return moves }

  for docket, to in leads_after(@roster.leads, events, dockets, court) {
    if to != @roster.leads[docket] { moves.push(Move { docket, from: @roster.leads[docket], to }) }
  }

  moves
}

// An order belongs to the group that it adds to, or else the one that it takes from. Any other
// filing belongs where it was mailed, by preference to a group that has members, or once had.
fn Lineage.home(self, moves: [Move], mailed_groups: [DocketId]) -> DocketId {
  proved require not mailed_groups.is_empty()
    and mailed_groups.all(group => group < @roster.leads.size)
  claim mailed_groups.has(result) or is_changed(moves, result)
  claim if moves.is_empty() {
    every group in mailed_groups { @is_preferred(result, group) }
  }

  joined = moves.filter(move => move.to != move.docket).map(move => move.to)
  joined.min()
    else moves.map(move => move.from).min()
    else mailed_groups.min_by(group => @roster.preference(group))
    else never
}
