// Who is joined to whom, and who has been.
pub module

must only panic explicitly

import ./dockets { DocketId }
import ./timelines { Memberships }

// A docket's change of group. A docket that's on its own is its own group.
pub data Move { docket: DocketId, from: DocketId, to: DocketId }

// Each list has an item for each listed docket.
pub type Roster {
  pub readonly memberships: List<Memberships>,
  pub readonly leads: List<DocketId>,  // A docket that isn't a member is its own lead.
  has_led: List<Bool>,
  member_counts: List<Int>,
}
  claim @memberships.size == @leads.size
  claim @has_led.size == @leads.size and @member_counts.size == @leads.size
  // Later filings are placed by the last three lists. They agree with the stays that are printed.
  claim every docket, lead in @leads {
    @memberships[docket].lead() == if lead == docket { none } else { lead }
  }
  claim every group, count in @member_counts {
    count == @memberships.count(it => it.lead() == group)
  }
  claim every group, has_led in @has_led { has_led == @memberships.any(it => it.has_joined(group)) }

// Each of `count` dockets begins on its own.
pub fn Roster.new(count: Size) -> Roster {
  Roster {
    memberships: List.filled(count, Memberships.new()),
    leads: List.filled_by(count, docket => docket),
    has_led: List.filled(count, false),
    member_counts: List.filled(count, 0),
  }
}

// Returns a key that's least for a group that has members, and then for one that once had.
pub fn Roster.preference(self, group: DocketId) -> (Bool, Bool, DocketId) {
  proved require group < @leads.size
  claim result == (not @has_members(group), not @ever_led(group), group)

  (@member_counts[group] == 0, not @has_led[group], group)
}

// Makes one filing's moves.
pub fn Roster.apply(edit self, moves: [Move], sequence: Int) {
  proved require moves.all_distinct(move => move.docket)
  proved require moves.all(move => @allows(move, sequence))
  claim @follows(old self, moves, sequence)

  for at, Move { docket, from, to } in moves {
    invariant @follows(old self, moves[..at], sequence)

    @memberships[docket].change_lead(sequence, if to == docket { none } else { to })
    @leads[docket] = to
    if from != docket { @member_counts[from] -= 1 }
    if to != docket {
      @member_counts[to] += 1
      @has_led[to] = true
    }
  }
}

pub spec fn Roster.has_members(self, group: DocketId) -> Bool {
  @memberships.any(it => it.lead() == group)
}

pub spec fn Roster.ever_led(self, group: DocketId) -> Bool {
  @memberships.any(it => it.has_joined(group))
}

// Whether a move starts where its docket is, goes elsewhere, and is later than the docket's last.
pub spec fn Roster.allows(self, move: Move, sequence: Int) -> Bool {
  @leads.get(move.docket) == move.from
    and move.from < @leads.size
    and move.to < @leads.size
    and move.from != move.to
    and if @memberships[move.docket].last_change() is some(last) { last < sequence }
}

// Whether it differs from `was` by just these moves, made at this sequence number.
pub spec fn Roster.follows(self, was: Roster, moves: [Move], sequence: Int) -> Bool {
  @leads.size == was.leads.size
    and moves.all(move => @leads.get(move.docket) == move.to)
    and every docket, memberships in @memberships {
      memberships.agrees_before(was.memberships[docket], sequence)
        and if moves.any(move => move.docket == docket) {
          memberships.last_change() == sequence and every stay in memberships.stays {
            stay.joined == sequence and stay.lead == @leads[docket]
              or was.memberships[docket].stays.any(
                it => it.lead == stay.lead and it.joined == stay.joined
              )
          }
        } else {
          identical(memberships, was.memberships[docket]) and @leads[docket] == was.leads[docket]
        }
    }
}
