// The two records that are kept for each docket. Their fields can only be changed here, so the
// rules on them hold wherever they're shown.
pub module

import ./dockets { DocketId }

// A docket is joined to `lead` from the sequence number `joined` up to, but not including, `left`.
pub data Stay { lead: DocketId, joined: Int, left: Int? = none }

spec fn Stay.covers(self, sequence: Int) -> Bool {
  @joined <= sequence and if @left is some(left) { sequence < left } else { true }
}

// The leads that one docket has been joined to, oldest first.
pub type Memberships { pub readonly stays: List<Stay> = [] }
  claim every stay in @stays { stay.covers(stay.joined) }
  claim every j in 0..@stays.size {
    every i in 0..j { @stays[i].left is some(left) and left <= @stays[j].joined }
  }

// At no sequence number is a docket joined to two leads.
pub proof fn never_joined_twice(memberships: Memberships, sequence: Int, i: Size, j: Size) {
  require i < j < memberships.stays.size
  claim not (memberships.stays[i].covers(sequence) and memberships.stays[j].covers(sequence))
}

pub fn Memberships.new() -> Memberships { Memberships {} }

pub fn Memberships.lead(self) -> DocketId? {
  stay = try @stays.last()
  if stay.left is none { stay.lead } else { none }
}

pub spec fn Memberships.has_joined(self, lead: DocketId) -> Bool {
  @stays.any(stay => stay.lead == lead)
}

pub spec fn Memberships.was_joined(self, lead: DocketId, sequence: Int) -> Bool {
  @stays.any(stay => stay.lead == lead and stay.covers(sequence))
}

// Whether both show the same leads at every sequence number before this one.
pub spec fn Memberships.agrees_before(self, other: Memberships, sequence: Int) -> Bool {
  every earlier: Int {
    every id: DocketId {
      if earlier < sequence { @was_joined(id, earlier) == other.was_joined(id, earlier) }
    }
  }
}

pub spec fn Memberships.last_change(self) -> Int? {
  stay = try @stays.last()
  stay.left else stay.joined
}

// Leaves the current lead, if there is one, and joins `lead`, unless that's none.
pub fn Memberships.change_lead(edit self, sequence: Int, lead: DocketId?) {
  require if @stays.last() is some(last) { (last.left else last.joined) < sequence }
  proved require if @last_change() is some(last) { last < sequence }
  claim if (old self).lead() != lead { @last_change() == sequence }
  claim @lead() == lead

  // What's shown of any earlier sequence number stays as it was.
  claim @agrees_before(old self, sequence)

  claim every stay in @stays {
    stay.lead == lead and stay.joined == sequence
      or any was in old @stays { was.lead == stay.lead and was.joined == stay.joined }
  }

  claim every id: DocketId { @has_joined(id) == ((old self).has_joined(id) or lead == id) }

  if @lead() is not none { @stays[@stays.size - 1].left = sequence }
  if lead is some(id) { @stays.push(Stay { lead: id, joined: sequence }) }
}

// `filing` is a position in the list of accepted filings.
pub data Entry { sequence: Int, filing: Size }

// The filings of the group that a docket leads, and those that it had while it was on its own.
pub type History { pub readonly entries: List<Entry> = [] }
  claim every j in 0..@entries.size {
    every i in 0..j { @entries[i].sequence < @entries[j].sequence }
  }

pub fn History.new() -> History { History {} }

pub spec fn History.is_before(self, sequence: Int) -> Bool {
  every entry in @entries { entry.sequence < sequence }
}

pub spec fn History.has(self, sequence: Int) -> Bool {
  any entry in @entries { entry.sequence == sequence }
}

pub fn History.add(edit self, entry: Entry) {
  require if @entries.last() is some(last) { last.sequence < entry.sequence }
  proved require @is_before(entry.sequence)
  claim @entries == old @entries + [entry]

  @entries.push(entry)
}

// Returns the entries that were filed during a member's stay in this group.
pub fn History.during(self, stay: Stay) -> [Entry] {
  claim every entry in @entries { result.has(entry) == stay.covers(entry.sequence) }

  rest = @entries[@entries.partition_point(entry => entry.sequence < stay.joined)..]
  left = stay.left else return rest
  rest[..rest.partition_point(entry => entry.sequence < left)]
}
