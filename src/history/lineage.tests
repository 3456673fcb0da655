import random
import ./notices { Statement }
import ./timelines { Stay }

// Each docket is named for its id.
fn four_dockets() -> DocketList { DocketList.parse("c|0\nc|1\nc|2\nc|3") }

fn notice(docket: Str, sequence: Int, events: List<Event> = [], document: Int = 1) -> Notice {
  key = FilingKey { court: "c", sequence, document: [document] }
  Notice { number: 0, docket, key, statements: [Statement { mailed_under: docket, events }] }
}

fn rebuilt(notices: [Notice]) -> Lineage {
  var numbered = copy notices
  for at in 0..numbered.size { numbered[at].number = at + 1 }
  rebuild(four_dockets(), numbered)
}

fn Lineage.sequences(self, group: DocketId) -> List<Int> {
  @histories[group].entries.map(entry => entry.sequence)
}

test "a member's filings belong to the lead only while it's joined" {
  lineage = rebuilt([
    notice("1", 50),
    notice("1", 40, [:severance("1", none)]),
    notice("1", 30),
    notice("1", 20, [:consolidation("1", "0")]),
    notice("1", 10),
  ])
  expect lineage.accepted.map(it => it.placement.home) == [1, 0, 0, 0, 1]
  expect lineage.memberships[1].stays == [Stay { lead: 0, joined: 20, left: 40 }]
  expect lineage.sequences(0) == [20, 30, 40]
}

test "a reassignment belongs to the new group, and the old one refers to it" {
  lineage = rebuilt([
    notice("1", 10, [:consolidation("1", "0")]),
    notice("0", 20, [:new_lead("1", "0", "2")]),
  ])
  expect lineage.accepted[1].placement.home == 2
  expect lineage.sequences(0) == [10, 20] and lineage.sequences(2) == [20]
}

test "the lead's copy stands for the filing, and copies from outside the group are marked" {
  lineage = rebuilt([
    notice("2", 10, [:consolidation("2", "1")]),
    notice("9", 20),
    notice("0", 20),
    notice("2", 20),
    notice("1", 20),
  ])
  expect lineage.accepted[1].placement
    == Placement { home: 1, moves: [], groups: [0, 1], original: 3, strays: Set.of([2, 3]) }
}

test "a sequence number is used once in a group, but another group may have it too" {
  lineage = rebuilt([
    notice("1", 10, [:consolidation("1", "0")]),
    notice("1", 20, document: 5),
    notice("0", 20, document: 4),
    notice("2", 20, document: 6),
  ])
  expect lineage.rejected.map(it => it.reason) == [:sequence_taken(0, notice("0", 20, [], 4).key)]
  expect lineage.sequences(0) == [10, 20] and lineage.sequences(2) == [20]
}

test "a docket can't move twice at one sequence number" {
  lineage = rebuilt([
    notice("0", 10, [:consolidation("1", "0")], document: 1),
    notice("2", 10, [:new_lead("1", "0", "2")], document: 2),
  ])
  expect lineage.rejected[0].reason is :sequence_taken(0, _)
  expect lineage.memberships[1].stays == [Stay { lead: 0, joined: 10 }]
}

test "an order that's rejected changes nothing" {
  lineage = rebuilt([notice("0", 10, [:consolidation("1", "0"), :severance("2", none)])])
  expect lineage.rejected[0].reason == :impossible_order(:not_joined(2))
  expect lineage.memberships[1].stays.is_empty() and lineage.sequences(0).is_empty()
}

test "a filing needs a copy under a listed docket" {
  expect rebuilt([notice("9", 10)]).rejected[0].reason == :unlisted_docket
}

// Generated mailboxes use few dockets and numbers, so that notices often collide. Docket 4 isn't
// listed.
type Small = Int where 0 <= it <= 4
type Sequence = Int where 0 <= it <= 9
type Act = plain | join(Small, Small) | leave(Small) | move(Small, Small)
data Mail { docket: Small, sequence: Sequence, is_second_document: Bool, act: Act }

fn Mail.notice(self) -> Notice {
  events: List<Event> = match @act {
    :plain => []
    :join(member, lead) => [:consolidation("{member}", "{lead}")]
    :leave(member) => [:severance("{member}", none)]
    :move(member, lead) => [:new_lead("{member}", none, "{lead}")]
  }

  notice("{@docket}", @sequence, events, if @is_second_document { 2 } else { 1 })
}

// The leads that the clerk would see for a docket at a sequence number.
fn Lineage.leads_at(self, docket: DocketId, sequence: Int) -> List<DocketId> {
  @memberships[docket].stays
    .filter(stay => stay.joined <= sequence < (stay.left else 100))
    .map(stay => stay.lead)
}

test "the spec's rules hold for any mailbox" (mailbox: List<Mail>) {
  lineage = rebuilt(mailbox.map(mail => mail.notice()))
  filings = lineage.accepted.map(it => it.filing) + lineage.rejected.map(it => it.filing)

  expect filings.flat_map(filing => filing.copies.map(it => it.number)).sorted()
    == List.filled_by(mailbox.size, at => at + 1)

  places = List.filled_by(mailbox.size, at => {
    filings.find_where(filing => filing.copies.any(it => it.number == at + 1))
  })

  for i, a in mailbox {
    for j, b in mailbox {
      expect (places[i] == places[j])
        == (a.sequence == b.sequence and a.is_second_document == b.is_second_document)
    }
  }

  for at, accepted in lineage.accepted {
    entry = Entry { sequence: accepted.filing.key.sequence, filing: at }
    expect lineage.histories[accepted.placement.home].entries.has(entry)
  }

  for docket in 0..4 {
    sequences = lineage.sequences(docket)
    for at in 1..sequences.size { expect sequences[at - 1] < sequences[at] }
    for sequence in 0..10 {
      leads = lineage.leads_at(docket, sequence)
      expect leads.size <= 1 and not leads.has(docket)
      for lead in leads { expect lineage.leads_at(lead, sequence).is_empty() }
    }
  }
}

test "the order of the mail doesn't change the history" (mailbox: List<Mail>, seed: u32) {
  notices = mailbox.map(mail => mail.notice())
  var shuffled = copy notices, rng = random.new(seed)
  rng.shuffle(edit shuffled)
  (a, b) = (rebuilt(notices), rebuilt(shuffled))

  expect a.accepted.map(it => (it.filing.key, it.placement.home))
    == b.accepted.map(it => (it.filing.key, it.placement.home))
  for docket in 0..4 {
    expect a.memberships[docket].stays == b.memberships[docket].stays
    expect a.histories[docket].entries == b.histories[docket].entries
  }
}

// A plain model of one filing, in which `lead_of` has only the members. Returns false if the
// filing is a contradiction.
fn model_step(edit lead_of: Map<Int, Int>, mail: Mail) -> Bool {
  if mail.docket == 4 { return false }
  (member, lead) = match mail.act {
    :plain => return true
    :leave(leaver) => return lead_of.swap_remove(leaver) is not none
    :join(joiner, target) | :move(joiner, target) => (joiner, target)
  }

  if member == 4 or lead == 4 { return false }
  if mail.act is :join(_, _) {
    if lead_of.has(lead) or (lead_of.get(member) else lead) != lead { return false }
  } else if (lead_of.get(lead) else member) != member and lead != member {
    return false
  }

  for docket in 0..4 {
    if docket == member or lead_of.get(docket) == member { lead_of[docket] = lead }
  }

  _ = lead_of.swap_remove(lead)
  true
}

test "memberships match a plain model" (mailbox: List<Mail>) {
  lineage = rebuilt(List.filled_by(mailbox.size, at => {
    var next = mailbox[at].notice()
    next.key.sequence = at - mailbox.size
    next
  }))

  var lead_of = Map<Int, Int>()
  for at, mail in mailbox {
    sequence = at - mailbox.size
    expect model_step(edit lead_of, mail)
      == lineage.accepted.any(it => it.filing.key.sequence == sequence)
    for docket in 0..4 {
      expect lineage.leads_at(docket, sequence).first() == lead_of.get(docket)
    }
  }
}
