import random
import ./drawn
import ./notices { Statement }
import ./stamps { is_stamped }
import ./timelines { Stay }

// Each docket is named for its id.
fn four_dockets() -> DocketList { DocketList.parse("c|0\nc|1\nc|2\nc|3") }

fn notice(docket: Str, sequence: Int, events: List<Event> = [], document: Int = 1) -> Notice {
  key = FilingKey { court: "c", sequence, document: [document] }
  Notice { number: 0, docket, key, statements: [Statement { mailed_under: docket, events }] }
}

fn rebuilt(notices: [Notice], dockets: DocketList = four_dockets()) -> Lineage {
  var numbered = copy notices
  for at in 0..numbered.size { numbered[at].number = at + 1 }
  rebuild(dockets, numbered)
}

fn Lineage.sequences(self, group: DocketId) -> List<Int> {
  @histories[group].entries.map(entry => entry.sequence)
}

test "a member's filings belong to the lead only while it's joined" {
  lineage = rebuilt([
    notice("1", 50),
    notice("1", 40, [:severance("1", none)]),
    notice("1", 30),
    notice("1", 20, [:consolidation("1", "0")]),
    notice("1", 10),
  ])
  expect lineage.accepted.map(it => it.placement.home) == [1, 0, 0, 0, 1]
  expect lineage.roster.memberships[1].stays == [Stay { lead: 0, joined: 20, left: 40 }]
  expect lineage.sequences(0) == [20, 30, 40]
}

test "a reassignment belongs to the new group, and the old one refers to it" {
  lineage = rebuilt([
    notice("1", 10, [:consolidation("1", "0")]),
    notice("0", 20, [:new_lead("1", "0", "2")]),
  ])
  expect lineage.accepted[1].placement.home == 2
  expect lineage.sequences(0) == [10, 20] and lineage.sequences(2) == [20]
}

test "the lead's copy stands for the filing, and copies from outside the group are marked" {
  lineage = rebuilt([
    notice("2", 10, [:consolidation("2", "1")]),
    notice("9", 20),
    notice("0", 20),
    notice("2", 20),
    notice("1", 20),
  ])
  expect lineage.accepted[1].placement
    == Placement { home: 1, moves: [], groups: [0, 1], original: 3, strays: Set.of([2, 3]) }
}

test "a sequence number is used once in a group, but another group may have it too" {
  lineage = rebuilt([
    notice("1", 10, [:consolidation("1", "0")]),
    notice("1", 20, document: 5),
    notice("0", 20, document: 4),
    notice("2", 20, document: 6),
  ])
  expect lineage.rejected.map(it => it.reason) == [:sequence_taken(0, notice("0", 20, [], 4).key)]
  expect lineage.sequences(0) == [10, 20] and lineage.sequences(2) == [20]
}

test "a docket can't move twice at one sequence number" {
  lineage = rebuilt([
    notice("0", 10, [:consolidation("1", "0")], document: 1),
    notice("2", 10, [:new_lead("1", "0", "2")], document: 2),
  ])
  expect lineage.rejected[0].reason is :sequence_taken(0, _)
  expect lineage.roster.memberships[1].stays == [Stay { lead: 0, joined: 10 }]
}

test "an order that's rejected changes nothing" {
  lineage = rebuilt([notice("0", 10, [:consolidation("1", "0"), :severance("2", none)])])
  expect lineage.rejected[0].reason == :impossible_order(:not_joined(2))
  expect lineage.roster.memberships[1].stays.is_empty() and lineage.sequences(0).is_empty()
}

test "a filing needs a copy under a listed docket" {
  expect rebuilt([notice("9", 10)]).rejected[0].reason == :unlisted_docket
}

// Generated mailboxes use few dockets and numbers, so that notices often collide. Docket 4 isn't
// listed.
type Small = Int where 0 <= it <= 4
type Sequence = Int where 0 <= it <= 9
type Act = plain | join(Small, Small) | leave(Small) | move(Small, Small)
data Mail { docket: Small, sequence: Sequence, is_second_document: Bool, act: Act }

fn Mail.notice(self) -> Notice {
  events: List<Event> = match @act {
    :plain => []
    :join(member, lead) => [:consolidation("{member}", "{lead}")]
    :leave(member) => [:severance("{member}", none)]
    :move(member, lead) => [:new_lead("{member}", none, "{lead}")]
  }

  notice("{@docket}", @sequence, events, if @is_second_document { 2 } else { 1 })
}

// The leads that the clerk would see for a docket at a sequence number.
fn Lineage.leads_at(self, docket: DocketId, sequence: Int) -> List<DocketId> {
  @roster.memberships[docket].stays
    .filter(stay => stay.joined <= sequence < (stay.left else 100))
    .map(stay => stay.lead)
}

fn expect_the_rules(mailbox: [Notice], dockets: DocketList) {
  lineage = rebuilt(mailbox, dockets)
  filings = lineage.accepted.map(it => it.filing) + lineage.rejected.map(it => it.filing)
  numbers = filings.map(filing => (filing.copies + filing.replaced).map(it => it.number))

  expect numbers.flat_map(it => it).sorted() == List.filled_by(mailbox.size, at => at + 1)

  places = List.filled_by(mailbox.size, at => numbers.find_where(it => it.has(at + 1)))

  for i, a in mailbox {
    for j, b in mailbox {
      expect (places[i] == places[j])
        == (a.key.court == b.key.court
          and a.key.sequence == b.key.sequence
          and a.key.document == b.key.document)
    }
  }

  for at, accepted in lineage.accepted {
    entry = Entry { sequence: accepted.filing.key.sequence, filing: at }
    expect lineage.histories[accepted.placement.home].entries.has(entry)
  }

  last = mailbox.map(it => it.key.sequence).max() else 0
  for docket in 0..dockets.all.size {
    sequences = lineage.sequences(docket)
    for at in 1..sequences.size { expect sequences[at - 1] < sequences[at] }
    for sequence in 0..=last {
      leads = lineage.leads_at(docket, sequence)
      expect leads.size <= 1 and not leads.has(docket)
      for lead in leads { expect lineage.leads_at(lead, sequence).is_empty() }
    }
  }
}

fn expect_one_history(notices: [Notice], dockets: DocketList, seed: u32) {
  var shuffled = copy notices, rng = random.new(seed)
  rng.shuffle(edit shuffled)
  (a, b) = (rebuilt(notices, dockets), rebuilt(shuffled, dockets))

  expect a.accepted.map(it => (it.filing.key, it.placement.home))
    == b.accepted.map(it => (it.filing.key, it.placement.home))
  for docket in 0..dockets.all.size {
    expect a.roster.memberships[docket].stays == b.roster.memberships[docket].stays
    expect a.histories[docket].entries == b.histories[docket].entries
  }
}

test "the spec's rules hold for any mailbox" (mailbox: List<Mail>) {
  expect_the_rules(mailbox.map(mail => mail.notice()), four_dockets())
}

test "the order of the mail doesn't change the history" (mailbox: List<Mail>, seed: u32) {
  expect_one_history(mailbox.map(mail => mail.notice()), four_dockets(), seed)
}

fn two_courts() -> DocketList { DocketList.parse(drawn.docket_list()) }

fn long_mailbox(seed: u32) -> List<Notice> { drawn.ready_made(drawn.mailbox(seed)) }

test "the spec's rules hold for a long mailbox from two courts" (seed: u32) {
  expect_the_rules(long_mailbox(seed), two_courts())
}

test "the order of the mail doesn't change a long history" (seed: u32, order: u32) {
  expect_one_history(long_mailbox(seed), two_courts(), order)
}

test "one court's mail doesn't change another's history" (seed: u32) {
  (dockets, notices) = (two_courts(), long_mailbox(seed))
  both = rebuilt(notices, dockets)
  for court in drawn.courts {
    alone = rebuilt(notices.filter(it => it.key.court == court), dockets)
    for id, docket in dockets.all {
      if docket.court != court { continue }
      expect both.roster.memberships[id].stays == alone.roster.memberships[id].stays
      expect both.sequences(id) == alone.sequences(id)
    }
  }
}

test "the long mailboxes reach the cases that they're drawn for" {
  var late = List<Accepted>(), rejected = List<Rejected>(), shared_numbers = 0
  for seed in 0..24 {
    lineage = rebuilt(long_mailbox(u32(seed)), two_courts())
    late.append(lineage.accepted.filter(it => it.filing.key.sequence > 10))
    rejected.append(lineage.rejected)
    numbers = lineage.accepted.map(it => (it.filing.key.sequence, it.filing.key.document))
    shared_numbers += numbers.size - Set.of(numbers).size
  }

  orders = late.filter(it => not it.placement.moves.is_empty())
  expect shared_numbers >= 10
  expect orders.count(it => it.placement.moves.size > 1 and it.ruling.events.size > 1) >= 10
  expect orders.count(it => it.filing.copies.any(notice => {
    notice.statements.any(
      said => said.mailed_under != notice.docket and said.resolved() != said.events
    )
  })) >= 10

  expect late.count(it => it.ruling.is_unclear) >= 5
  expect late.count(it => it.ruling.has_withdrawn_order and it.filing.copies.size > 1) >= 10
  expect rejected.count(it => it.reason is :sequence_taken(_, _)) >= 10
}

// A plain model of one filing, in which `lead_of` has only the members. Returns false if the
// filing is a contradiction.
fn model_step(edit lead_of: Map<Int, Int>, mail: Mail) -> Bool {
  if mail.docket == 4 { return false }
  (member, lead) = match mail.act {
    :plain => return true
    :leave(leaver) => return lead_of.swap_remove(leaver) is not none
    :join(joiner, target) | :move(joiner, target) => (joiner, target)
  }

  if member == 4 or lead == 4 { return false }
  if mail.act is :join(_, _) {
    if lead_of.has(lead) or (lead_of.get(member) else lead) != lead { return false }
  } else if (lead_of.get(lead) else member) != member and lead != member {
    return false
  }

  for docket in 0..4 {
    if docket == member or lead_of.get(docket) == member { lead_of[docket] = lead }
  }

  _ = lead_of.swap_remove(lead)
  true
}

test "memberships match a plain model" (mailbox: List<Mail>) {
  lineage = rebuilt(List.filled_by(mailbox.size, at => {
    var next = mailbox[at].notice()
    next.key.sequence = at - mailbox.size
    next
  }))

  var lead_of = Map<Int, Int>()
  for at, mail in mailbox {
    sequence = at - mailbox.size
    expect model_step(edit lead_of, mail)
      == lineage.accepted.any(it => it.filing.key.sequence == sequence)
    for docket in 0..4 {
      expect lineage.leads_at(docket, sequence).first() == lead_of.get(docket)
    }
  }
}

fn long_corrections(seed: u32, clerk: u32) -> List<Correction> {
  drawn.fixes(drawn.mailbox(seed), clerk).map(fix => fix.ready_made())
}

// All that the report is printed from, for one court.
fn Lineage.shown_for(self, court: Str) -> (List<Accepted>, List<Rejected>) {
  (
    @accepted.filter(it => it.filing.key.court == court),
    @rejected.filter(it => it.filing.key.court == court),
  )
}

test "a correction changes nothing before its filing, or in another court" (
  seed: u32,
  clerk: u32,
  choice: u8,
) {
  (dockets, notices, all) = (two_courts(), long_mailbox(seed), long_corrections(seed, clerk))
  if all.is_empty() { return }
  var others = copy all
  key = others.remove(choice % all.size).key
  (a, b) = (rebuild(dockets, notices, all), rebuild(dockets, notices, others))
  for id, docket in dockets.all {
    if docket.court == key.court {
      for sequence in 0..key.sequence {
        expect a.leads_at(id, sequence) == b.leads_at(id, sequence)
      }
    } else {
      expect a.roster.memberships[id].stays == b.roster.memberships[id].stays
      expect a.sequences(id) == b.sequences(id)
      expect a.shown_for(docket.court) == b.shown_for(docket.court)
    }
  }
}

test "the order of the corrections doesn't change who was joined when" (
  seed: u32,
  clerk: u32,
  order: u32,
) {
  (dockets, notices, all) = (two_courts(), long_mailbox(seed), long_corrections(seed, clerk))
  var shuffled = copy all, rng = random.new(order)
  rng.shuffle(edit shuffled)
  (a, b) = (rebuild(dockets, notices, all), rebuild(dockets, notices, shuffled))
  for id in 0..dockets.all.size {
    expect a.roster.memberships[id].stays == b.roster.memberships[id].stays
  }
}

test "the drawn corrections reach the cases that they're drawn for" {
  var accepted = List<Accepted>(), rejected = List<Rejected>(), unmatched = 0
  for seed in 0..24 {
    lineage =
      rebuild(two_courts(), long_mailbox(u32(seed)), long_corrections(u32(seed), u32(seed + 99)))
    accepted.append(lineage.accepted.filter(it => not it.filing.corrections.is_empty()))
    rejected.append(lineage.rejected.filter(it => it.ruling.is_corrected))
    unmatched += lineage.unmatched.size
  }

  stamped = accepted.filter(it => it.filing.copies.any(notice => is_stamped(notice)))
  expect accepted.count(it => it.ruling.is_corrected and it.ruling.events.size > 1) >= 10
  expect stamped.count(it => it.ruling.has_withdrawn_order) >= 5
  expect stamped.count(it => not it.placement.moves.is_empty()) >= 5
  expect rejected.count(it => it.reason is :impossible_order(_)) >= 10
  expect unmatched >= 10
}

fn mended_mailbox(seed: u32) -> List<Notice> { drawn.ready_made(drawn.remailed(seed)) }

test "the spec's rules hold where notices are mailed again, in any order" (seed: u32, order: u32) {
  expect_the_rules(mended_mailbox(seed), two_courts())
  expect_one_history(mended_mailbox(seed), two_courts(), order)
}

test "the mended mailboxes reach the cases that they're drawn for" {
  var accepted = List<Accepted>(), rejected = List<Rejected>()
  for seed in 0..24 {
    lineage = rebuilt(mended_mailbox(u32(seed)), two_courts())
    accepted.append(
      lineage.accepted.filter(it => it.filing.replaced.any(notice => notice.may_order()))
    )
    rejected.append(lineage.rejected.filter(it => not it.filing.replaced.is_empty()))
  }

  withdrawn = accepted.filter(it => it.ruling.has_withdrawn_order)
  expect accepted.count(it => not it.placement.moves.is_empty()) >= 10
  expect accepted.count(it => it.filing.replaced.size > 1) >= 10
  expect withdrawn.count(it => not it.filing.copies.any(notice => is_stamped(notice))) >= 5
  expect rejected.count(it => it.reason is :impossible_order(_)) >= 10
}
