import ./notices { Event }
import ./timelines { Stay }

// Each docket is named for its id.
fn four_dockets() -> DocketList { DocketList.parse("c|0\nc|1\nc|2\nc|3") }

fn notice(docket: Str, sequence: Int, events: List<Event> = [], document: Int = 1) -> Notice {
  key = FilingKey { court: "c", sequence, document: [document] }
  Notice { number: 0, docket, key, events }
}

fn rebuilt(notices: [Notice]) -> Lineage {
  var numbered = copy notices
  for at in 0..numbered.size { numbered[at].number = at + 1 }
  rebuild(four_dockets(), numbered)
}

fn Lineage.sequences(self, group: DocketId) -> List<Int> {
  @histories[group].entries.map(entry => entry.sequence)
}

test "a member's filings belong to the lead only while it's joined" {
  lineage = rebuilt([
    notice("1", 50),
    notice("1", 40, [:severance("1", none)]),
    notice("1", 30),
    notice("1", 20, [:consolidation("1", "0")]),
    notice("1", 10),
  ])
  expect lineage.accepted.map(it => it.placement.home) == [1, 0, 0, 0, 1]
  expect lineage.memberships[1].stays == [Stay { lead: 0, joined: 20, left: 40 }]
  expect lineage.sequences(0) == [20, 30, 40]
}

test "a reassignment belongs to the new group, and the old one refers to it" {
  lineage = rebuilt([
    notice("1", 10, [:consolidation("1", "0")]),
    notice("0", 20, [:new_lead("1", "0", "2")]),
  ])
  expect lineage.accepted[1].placement.home == 2
  expect lineage.sequences(0) == [10, 20] and lineage.sequences(2) == [20]
}

test "the lead's copy stands for the filing, and copies from outside the group are marked" {
  lineage = rebuilt([
    notice("2", 10, [:consolidation("2", "1")]),
    notice("9", 20),
    notice("0", 20),
    notice("2", 20),
    notice("1", 20),
  ])
  expect lineage.accepted[1].placement
    == Placement { home: 1, moves: [], groups: [0, 1], original: 3, strays: [2, 3] }
}

test "a sequence number is used once in a group, but another group may have it too" {
  lineage = rebuilt([
    notice("1", 10, [:consolidation("1", "0")]),
    notice("1", 20, document: 5),
    notice("0", 20, document: 4),
    notice("2", 20, document: 6),
  ])
  expect lineage.rejected.map(it => it.reason) == [:sequence_taken(0, notice("0", 20, [], 4).key)]
  expect lineage.sequences(0) == [10, 20] and lineage.sequences(2) == [20]
}

test "a docket can't move twice at one sequence number" {
  lineage = rebuilt([
    notice("0", 10, [:consolidation("1", "0")], document: 1),
    notice("2", 10, [:new_lead("1", "0", "2")], document: 2),
  ])
  expect lineage.rejected[0].reason is :sequence_taken(0, _)
  expect lineage.memberships[1].stays == [Stay { lead: 0, joined: 10 }]
}

test "an order that's rejected changes nothing" {
  lineage = rebuilt([notice("0", 10, [:consolidation("1", "0"), :severance("2", none)])])
  expect lineage.rejected[0].reason == :impossible_order(:not_joined(2))
  expect lineage.memberships[1].stays.is_empty() and lineage.sequences(0).is_empty()
}

test "a filing needs a copy under a listed docket" {
  expect rebuilt([notice("9", 10)]).rejected[0].reason == :unlisted_docket
}
