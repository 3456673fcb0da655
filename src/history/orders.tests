// Each docket is named for its id. 0 leads 1, 2 leads 3, and 4 is on its own.
fn after(events: [Event]) -> List<DocketId> {
  dockets = DocketList.parse("c|0\nc|1\nc|2\nc|3\nc|4")
  leads_after([0, 0, 2, 2, 4], events, dockets, "c")
}

test "a docket is consolidated, severed or reassigned" {
  expect after([:consolidation("4", "0")]) == [0, 0, 2, 2, 0]
  expect after([:severance("1", each(none, "0"))]) == [0, 1, 2, 2, 4]
  expect after([:new_lead("1", each(none, "0"), "2")]) == [0, 2, 2, 2, 4]
}

test "a new judge, or a consolidation that's repeated, changes nothing" {
  expect after([:new_judge(each(none, "1", "9"), "Judge Lee"), :consolidation("1", "0")])
    == [0, 0, 2, 2, 4]
}

test "a lead takes its members with it, unless the order says otherwise" {
  expect after([:consolidation("2", "0")]) == [0, 0, 0, 0, 4]
  expect after([:consolidation("3", "0"), :consolidation("2", "0")]) == [0, 0, 0, 0, 4]
  expect after([:consolidation("2", "0"), :severance("3", none)]) == [0, 0, 0, 3, 4]
}

test "one order can sever a docket and consolidate it, in either order" {
  expect after([:severance("1", "0"), :consolidation("1", "2")]) == [0, 2, 2, 2, 4]
  expect after([:consolidation("1", "2"), :severance("1", "0")]) == [0, 2, 2, 2, 4]
}

test "an order that contradicts the groups is refused" {
  expect after([:consolidation("9", "0")]) fails Conflict.unlisted("9")
  expect after([:severance(each("0", "4"), none)]) fails Conflict.not_joined(_)
  expect after([:new_lead("4", "0", "2")]) fails Conflict.not_joined(4)
  expect after([:severance("1", "2")]) fails Conflict.other_lead(1, 2, 0)
  expect after([:new_lead("1", "4", "2")]) fails Conflict.other_lead(1, 4, 0)
  expect after([:consolidation("1", "2")]) fails Conflict.already_joined(1, 0)
  expect after([:consolidation("4", "0"), :consolidation("4", "2")]) fails Conflict.two_leads(4)
  expect after([:consolidation("4", "1")]) fails Conflict.lead_is_member(1, 0)
}

test "dockets can't lead each other" {
  expect after([:consolidation("0", "2"), :consolidation("2", "0")]) fails :lead_is_member(_, _)
  expect after([:consolidation("0", "1")]) fails :lead_is_member(_, _)
}

test "a reassignment can make a member the lead of its group" {
  expect after([:new_lead("0", none, "1")]) == [1, 1, 2, 2, 4]
}
