// Which docket "this case" means, by the dockets that its copies were mailed under.
import server/scenarios { CommandResult }
import ./running { Copies, Listed, Outcome, order, outcome_of, run_orders, with_tool }

fn members_among(copies: Copies) -> List<Int> { [102, 103].filter(docket => copies.has(docket)) }

test "severing this case is left to the clerk if two members have a copy" with scenarios {
  orders = [
    order("ORDER: #102 and #103 are consolidated into #101.", [101]),
    order("ORDER: This case is severed from #101.", [101, 102, 103]),
  ]
  stdout = """
    Group led by nysd 1:24-cv-00101
      Member 1:24-cv-00102
        joined at 10, still joined: 2 entries while joined, 10 to 20
      Member 1:24-cv-00103
        joined at 10, still joined: 2 entries while joined, 10 to 20
      Sequence 10, document 1
        consolidation: 1:24-cv-00102 joins 1:24-cv-00101
        consolidation: 1:24-cv-00103 joins 1:24-cv-00101
        filing: notice 1, mailed under 1:24-cv-00101
          | ORDER: 1:24-cv-102 and 1:24-cv-103 are consolidated into 1:24-cv-101.
      Sequence 20, document 2
        filing: notice 2, mailed under 1:24-cv-00101
          CHECK: it may order a consolidation, severance or reassignment that isn't shown
          | ORDER: This case is severed from 1:24-cv-101.
        duplicate of notice 2: notice 3, mailed under 1:24-cv-00102
          CHECK: it may order a consolidation, severance or reassignment that isn't shown
        duplicate of notice 2: notice 4, mailed under 1:24-cv-00103
          CHECK: it may order a consolidation, severance or reassignment that isn't shown

    4 notices: 2 filings, 2 duplicates, 0 contradictions.
    3 lines are marked CHECK.

    """
  with_tool(() => { expect run_orders(orders) == CommandResult { stdout } })
}

test "the one member with a copy is severed, though its lead has one too" with scenarios {
  orders = [
    order("ORDER: #102 and #103 are consolidated into #101.", [101]),
    order("ORDER: This case is severed.", [103, 101]),
  ]
  stdout = """
    Group led by nysd 1:24-cv-00101
      Member 1:24-cv-00102
        joined at 10, still joined: 2 entries while joined, 10 to 20
      Member 1:24-cv-00103
        joined at 10, left at 20: 1 entry while joined, 10
      Sequence 10, document 1
        consolidation: 1:24-cv-00102 joins 1:24-cv-00101
        consolidation: 1:24-cv-00103 joins 1:24-cv-00101
        filing: notice 1, mailed under 1:24-cv-00101
          | ORDER: 1:24-cv-102 and 1:24-cv-103 are consolidated into 1:24-cv-101.
      Sequence 20, document 2
        severance: 1:24-cv-00103 leaves 1:24-cv-00101
        filing: notice 3, mailed under 1:24-cv-00101
          | ORDER: This case is severed.
        duplicate of notice 3: notice 2, mailed under 1:24-cv-00103

    3 notices: 2 filings, 1 duplicate, 0 contradictions.

    """
  with_tool(() => { expect run_orders(orders) == CommandResult { stdout } })
}

test "this case is severed only if the copies point to one member" (
  copies: Copies,
  names_lead: Bool,
) with scenarios {
  with_tool(() => {
    outcome =
      outcome_of("This case is severed{if names_lead { " from #101" } else { "" }}.", copies)
    match members_among(copies) {
      [] => expect outcome
        == Outcome { is_contradiction: not names_lead or copies.any(it => it != 101) }
      [member] => expect outcome == Outcome { changes: ["{member} leaves 101"] }
      else => expect outcome == Outcome { checks: copies.size }
    }
  })
}

test "no sentence about this case takes two members from their lead" (copies: Copies)
    with scenarios {
  text = each(
    "This case is reassigned to lead case #104.",
    "This case is reassigned from #101 to #104.",
    "This case is severed from #101 and consolidated with #104.",
    "This case is severed and reassigned to Judge Lee.",
    "This case and #103 are severed.",
  )
  with_tool(() => {
    expect outcome_of(text, [102, 103] + copies.first_items(4))
      == Outcome { checks: 2 + copies.first_items(4).size }
  })
}

test "all of a sentence that severs this case is about the member" with scenarios {
  with_tool(() => {
    expect outcome_of("This case is severed from #101 and consolidated with #104.", [101, 103, 104])
      == Outcome { changes: ["103 leaves 101 and joins 104"] }
  })
}

test "a member is severed from this case only on its lead's copy" (copies: Copies) with scenarios {
  with_tool(() => {
    expect outcome_of("ORDER: #102 is severed from this case.", copies)
      == if copies.all(docket => docket == 102) {
        Outcome { checks: copies.size }
      } else if copies.has(101) and copies.all(docket => docket <= 103) {
        Outcome { changes: ["102 leaves 101"] }
      } else {
        Outcome { is_contradiction: true }
      }
  })
}

test "consolidating this case joins each docket that has a copy" with scenarios {
  with_tool(() => {
    expect outcome_of("This case is consolidated into #101.", [101, 102, 104, 105])
      == Outcome { changes: ["104 joins 101", "105 joins 101"] }
  })
}

test "dockets that are consolidated with this action join the lead" with scenarios {
  orders = [
    order("ORDER: #102 and #103 are consolidated with this action.", [102, 101, 103]),
    order("ORDER: #104 is consolidated with this action.", [101, 102, 103, 104]),
  ]
  stdout = """
    Group led by nysd 1:24-cv-00101
      Member 1:24-cv-00102
        joined at 10, still joined: 2 entries while joined, 10 to 20
      Member 1:24-cv-00103
        joined at 10, still joined: 2 entries while joined, 10 to 20
      Member 1:24-cv-00104
        joined at 20, still joined: 1 entry while joined, 20
      Sequence 10, document 1
        consolidation: 1:24-cv-00102 joins 1:24-cv-00101
        consolidation: 1:24-cv-00103 joins 1:24-cv-00101
        filing: notice 2, mailed under 1:24-cv-00101
          | ORDER: 1:24-cv-102 and 1:24-cv-103 are consolidated with this action.
        duplicate of notice 2: notice 1, mailed under 1:24-cv-00102
        duplicate of notice 2: notice 3, mailed under 1:24-cv-00103
      Sequence 20, document 2
        consolidation: 1:24-cv-00104 joins 1:24-cv-00101
        filing: notice 4, mailed under 1:24-cv-00101
          | ORDER: 1:24-cv-104 is consolidated with this action.
        duplicate of notice 4: notice 5, mailed under 1:24-cv-00102
        duplicate of notice 4: notice 6, mailed under 1:24-cv-00103
        duplicate of notice 4: notice 7, mailed under 1:24-cv-00104

    7 notices: 2 filings, 5 duplicates, 0 contradictions.

    """
  with_tool(() => { expect run_orders(orders) == CommandResult { stdout } })
}

test "a docket that's named as a member isn't this action" with scenarios {
  orders = [order("ORDER: #102 and #103 are consolidated with this action.", [102])]
  stdout = """
    On its own: nysd 1:24-cv-00102
      Sequence 10, document 1
        filing: notice 1, mailed under 1:24-cv-00102
          CHECK: it may order a consolidation, severance or reassignment that isn't shown
          | ORDER: 1:24-cv-102 and 1:24-cv-103 are consolidated with this action.

    1 notice: 1 filing, 0 duplicates, 0 contradictions.
    1 line is marked CHECK.

    """
  with_tool(() => { expect run_orders(orders) == CommandResult { stdout } })
}

test "this case leads only on a copy that could be the lead's" (copies: Copies) with scenarios {
  text = each(
    "ORDER: #104 and #105 are consolidated with this action.",
    "ORDER consolidating #104 and #105 into this case.",
    "ORDER: #104 and #105 are consolidated. This case is the lead case.",
    "ORDER: #104 and #105 are reassigned to this case.",
  )
  with_tool(() => {
    expect outcome_of(text, copies)
      == if copies.has(101) {
        Outcome { changes: ["104 joins 101", "105 joins 101"] }
      } else if members_among(copies).is_empty() {
        Outcome { checks: copies.size }
      } else {
        Outcome { is_contradiction: true }  // A member can't lead.
      }
  })
}

test "a sentence that no copy counts for leaves the others, and its mark, as they are"
    with scenarios {
  with_tool(() => {
    unclear = "#104 is consolidated with this action."
    expect outcome_of("{unclear} #103 is severed.", [104])
      == Outcome { changes: ["103 leaves 101"], checks: 1 }
    expect outcome_of("{unclear} #105 is severed. Count 2 is severed.", [104, 104]).checks == 2
    expect outcome_of("{unclear} #105 is severed.", [104])
      == Outcome { checks: 1, is_contradiction: true }
  })
}

test "reassigning this case is left to the clerk if a member and its lead have a copy"
    with scenarios {
  orders = [
    order("ORDER: #102 and #103 are consolidated into #101.", [101]),
    order("ORDER: This case is reassigned to lead case #104.", [101, 102]),
    order("ORDER: This case is reassigned from #101 to lead case #104.", [101, 103]),
  ]
  stdout = """
    Group led by nysd 1:24-cv-00101
      Member 1:24-cv-00102
        joined at 10, still joined: 3 entries while joined, 10 to 30
      Member 1:24-cv-00103
        joined at 10, left at 30: 2 entries while joined, 10 to 20
      Sequence 10, document 1
        consolidation: 1:24-cv-00102 joins 1:24-cv-00101
        consolidation: 1:24-cv-00103 joins 1:24-cv-00101
        filing: notice 1, mailed under 1:24-cv-00101
          | ORDER: 1:24-cv-102 and 1:24-cv-103 are consolidated into 1:24-cv-101.
      Sequence 20, document 2
        filing: notice 2, mailed under 1:24-cv-00101
          CHECK: it may order a consolidation, severance or reassignment that isn't shown
          | ORDER: This case is reassigned to lead case 1:24-cv-104.
        duplicate of notice 2: notice 3, mailed under 1:24-cv-00102
          CHECK: it may order a consolidation, severance or reassignment that isn't shown
      Sequence 30, document 3: see the history of 1:24-cv-00104
        reassignment: 1:24-cv-00103 leaves 1:24-cv-00101 and joins 1:24-cv-00104

    Group led by nysd 1:24-cv-00104
      Member 1:24-cv-00103
        joined at 30, still joined: 1 entry while joined, 30
      Sequence 30, document 3
        reassignment: 1:24-cv-00103 leaves 1:24-cv-00101 and joins 1:24-cv-00104
        filing: notice 4, mailed under 1:24-cv-00101
          | ORDER: This case is reassigned from 1:24-cv-101 to lead case 1:24-cv-104.
        duplicate of notice 4: notice 5, mailed under 1:24-cv-00103

    5 notices: 3 filings, 2 duplicates, 0 contradictions.
    2 lines are marked CHECK.

    """
  with_tool(() => { expect run_orders(orders) == CommandResult { stdout } })
}

test "this case is reassigned only if the copies point to the member or to the group" (
  copies: Copies,
  target: Listed,
) with scenarios {
  // The new lead's own copy moves nothing.
  movers = [101, 102, 103, 104, 105].filter(docket => copies.has(docket) and docket != target)
  in_group = movers.filter(docket => docket <= 103)
  with_tool(() => {
    outcome = outcome_of("This case is reassigned to lead case #{target}.", copies)
    if in_group.size > 1 {
      expect outcome == Outcome { checks: copies.size }
    } else if target is 102 | 103 and not movers.is_empty() and not movers.has(101) {
      expect outcome == Outcome { is_contradiction: true }  // A member can't lead.
    } else {
      changes = [101, 102, 103, 104, 105].filter_map(docket => {
        is_member = docket is 102 | 103
        if not movers.has(docket) and not (is_member and movers.has(101)) { return none }
        if not is_member { return "{docket} joins {target}" }
        if target == 101 { return none }
        if target == docket {
          "{docket} leaves 101"
        } else {
          "{docket} leaves 101 and joins {target}"
        }
      })

      expect outcome == Outcome { changes }
    }
  })
}

test "a reassignment that says which lead this case leaves moves just the member" with scenarios {
  text = each(
    "This case is reassigned from #101 to lead case #104.",
    "This case is severed from #101 and reassigned to lead case #104.",
    "This case is severed and reassigned to lead case #104.",
  )
  copies: Copies = each([101, 102], [102, 101], [104, 102, 101, 102])
  with_tool(() => {
    expect outcome_of(text, copies) == Outcome { changes: ["102 leaves 101 and joins 104"] }
  })
}
