// Which sentences move a docket, and which are left to the clerk.
import server/scenarios { CommandResult }
import ./running { Outcome, order, outcome_of, run_orders, with_tool }

test "a refusal or a request is left to the clerk" with scenarios {
  orders = [
    order("ORDER: The Court declines to order #102 consolidated with #101.", [101]),
    order("Minute Entry: Defendant moved to have #103 consolidated with #101. Decision reserved.", [
      101,
    ]),
    order("ORDER: Defendant contends that #104 is consolidated with #101. Denied.", [101]),
  ]
  stdout = """
    On its own: nysd 1:24-cv-00101
      Sequence 10, document 1
        filing: notice 1, mailed under 1:24-cv-00101
          CHECK: it may order a consolidation, severance or reassignment that isn't shown
          | ORDER: The Court declines to order 1:24-cv-102 consolidated with 1:24-cv-101.
      Sequence 20, document 2
        filing: notice 2, mailed under 1:24-cv-00101
          CHECK: it may order a consolidation, severance or reassignment that isn't shown
          | Minute Entry: Defendant moved to have 1:24-cv-103 consolidated with 1:24-cv-101.
          | Decision reserved.
      Sequence 30, document 3
        filing: notice 3, mailed under 1:24-cv-00101
          CHECK: it may order a consolidation, severance or reassignment that isn't shown
          | ORDER: Defendant contends that 1:24-cv-104 is consolidated with 1:24-cv-101. Denied.

    3 notices: 3 filings, 0 duplicates, 0 contradictions.
    3 lines are marked CHECK.

    """
  with_tool(() => { expect run_orders(orders) == CommandResult { stdout } })
}

test "a condition is left to the clerk" with scenarios {
  orders = [
    order("ORDER: Briefing is stayed until #102 is consolidated with #101.", [101]),
    order("ORDER: #103 is consolidated into #101 once the fee is paid.", [101]),
    order("IT IS ORDERED that #102 is consolidated into #101 for all purposes.", [101]),
  ]
  stdout = """
    Group led by nysd 1:24-cv-00101
      Member 1:24-cv-00102
        joined at 30, still joined: 1 entry while joined, 30
      Sequence 10, document 1
        filing: notice 1, mailed under 1:24-cv-00101
          CHECK: it may order a consolidation, severance or reassignment that isn't shown
          | ORDER: Briefing is stayed until 1:24-cv-102 is consolidated with 1:24-cv-101.
      Sequence 20, document 2
        filing: notice 2, mailed under 1:24-cv-00101
          CHECK: it may order a consolidation, severance or reassignment that isn't shown
          | ORDER: 1:24-cv-103 is consolidated into 1:24-cv-101 once the fee is paid.
      Sequence 30, document 3
        consolidation: 1:24-cv-00102 joins 1:24-cv-00101
        filing: notice 3, mailed under 1:24-cv-00101
          | IT IS ORDERED that 1:24-cv-102 is consolidated into 1:24-cv-101 for all purposes.

    3 notices: 3 filings, 0 duplicates, 0 contradictions.
    2 lines are marked CHECK.

    """
  with_tool(() => { expect run_orders(orders) == CommandResult { stdout } })
}

test "a condition after an abbreviation is left to the clerk" with scenarios {
  orders = [
    order("ORDER: #102 and #103 are consolidated into #101.", [101]),
    order("ORDER: #102 is severed effective Mar. 15 unless Acme objects.", [101]),
    order(
      "ORDER: #104 is consolidated into #101 (In re Acme Sec. Litig.) unless a party objects.",
      [101],
    ),
    order("ORDER: #102 is severed at Mr. Birch's request if he pays the fee.", [101]),
  ]
  stdout = """
    Group led by nysd 1:24-cv-00101
      Member 1:24-cv-00102
        joined at 10, still joined: 4 entries while joined, 10 to 40
      Member 1:24-cv-00103
        joined at 10, still joined: 4 entries while joined, 10 to 40
      Sequence 10, document 1
        consolidation: 1:24-cv-00102 joins 1:24-cv-00101
        consolidation: 1:24-cv-00103 joins 1:24-cv-00101
        filing: notice 1, mailed under 1:24-cv-00101
          | ORDER: 1:24-cv-102 and 1:24-cv-103 are consolidated into 1:24-cv-101.
      Sequence 20, document 2
        filing: notice 2, mailed under 1:24-cv-00101
          CHECK: it may order a consolidation, severance or reassignment that isn't shown
          | ORDER: 1:24-cv-102 is severed effective Mar. 15 unless Acme objects.
      Sequence 30, document 3
        filing: notice 3, mailed under 1:24-cv-00101
          CHECK: it may order a consolidation, severance or reassignment that isn't shown
          | ORDER: 1:24-cv-104 is consolidated into 1:24-cv-101 (In re Acme Sec. Litig.) unless a
          | party objects.
      Sequence 40, document 4
        filing: notice 4, mailed under 1:24-cv-00101
          CHECK: it may order a consolidation, severance or reassignment that isn't shown
          | ORDER: 1:24-cv-102 is severed at Mr. Birch's request if he pays the fee.

    4 notices: 4 filings, 0 duplicates, 0 contradictions.
    3 lines are marked CHECK.

    """
  with_tool(() => { expect run_orders(orders) == CommandResult { stdout } })
}

test "severing a count doesn't sever the docket in the heading" with scenarios {
  with_tool(() => {
    report = run_orders([
      order("ORDER: #102 is consolidated into #101.", [101]),
      order("ORDER (#102): Count III is severed and stayed.", [101]),
    ]).stdout
    expect report.contains("joined at 10, still joined")
    expect report.ends_with("1 line is marked CHECK.\n")
  })
}

test "a docket that's de-consolidated or unconsolidated is severed" with scenarios {
  orders = [
    order("ORDER: #102 and #103 are consolidated into #101.", [101]),
    order("ORDER (#102): Count III is severed and stayed.", [101]),
    order("ORDER: #102 is de-consolidated from #101.", [101]),
    order("ORDER: #103 is unconsolidated from #101.", [101]),
  ]
  stdout = """
    Group led by nysd 1:24-cv-00101
      Member 1:24-cv-00102
        joined at 10, left at 30: 2 entries while joined, 10 to 20
      Member 1:24-cv-00103
        joined at 10, left at 40: 3 entries while joined, 10 to 30
      Sequence 10, document 1
        consolidation: 1:24-cv-00102 joins 1:24-cv-00101
        consolidation: 1:24-cv-00103 joins 1:24-cv-00101
        filing: notice 1, mailed under 1:24-cv-00101
          | ORDER: 1:24-cv-102 and 1:24-cv-103 are consolidated into 1:24-cv-101.
      Sequence 20, document 2
        filing: notice 2, mailed under 1:24-cv-00101
          CHECK: it may order a consolidation, severance or reassignment that isn't shown
          | ORDER (1:24-cv-102): Count III is severed and stayed.
      Sequence 30, document 3
        severance: 1:24-cv-00102 leaves 1:24-cv-00101
        filing: notice 3, mailed under 1:24-cv-00101
          | ORDER: 1:24-cv-102 is de-consolidated from 1:24-cv-101.
      Sequence 40, document 4
        severance: 1:24-cv-00103 leaves 1:24-cv-00101
        filing: notice 4, mailed under 1:24-cv-00101
          | ORDER: 1:24-cv-103 is unconsolidated from 1:24-cv-101.

    4 notices: 4 filings, 0 duplicates, 0 contradictions.
    1 line is marked CHECK.

    """
  with_tool(() => { expect run_orders(orders) == CommandResult { stdout } })
}

test "a docket that an order only speaks of doesn't move, or become the lead" with scenarios {
  text = each(
    "ORDER severing #102 and staying #103.",
    "ORDER: #104 is consolidated with #101, and the Clerk shall send a copy to #105.",
    "ORDER severing #102 (Signed by Judge Lee) Associated Cases: #102, #103",
  )
  with_tool(() => { expect outcome_of(text, [101]) == Outcome { checks: 1 } })
}

test "a list with semicolons is joined, and a range or a short form is left to the clerk"
    with scenarios {
  orders = [
    order("ORDER: Cases #102 through #104 are consolidated into #101.", [101]),
    order("ORDER: Cases #102, -103 and -104 are consolidated into #101.", [101]),
    order("ORDER: Cases #102; #103; and #104 are consolidated into #101.", [101]),
  ]
  stdout = """
    Group led by nysd 1:24-cv-00101
      Member 1:24-cv-00102
        joined at 30, still joined: 1 entry while joined, 30
      Member 1:24-cv-00103
        joined at 30, still joined: 1 entry while joined, 30
      Member 1:24-cv-00104
        joined at 30, still joined: 1 entry while joined, 30
      Sequence 10, document 1
        filing: notice 1, mailed under 1:24-cv-00101
          CHECK: it may order a consolidation, severance or reassignment that isn't shown
          | ORDER: Cases 1:24-cv-102 through 1:24-cv-104 are consolidated into 1:24-cv-101.
      Sequence 20, document 2
        filing: notice 2, mailed under 1:24-cv-00101
          CHECK: it may order a consolidation, severance or reassignment that isn't shown
          | ORDER: Cases 1:24-cv-102, -103 and -104 are consolidated into 1:24-cv-101.
      Sequence 30, document 3
        consolidation: 1:24-cv-00102 joins 1:24-cv-00101
        consolidation: 1:24-cv-00103 joins 1:24-cv-00101
        consolidation: 1:24-cv-00104 joins 1:24-cv-00101
        filing: notice 3, mailed under 1:24-cv-00101
          | ORDER: Cases 1:24-cv-102; 1:24-cv-103; and 1:24-cv-104 are consolidated into
          | 1:24-cv-101.

    3 notices: 3 filings, 0 duplicates, 0 contradictions.
    2 lines are marked CHECK.

    """
  with_tool(() => { expect run_orders(orders) == CommandResult { stdout } })
}

test "a short form after the verb is left to the clerk" with scenarios {
  text = "ORDER consolidating #102, {each("24cv103", "24 Civ. 103")} and #104 into #101."
  with_tool(() => {
    report = run_orders([order(text, [101])]).stdout
    expect report.starts_with("On its own") and report.ends_with("1 line is marked CHECK.\n")
  })
}

test "a list goes on after an abbreviation, or a full stop in brackets" with scenarios {
  orders = [
    order("ORDER: #102 and #103 are consolidated into #101.", [101]),
    order("ORDER severing #102 (Birch v. Acme Pharm. Corp.) and #103.", [101]),
    order(
      "ORDER: #104 (Dale v. Acme Indus. Corp.) and #105 are consolidated into #101. Trial is stayed if Acme appeals.",
      [101],
    ),
  ]
  stdout = """
    Group led by nysd 1:24-cv-00101
      Member 1:24-cv-00102
        joined at 10, left at 20: 1 entry while joined, 10
      Member 1:24-cv-00103
        joined at 10, left at 20: 1 entry while joined, 10
      Member 1:24-cv-00104
        joined at 30, still joined: 1 entry while joined, 30
      Member 1:24-cv-00105
        joined at 30, still joined: 1 entry while joined, 30
      Sequence 10, document 1
        consolidation: 1:24-cv-00102 joins 1:24-cv-00101
        consolidation: 1:24-cv-00103 joins 1:24-cv-00101
        filing: notice 1, mailed under 1:24-cv-00101
          | ORDER: 1:24-cv-102 and 1:24-cv-103 are consolidated into 1:24-cv-101.
      Sequence 20, document 2
        severance: 1:24-cv-00102 leaves 1:24-cv-00101
        severance: 1:24-cv-00103 leaves 1:24-cv-00101
        filing: notice 2, mailed under 1:24-cv-00101
          | ORDER severing 1:24-cv-102 (Birch v. Acme Pharm. Corp.) and 1:24-cv-103.
      Sequence 30, document 3
        consolidation: 1:24-cv-00104 joins 1:24-cv-00101
        consolidation: 1:24-cv-00105 joins 1:24-cv-00101
        filing: notice 3, mailed under 1:24-cv-00101
          | ORDER: 1:24-cv-104 (Dale v. Acme Indus. Corp.) and 1:24-cv-105 are consolidated into
          | 1:24-cv-101. Trial is stayed if Acme appeals.

    3 notices: 3 filings, 0 duplicates, 0 contradictions.

    """
  with_tool(() => { expect run_orders(orders) == CommandResult { stdout } })
}

test "a case that goes to another case's judge joins no group, and leaves none" with scenarios {
  orders = [
    order("ORDER: #102 and #103 are consolidated into #101.", [101]),
    order("ORDER: #104 is reassigned as related to #101.", [104]),
    order("ORDER: #102 is reassigned to the judge handling #105.", [101]),
    order("ANSWER to complaint.", [104]),
    order("ORDER: #103 is reassigned from #101 to the new lead case, #105.", [101]),
  ]
  stdout = """
    Group led by nysd 1:24-cv-00101
      Member 1:24-cv-00102
        joined at 10, still joined: 3 entries while joined, 10 to 50
      Member 1:24-cv-00103
        joined at 10, left at 50: 2 entries while joined, 10 to 30
      Sequence 10, document 1
        consolidation: 1:24-cv-00102 joins 1:24-cv-00101
        consolidation: 1:24-cv-00103 joins 1:24-cv-00101
        filing: notice 1, mailed under 1:24-cv-00101
          | ORDER: 1:24-cv-102 and 1:24-cv-103 are consolidated into 1:24-cv-101.
      Sequence 30, document 3
        filing: notice 3, mailed under 1:24-cv-00101
          CHECK: it may order a consolidation, severance or reassignment that isn't shown
          | ORDER: 1:24-cv-102 is reassigned to the judge handling 1:24-cv-105.
      Sequence 50, document 5: see the history of 1:24-cv-00105
        reassignment: 1:24-cv-00103 leaves 1:24-cv-00101 and joins 1:24-cv-00105

    Group led by nysd 1:24-cv-00105
      Member 1:24-cv-00103
        joined at 50, still joined: 1 entry while joined, 50
      Sequence 50, document 5
        reassignment: 1:24-cv-00103 leaves 1:24-cv-00101 and joins 1:24-cv-00105
        filing: notice 5, mailed under 1:24-cv-00101
          | ORDER: 1:24-cv-103 is reassigned from 1:24-cv-101 to the new lead case, 1:24-cv-105.

    On its own: nysd 1:24-cv-00104
      Sequence 20, document 2
        filing: notice 2, mailed under 1:24-cv-00104
          CHECK: it may order a consolidation, severance or reassignment that isn't shown
          | ORDER: 1:24-cv-104 is reassigned as related to 1:24-cv-101.
      Sequence 40, document 4
        filing: notice 4, mailed under 1:24-cv-00104
          | ANSWER to complaint.

    5 notices: 5 filings, 0 duplicates, 0 contradictions.
    2 lines are marked CHECK.

    """
  with_tool(() => { expect run_orders(orders) == CommandResult { stdout } })
}

test "a first sentence that isn't understood is marked, unless the rest carries it out"
    with scenarios {
  orders = [
    order("ORDER: #102 and #103 are consolidated into #101.", [101]),
    order("ORDER granting motion to sever. Case reassigned to Judge Lee.", [101]),
    order("ORDER: Birch v. Acme is severed. #104 is consolidated into #101.", [101]),
    order("ORDER granting motion to sever. #103 is deconsolidated.", [101]),
  ]
  stdout = """
    Group led by nysd 1:24-cv-00101
      Member 1:24-cv-00102
        joined at 10, still joined: 4 entries while joined, 10 to 40
      Member 1:24-cv-00103
        joined at 10, left at 40: 3 entries while joined, 10 to 30
      Member 1:24-cv-00104
        joined at 30, still joined: 2 entries while joined, 30 to 40
      Sequence 10, document 1
        consolidation: 1:24-cv-00102 joins 1:24-cv-00101
        consolidation: 1:24-cv-00103 joins 1:24-cv-00101
        filing: notice 1, mailed under 1:24-cv-00101
          | ORDER: 1:24-cv-102 and 1:24-cv-103 are consolidated into 1:24-cv-101.
      Sequence 20, document 2
        reassignment: to Judge Lee
        filing: notice 2, mailed under 1:24-cv-00101
          CHECK: it may order a consolidation, severance or reassignment that isn't shown
          | ORDER granting motion to sever. Case reassigned to Judge Lee.
      Sequence 30, document 3
        consolidation: 1:24-cv-00104 joins 1:24-cv-00101
        filing: notice 3, mailed under 1:24-cv-00101
          CHECK: it may order a consolidation, severance or reassignment that isn't shown
          | ORDER: Birch v. Acme is severed. 1:24-cv-104 is consolidated into 1:24-cv-101.
      Sequence 40, document 4
        severance: 1:24-cv-00103 leaves 1:24-cv-00101
        filing: notice 4, mailed under 1:24-cv-00101
          | ORDER granting motion to sever. 1:24-cv-103 is deconsolidated.

    4 notices: 4 filings, 0 duplicates, 0 contradictions.
    2 lines are marked CHECK.

    """
  with_tool(() => { expect run_orders(orders) == CommandResult { stdout } })
}

test "\"related\" may stand before a verb, and \"new\" before a new lead, but not the reverse"
    with scenarios {
  orders = [
    order("ORDER: Related cases #102 and #103 are consolidated into #101.", [101]),
    order("ORDER: The new case #104 is consolidated into #101.", [101]),
    order("ORDER: #102 is reassigned to related case #105.", [101]),
    order("ORDER: #103 is reassigned to the new case #105.", [101]),
  ]
  stdout = """
    Group led by nysd 1:24-cv-00101
      Member 1:24-cv-00102
        joined at 10, still joined: 4 entries while joined, 10 to 40
      Member 1:24-cv-00103
        joined at 10, left at 40: 3 entries while joined, 10 to 30
      Sequence 10, document 1
        consolidation: 1:24-cv-00102 joins 1:24-cv-00101
        consolidation: 1:24-cv-00103 joins 1:24-cv-00101
        filing: notice 1, mailed under 1:24-cv-00101
          | ORDER: Related cases 1:24-cv-102 and 1:24-cv-103 are consolidated into 1:24-cv-101.
      Sequence 20, document 2
        filing: notice 2, mailed under 1:24-cv-00101
          CHECK: it may order a consolidation, severance or reassignment that isn't shown
          | ORDER: The new case 1:24-cv-104 is consolidated into 1:24-cv-101.
      Sequence 30, document 3
        filing: notice 3, mailed under 1:24-cv-00101
          CHECK: it may order a consolidation, severance or reassignment that isn't shown
          | ORDER: 1:24-cv-102 is reassigned to related case 1:24-cv-105.
      Sequence 40, document 4: see the history of 1:24-cv-00105
        reassignment: 1:24-cv-00103 leaves 1:24-cv-00101 and joins 1:24-cv-00105

    Group led by nysd 1:24-cv-00105
      Member 1:24-cv-00103
        joined at 40, still joined: 1 entry while joined, 40
      Sequence 40, document 4
        reassignment: 1:24-cv-00103 leaves 1:24-cv-00101 and joins 1:24-cv-00105
        filing: notice 4, mailed under 1:24-cv-00101
          | ORDER: 1:24-cv-103 is reassigned to the new case 1:24-cv-105.

    4 notices: 4 filings, 0 duplicates, 0 contradictions.
    2 lines are marked CHECK.

    """
  with_tool(() => { expect run_orders(orders) == CommandResult { stdout } })
}
