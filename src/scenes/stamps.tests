// A filing that's entered in error, and one that the clerk says stands.
import server/scenarios { CommandResult }
import ./mailing { mail, with_barred_rows, with_rows }
import ./running { marks, run_five, with_tool }

test "an order that was entered in error joins nothing, and every copy is marked" with scenarios {
  mails = [
    mail(101, 10, "ORDER: #102 is consolidated into #101. ENTERED IN ERROR."),
    mail(102, 10, "ORDER: #102 is consolidated into #101. ENTERED IN ERROR."),
    mail(101, 11, "ORDER: #103 is consolidated into #101.", 2),
  ]
  stdout = """
    Group led by nysd 1:24-cv-00101
      Member 1:24-cv-00103
        joined at 11, still joined: 1 entry while joined, 11
      Sequence 10, document 1
        filing: notice 1, mailed under 1:24-cv-00101
          CHECK: it may have been entered in error, so its order isn't shown
          | ORDER: 1:24-cv-102 is consolidated into 1:24-cv-101. ENTERED IN ERROR.
        duplicate of notice 1: notice 2, mailed under 1:24-cv-00102
          CHECK: it may have been entered in error, so its order isn't shown
          CHECK: 1:24-cv-00102 wasn't in this group then
      Sequence 11, document 2
        consolidation: 1:24-cv-00103 joins 1:24-cv-00101
        filing: notice 3, mailed under 1:24-cv-00101
          | ORDER: 1:24-cv-103 is consolidated into 1:24-cv-101.

    3 notices: 2 filings, 1 duplicate, 0 contradictions.
    3 lines are marked CHECK.

    """
  with_tool(() => { expect run_five(mails) == CommandResult { stdout } })
}

test "a stamp on one copy outweighs a plain copy, and a stamped answer isn't marked"
    with scenarios {
  mails = [
    mail(101, 10, "ORDER: #102 and #103 are consolidated into #101."),
    mail(101, 20, "ORDER: #102 is severed from #101.", 2),
    mail(102, 20, "ORDER: #102 is severed from #101. (Filed in error.)", 2),
    mail(101, 30, "ANSWER to complaint. FILED IN ERROR.", 3),
  ]
  stdout = """
    Group led by nysd 1:24-cv-00101
      Member 1:24-cv-00102
        joined at 10, still joined: 3 entries while joined, 10 to 30
      Member 1:24-cv-00103
        joined at 10, still joined: 3 entries while joined, 10 to 30
      Sequence 10, document 1
        consolidation: 1:24-cv-00102 joins 1:24-cv-00101
        consolidation: 1:24-cv-00103 joins 1:24-cv-00101
        filing: notice 1, mailed under 1:24-cv-00101
          | ORDER: 1:24-cv-102 and 1:24-cv-103 are consolidated into 1:24-cv-101.
      Sequence 20, document 2
        filing: notice 2, mailed under 1:24-cv-00101
          CHECK: it may have been entered in error, so its order isn't shown
          | ORDER: 1:24-cv-102 is severed from 1:24-cv-101.
        duplicate of notice 2: notice 3, mailed under 1:24-cv-00102
          CHECK: it may have been entered in error, so its order isn't shown
          | ORDER: 1:24-cv-102 is severed from 1:24-cv-101. (Filed in error.)
      Sequence 30, document 3
        filing: notice 4, mailed under 1:24-cv-00101
          | ANSWER to complaint. FILED IN ERROR.

    4 notices: 3 filings, 1 duplicate, 0 contradictions.
    2 lines are marked CHECK.

    """
  with_tool(() => { expect run_five(mails) == CommandResult { stdout } })
}

test "a stamped row is quoted, and a withdrawn order is no contradiction and no new judge"
    with scenarios {
  mails = [
    with_rows(
      mail(101, 10, "ORDER: #102 is consolidated into #101."),
      "10,1,***ENTERED IN ERROR***",
    ),
    mail(101, 20, "ORDER: #103 is severed from #101. Entered in error.", 2),
    mail(101, 30, "Case reassigned to Judge Lee. ENTERED IN ERROR.", 3),
  ]
  stdout = """
    On its own: nysd 1:24-cv-00101
      Sequence 10, document 1
        filing: notice 1, mailed under 1:24-cv-00101
          CHECK: its docket sheet says: ***ENTERED IN ERROR***
          CHECK: it may have been entered in error, so its order isn't shown
          | ORDER: 1:24-cv-102 is consolidated into 1:24-cv-101.
      Sequence 20, document 2
        filing: notice 2, mailed under 1:24-cv-00101
          CHECK: it may have been entered in error, so its order isn't shown
          | ORDER: 1:24-cv-103 is severed from 1:24-cv-101. Entered in error.
      Sequence 30, document 3
        filing: notice 3, mailed under 1:24-cv-00101
          CHECK: it may have been entered in error, so its order isn't shown
          | Case reassigned to Judge Lee. ENTERED IN ERROR.

    3 notices: 3 filings, 0 duplicates, 0 contradictions.
    4 lines are marked CHECK.

    """
  with_tool(() => { expect run_five(mails) == CommandResult { stdout } })
}

test "a stamp on the next line of a row withdraws the filing" with scenarios {
  mails = [
    mail(101, 10, "ORDER: #102 and #103 are consolidated into #101."),
    with_barred_rows(mail(101, 20, "ORDER: #102 is severed.", 2), [
      "20       | 2        | ORDER: #102 is severed.",
      "                      ENTERED IN ERROR",
    ]),
  ]
  stdout = """
    Group led by nysd 1:24-cv-00101
      Member 1:24-cv-00102
        joined at 10, still joined: 2 entries while joined, 10 to 20
      Member 1:24-cv-00103
        joined at 10, still joined: 2 entries while joined, 10 to 20
      Sequence 10, document 1
        consolidation: 1:24-cv-00102 joins 1:24-cv-00101
        consolidation: 1:24-cv-00103 joins 1:24-cv-00101
        filing: notice 1, mailed under 1:24-cv-00101
          | ORDER: 1:24-cv-102 and 1:24-cv-103 are consolidated into 1:24-cv-101.
      Sequence 20, document 2
        filing: notice 2, mailed under 1:24-cv-00101
          CHECK: its docket sheet says: ORDER: 1:24-cv-102 is severed. ENTERED IN ERROR
          CHECK: it may have been entered in error, so its order isn't shown
          | ORDER: 1:24-cv-102 is severed.

    2 notices: 2 filings, 0 duplicates, 0 contradictions.
    2 lines are marked CHECK.

    """
  with_tool(() => { expect run_five(mails) == CommandResult { stdout } })
}

test "the mark for a withdrawn order takes the place of the other marks for it" with scenarios {
  text = each(
    "ORDER: #102 is consolidated into #101 once the fee is paid.",
    "ORDER: #101 is consolidated with #102.",
    "ORDER: #101 is consolidated with this action.",
    "ORDER: #109 is severed.",
  )
  stamped = each("{text} Filed in error.", "ENTERED IN\nERROR: {text}", "Refiled in error")
  with_tool(() => {
    run = run_five([mail(101, 10, text), mail(101, 10, stamped)])
    expect run.exit_code == 0 and run.stdout.starts_with("On its own")
    expect marks(run.stdout) == ["withdrawn", "withdrawn"]
  })
}

test "a stamped row is quoted once, if it differs and some copy has an order" with scenarios {
  severs = "Case severed."
  stamp = "Filed in error."
  (text, row, other, expected) = each(
    ("ANSWER", stamp, "ANSWER", ""),
    ("ORDER.", stamp, severs, "its docket sheet says: {stamp}|withdrawn|withdrawn"),
    (
      "ORDER.",
      "{severs} {stamp}",
      "",
      "its docket sheet says: {severs} {stamp}|withdrawn|withdrawn",
    ),
    ("ORDER. {stamp}", severs, "", "its docket sheet says: {severs}|withdrawn|withdrawn"),
    (stamp, stamp, severs, "withdrawn|withdrawn"),
    ("", stamp, severs, "withdrawn|withdrawn"),
  )
  with_tool(() => {
    run = run_five([with_rows(mail(101, 10, text), "10,1,{row}"), mail(101, 10, other)])
    expect run.exit_code == 0 and marks(run.stdout).join("|") == expected
  })
}

test "a withdrawn order is still a contradiction if any filing there would be" with scenarios {
  text = "ORDER: #102 is consolidated into #101. Entered in error."
  withdrawn = each(mail(109, 10, text, 2), mail(101, 10, text, 2))
  with_tool(() => {
    run = run_five([mail(101, 10, "ANSWER"), withdrawn])
    expect run.exit_code == 1 and marks(run.stdout) == ["withdrawn"]
  })
}

test "other words, a later order and another filing's row undo nothing" with scenarios {
  text = "ORDER: #102 is consolidated into #101."
  mails = each(
    mail(101, 10, "{text} Docketed in error. STRICKEN."),
    mail(101, 10, text) + mail(101, 20, "ORDER vacating [1], which was entered in error.", 2),
    with_rows(mail(101, 10, text), "9,7,Entered in error.\n10,1,{text}"),
  )
  with_tool(() => {
    report = run_five([mails]).stdout
    expect report.contains("joined at 10, still joined") and marks(report).is_empty()
  })
}

test "a withdrawn filing stays withdrawn, unless it stands" with scenarios {
  mails = [
    mail(101, 10, "ORDER: #102 is joined with #101. ENTERED IN ERROR."),
    mail(101, 11, "ORDER: #103 is consolidated into #101. Document 9 was filed in error.", 2),
    mail(101, 12, "ORDER: #103 is severed. ENTERED IN ERROR.", 3),
    mail(101, 13, "ORDER: #104 is joined with #101. Document 8 was filed in error.", 4),
  ]
  lines: List<Text> = [
    "nysd | 10 | 1 | join #102 to #101",
    "nysd | 11 | 2 | stands",
    "nysd | 12 | 3 | nothing",
    "nysd | 13 | 4 | join #104 to #101",
    "nysd | 13 | 4 | stands",
  ]
  stdout = """
    Group led by nysd 1:24-cv-00101
      Member 1:24-cv-00103
        joined at 11, still joined: 3 entries while joined, 11 to 13
      Member 1:24-cv-00104
        joined at 13, still joined: 1 entry while joined, 13
      Sequence 10, document 1
        correction, line 1: nysd | 10 | 1 | join 1:24-cv-102 to 1:24-cv-101
        filing: notice 1, mailed under 1:24-cv-00101
          CHECK: it may have been entered in error, so its order isn't shown
          | ORDER: 1:24-cv-102 is joined with 1:24-cv-101. ENTERED IN ERROR.
      Sequence 11, document 2
        consolidation: 1:24-cv-00103 joins 1:24-cv-00101
        correction, line 2: nysd | 11 | 2 | stands
        filing: notice 2, mailed under 1:24-cv-00101
          | ORDER: 1:24-cv-103 is consolidated into 1:24-cv-101. Document 9 was filed in error.
      Sequence 12, document 3
        correction, line 3: nysd | 12 | 3 | nothing
        filing: notice 3, mailed under 1:24-cv-00101
          | ORDER: 1:24-cv-103 is severed. ENTERED IN ERROR.
      Sequence 13, document 4
        consolidation: 1:24-cv-00104 joins 1:24-cv-00101
        correction, line 4: nysd | 13 | 4 | join 1:24-cv-104 to 1:24-cv-101
        correction, line 5: nysd | 13 | 4 | stands
        filing: notice 4, mailed under 1:24-cv-00101
          | ORDER: 1:24-cv-104 is joined with 1:24-cv-101. Document 8 was filed in error.

    4 notices: 4 filings, 0 duplicates, 0 contradictions.
    1 line is marked CHECK.

    """
  with_tool(() => { expect run_five(mails, lines) == CommandResult { stdout } })
}

test "a filing that stands is shown just as it would be if its stamp were other words"
    with scenarios {
  order = "ORDER: #102 is consolidated into #101"
  text = each(
    "",
    "ORDER.",
    order,
    "{order}, STAMP as a new action.",
    "{order} once the fee is paid. No. 9 was STAMP.",
  )
  rows = each(
    "10,1,No. 9 was STAMP.,",
    "10,1,{order}. No. 9 was STAMP.,",
    "10,1,{order} if Acme consents. No. 9 was STAMP.,",
    "10,1,{order},No. 9 was STAMP",
    "10,1,ORDER.,#103 is consolidated into #101. No. 9 was STAMP",
    "10,1,ORDER: #102 is,No. 9 was STAMP\n,,consolidated into #101.,",
  )
  message = with_rows(mail(101, 10, text), rows).replace(",Docket Text", ",Docket Text,Remarks")
  line = "nysd | 10 | 1 | stands"
  with_tool(() => {
    stamped = run_five([message.replace("STAMP", "filed in error")], [line])
    plain = run_five([message.replace("STAMP", "filed in xxxxx")])
    shown = stamped.stdout.replace("    correction, line 1: {line}\n", "").replace("error", "xxxxx")
    expect CommandResult { ..stamped, stdout: shown } == plain
  })
}

test "a stamp in another cell is shown with the row, unless the filing stands" with scenarios {
  mails = [
    with_rows(
      mail(101, 10, ""),
      "10,1,ORDER: #102 is consolidated into #101.,Exhibit A was filed in error",
    ),
    with_rows(mail(101, 20, "", 2), "20,2,ORDER: #103 is consolidated into #101.,Entered in error"),
    mail(101, 30, "ORDER: #104 is consolidated into #101, filed in error as a new action.", 3),
  ].map(message => message.replace(",Docket Text", ",Docket Text,Remarks"))
  lines: List<Text> = ["nysd | 10 | 1 | stands", "nysd | 30 | 3 | stands"]
  stdout = """
    Group led by nysd 1:24-cv-00101
      Member 1:24-cv-00102
        joined at 10, still joined: 3 entries while joined, 10 to 30
      Member 1:24-cv-00104
        joined at 30, still joined: 1 entry while joined, 30
      Sequence 10, document 1
        consolidation: 1:24-cv-00102 joins 1:24-cv-00101
        correction, line 1: nysd | 10 | 1 | stands
        filing: notice 1, mailed under 1:24-cv-00101
          | ORDER: 1:24-cv-102 is consolidated into 1:24-cv-101.
      Sequence 20, document 2
        filing: notice 2, mailed under 1:24-cv-00101
          CHECK: it may have been entered in error, so its order isn't shown
          | ORDER: 1:24-cv-103 is consolidated into 1:24-cv-101. Entered in error
      Sequence 30, document 3
        consolidation: 1:24-cv-00104 joins 1:24-cv-00101
        correction, line 2: nysd | 30 | 3 | stands
        filing: notice 3, mailed under 1:24-cv-00101
          | ORDER: 1:24-cv-104 is consolidated into 1:24-cv-101, filed in error as a new action.

    3 notices: 3 filings, 0 duplicates, 0 contradictions.
    1 line is marked CHECK.

    """
  with_tool(() => { expect run_five(mails, lines) == CommandResult { stdout } })
}
