// What the clerk's corrections do, and how they're shown.
import server/scenarios { CommandResult, run_command }
import ./mailing { mail, with_rows }
import ./running { marks, refusal, run_five, with_tool }

// Returns the marks of filing 10, which has these actions, with a bar between them.
fn marks_after(mails: [Text], actions: Str) -> Text {
  lines = actions.split(',').map(action => "nysd | 10 | 1 | {action}")
  unclear = "it may order a consolidation, severance or reassignment that isn't shown"
  marks(run_five(mails, lines).stdout).join("|").replace(unclear, "unclear")
}

test "a corrected order loses its marks, and later filings are judged by it" with scenarios {
  text = "ORDER: (1) #102 is consolidated into #101; (2) the trial is put off."
  mails = [
    mail(101, 10, text),
    mail(102, 10, text),
    mail(102, 11, "ANSWER.", 2),
    mail(101, 11, "ANSWER.", 2),
    mail(102, 12, "ORDER: #102 is severed from #101.", 3),
  ]
  lines: List<Text> = [
    "# Read against the signed order.",
    "",
    "  nysd | 10 | 1 | join #102 to #101 | clause 1  ",
  ]
  stdout = """
    Group led by nysd 1:24-cv-00101
      Member 1:24-cv-00102
        joined at 10, left at 12: 2 entries while joined, 10 to 11
      Sequence 10, document 1
        consolidation: 1:24-cv-00102 joins 1:24-cv-00101
        correction, line 3: nysd | 10 | 1 | join 1:24-cv-102 to 1:24-cv-101 | clause 1
        filing: notice 1, mailed under 1:24-cv-00101
          | ORDER: (1) 1:24-cv-102 is consolidated into 1:24-cv-101; (2) the trial is put off.
        duplicate of notice 1: notice 2, mailed under 1:24-cv-00102
      Sequence 11, document 2
        filing: notice 4, mailed under 1:24-cv-00101
          | ANSWER.
        duplicate of notice 4: notice 3, mailed under 1:24-cv-00102
      Sequence 12, document 3
        severance: 1:24-cv-00102 leaves 1:24-cv-00101
        filing: notice 5, mailed under 1:24-cv-00102
          | ORDER: 1:24-cv-102 is severed from 1:24-cv-101.

    5 notices: 3 filings, 2 duplicates, 0 contradictions.

    """
  with_tool(() => {
    expect run_five(mails, lines) == CommandResult { stdout }
    expect run_five(mails, lines[..2]) == run_five(mails)
  })
}

test "a filing that orders nothing joins no docket, and has no new judge" with scenarios {
  mails = [
    mail(101, 10, "ORDER: #102 is consolidated into #101. Case reassigned to Judge Lee."),
    mail(101, 11, "ANSWER.", 2),
    mail(102, 11, "ANSWER.", 2),
  ]
  stdout = """
    On its own: nysd 1:24-cv-00101
      Sequence 10, document 1
        correction, line 1: nysd | 10 | 1 | nothing | vacated
        filing: notice 1, mailed under 1:24-cv-00101
          | ORDER: 1:24-cv-102 is consolidated into 1:24-cv-101. Case reassigned to Judge Lee.
      Sequence 11, document 2
        filing: notice 2, mailed under 1:24-cv-00101
          | ANSWER.
        duplicate of notice 2: notice 3, mailed under 1:24-cv-00102
          CHECK: 1:24-cv-00102 wasn't in this group then

    3 notices: 2 filings, 1 duplicate, 0 contradictions.
    1 line is marked CHECK.

    """
  with_tool(() => {
    expect run_five(mails, ["nysd | 10 | 1 | nothing | vacated"]) == CommandResult { stdout }
  })
}

test "corrections replace a doubtful lead, and can name a new judge" with scenarios {
  text = "ORDER: #101 is consolidated with #102. The former is the master docket."
  mails = [102, 101].map(docket => {
    mail(docket, 10, text).replace("Document Number: 1", "Document Number: No document attached")
  })

  lines: List<Text> = [
    "NYSD | 10 | none | Assign 24-cv-102 to Judge Ann Lee",
    "nysd | 10 | none | JOIN 1:2024-CV-00102-ABC TO #101",
  ]
  stdout = """
    Group led by nysd 1:24-cv-00101
      Member 1:24-cv-00102
        joined at 10, still joined: 1 entry while joined, 10
      Sequence 10, no document
        consolidation: 1:24-cv-00102 joins 1:24-cv-00101
        reassignment: 1:24-cv-00102 to Judge Ann Lee
        correction, line 1: NYSD | 10 | none | Assign 24-cv-102 to Judge Ann Lee
        correction, line 2: nysd | 10 | none | JOIN 1:2024-CV-00102-ABC TO 1:24-cv-101
        filing: notice 2, mailed under 1:24-cv-00101
          | ORDER: 1:24-cv-101 is consolidated with 1:24-cv-102. The former is the master docket.
        duplicate of notice 2: notice 1, mailed under 1:24-cv-00102

    2 notices: 1 filing, 1 duplicate, 0 contradictions.

    """
  with_tool(() => { expect run_five(mails, lines) == CommandResult { stdout } })
}

test "a correction is shown only in the history that has its filing's notices" with scenarios {
  mails = [
    mail(101, 10, "ORDER: #102 and #103 are consolidated into #101."),
    mail(102, 20, "MEMO ENDORSEMENT: So ordered.", 2),
  ]
  lines: List<Text> = ["nysd | 20 | 2 | move #102 to #104", "nysd | 20 | 2 | sever #103"]
  stdout = """
    Group led by nysd 1:24-cv-00101
      Member 1:24-cv-00102
        joined at 10, left at 20: 1 entry while joined, 10
      Member 1:24-cv-00103
        joined at 10, left at 20: 1 entry while joined, 10
      Sequence 10, document 1
        consolidation: 1:24-cv-00102 joins 1:24-cv-00101
        consolidation: 1:24-cv-00103 joins 1:24-cv-00101
        filing: notice 1, mailed under 1:24-cv-00101
          | ORDER: 1:24-cv-102 and 1:24-cv-103 are consolidated into 1:24-cv-101.
      Sequence 20, document 2: see the history of 1:24-cv-00104
        reassignment: 1:24-cv-00102 leaves 1:24-cv-00101 and joins 1:24-cv-00104
        severance: 1:24-cv-00103 leaves 1:24-cv-00101

    Group led by nysd 1:24-cv-00104
      Member 1:24-cv-00102
        joined at 20, still joined: 1 entry while joined, 20
      Sequence 20, document 2
        reassignment: 1:24-cv-00102 leaves 1:24-cv-00101 and joins 1:24-cv-00104
        severance: 1:24-cv-00103 leaves 1:24-cv-00101
        correction, line 1: nysd | 20 | 2 | move 1:24-cv-102 to 1:24-cv-104
        correction, line 2: nysd | 20 | 2 | sever 1:24-cv-103
        filing: notice 2, mailed under 1:24-cv-00102
          | MEMO ENDORSEMENT: So ordered.

    2 notices: 2 filings, 0 duplicates, 0 contradictions.

    """
  with_tool(() => { expect run_five(mails, lines) == CommandResult { stdout } })
}

test "if one correction is impossible, neither the others nor the wording takes effect"
    with scenarios {
  mails = [101, 104].map(docket => mail(docket, 10, "ORDER: #104 is consolidated into #101."))
  lines: List<Text> = ["nysd | 10 | 1 | join #102 to #101", "nysd | 10 | 1 | sever #103"]
  stdout = """
    Contradictions
      Sequence 10, document 1, in nysd
        reason: 1:24-cv-00103 wasn't joined to a lead then
        correction, line 1: nysd | 10 | 1 | join 1:24-cv-102 to 1:24-cv-101
        correction, line 2: nysd | 10 | 1 | sever 1:24-cv-103
        contradiction: notice 1, mailed under 1:24-cv-00101
          | ORDER: 1:24-cv-104 is consolidated into 1:24-cv-101.
        contradiction: notice 2, mailed under 1:24-cv-00104

    2 notices: 0 filings, 0 duplicates, 2 contradictions.

    """
  with_tool(() => {
    expect run_five(mails, lines) == CommandResult { exit_code: 1, stdout }
  })
}

test "corrections that match no filing do nothing, and are listed" with scenarios {
  mails = [mail(101, 10, "ORDER: #102 is consolidated into #101.")]
  lines: List<Text> = [
    "nysd | 10 | 1-1 | nothing",
    "cand | 10 | 1 | sever #102",
    "nysd | 9 | 1 | join #103 to #101 | not mailed yet",
  ]
  stdout = """
    Group led by nysd 1:24-cv-00101
      Member 1:24-cv-00102
        joined at 10, still joined: 1 entry while joined, 10
      Sequence 10, document 1
        consolidation: 1:24-cv-00102 joins 1:24-cv-00101
        filing: notice 1, mailed under 1:24-cv-00101
          | ORDER: 1:24-cv-102 is consolidated into 1:24-cv-101.

    Corrections that match no filing
      correction, line 1: nysd | 10 | 1-1 | nothing
      correction, line 2: cand | 10 | 1 | sever 1:24-cv-102
      correction, line 3: nysd | 9 | 1 | join 1:24-cv-103 to 1:24-cv-101 | not mailed yet

    1 notice: 1 filing, 0 duplicates, 0 contradictions.

    """
  with_tool(() => {
    expect run_five(mails, lines) == CommandResult { exit_code: 1, stdout }
  })
}

test "a file of corrections that can't be used is refused" with scenarios {
  lines: List<Text> = [
    "nysd | 10 | 1 | join #102 to #101",
    "nysd | 10 | 1 | join #130 to #101",
    "nysd | 10 | 1 | merge #103",
  ]
  with_tool(() => {
    expect run_five([mail(101, 10, "MEMO ENDORSEMENT: So ordered.")], lines)
      == refusal("fixes: line 2: 1:24-cv-00130 isn't on the docket list for nysd")
    expect run_command("empty dockets --corrections x") == refusal("x: no such file or folder")
  })
}

test "a correction clears the marks for a filing's wording or its stamp, and no others"
    with scenarios {
  unclear = "Case is severed once the fee is paid."
  doubtful = "#101 is consolidated with #102."
  stamp = "Filed in error."
  (text, row, actions, expected) = each(
    (unclear, unclear, "nothing", ""),
    (unclear, unclear, "sever #103", ""),
    (unclear, unclear, "stands", "unclear"),
    (doubtful, doubtful, "sever #103", ""),
    (doubtful, stamp, "stands", "only the order of the words makes 1:24-cv-00102 the lead"),
    ("ORDER.", unclear, "nothing", "its docket sheet says: {unclear}"),
    (unclear, stamp, "nothing", ""),
    (unclear, stamp, "stands", "unclear"),
    (unclear, stamp, "nothing,stands", ""),
    (unclear, stamp, "sever #103", "its docket sheet says: {stamp}|withdrawn"),
    ("ORDER.", stamp, "assign #101 to Lee", "its docket sheet says: {stamp}|withdrawn"),
    ("ORDER.", stamp, "stands,assign #101 to Lee", ""),
  )
  with_tool(() => {
    expect marks_after([with_rows(mail(101, 10, text), "10,1,{row}")], actions) == expected
  })
}

test "a corrected filing's copies are marked if they're outside the corrected group"
    with scenarios {
  mails = [101, 102, 103].map(docket => mail(docket, 10, "#102 is consolidated into #101."))
  with_tool(() => {
    expect marks_after(mails, "join #103 to #101") == "1:24-cv-00102 wasn't in this group then"
  })
}

test "a copy's marks come in order, none comes twice, and a correction leaves the row's"
    with scenarios {
  row = "ORDER: #102 is severed if Acme agrees."
  mails = [
    mail(101, 10, "ORDER: #102 and #103 are consolidated into #101."),
    with_rows(mail(104, 20, "ORDER.", 2), "20,2,{row}"),
    mail(101, 20, "ORDER.", 2),
    with_rows(mail(101, 30, "ORDER.", 3), "30,3,{row}"),
    mail(102, 40, "ORDER: This case is severed. Count II is severed.", 4),
    mail(103, 40, "ORDER: This case is severed.", 4),
  ]
  stdout = """
    Group led by nysd 1:24-cv-00101
      Member 1:24-cv-00102
        joined at 10, still joined: 4 entries while joined, 10 to 40
      Member 1:24-cv-00103
        joined at 10, still joined: 4 entries while joined, 10 to 40
      Sequence 10, document 1
        consolidation: 1:24-cv-00102 joins 1:24-cv-00101
        consolidation: 1:24-cv-00103 joins 1:24-cv-00101
        filing: notice 1, mailed under 1:24-cv-00101
          | ORDER: 1:24-cv-102 and 1:24-cv-103 are consolidated into 1:24-cv-101.
      Sequence 20, document 2
        filing: notice 3, mailed under 1:24-cv-00101
          | ORDER.
        duplicate of notice 3: notice 2, mailed under 1:24-cv-00104
          CHECK: its docket sheet says: ORDER: 1:24-cv-102 is severed if Acme agrees.
          CHECK: it may order a consolidation, severance or reassignment that isn't shown
          CHECK: 1:24-cv-00104 wasn't in this group then
      Sequence 30, document 3
        correction, line 1: nysd | 30 | 3 | nothing
        filing: notice 4, mailed under 1:24-cv-00101
          CHECK: its docket sheet says: ORDER: 1:24-cv-102 is severed if Acme agrees.
          | ORDER.
      Sequence 40, document 4
        filing: notice 5, mailed under 1:24-cv-00102
          CHECK: it may order a consolidation, severance or reassignment that isn't shown
          | ORDER: This case is severed. Count II is severed.
        duplicate of notice 5: notice 6, mailed under 1:24-cv-00103
          CHECK: it may order a consolidation, severance or reassignment that isn't shown
          | ORDER: This case is severed.

    6 notices: 4 filings, 2 duplicates, 0 contradictions.
    6 lines are marked CHECK.

    """
  with_tool(() => {
    expect run_five(mails, ["nysd | 30 | 3 | nothing"]) == CommandResult { stdout }
  })
}
