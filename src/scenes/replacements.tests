// A notice that's mailed again in other words.
import history/drawn
import history/model
import server/scenarios { CommandResult }
import ./mailing { dated, mail, on_march, with_rows }
import ./running { marks, run_five, run_with, with_tool }

// Returns a report's lines, without its quotes, its counts and the notices that aren't read.
fn without_unread(report: Str) -> List<Text> {
  var lines = List<Text>()
  for line in report.lines() {
    if line == "  Not readable as a notice" or line.contains(" notices: ") { break }
    if line == "      CHECK: a later notice replaces it" {
      _ = lines.pop()
    } else if not line.is_empty() and line != "Contradictions" and not line.starts_with("      |") {
      lines.push(line)
    }
  }

  lines
}

test "a notice that's mailed again with other words replaces the earlier one" with scenarios {
  mails = [
    mail(101, 10, "ORDER: #102 and #103 are consolidated into #101."),
    on_march(4, mail(101, 20, "ORDER: #102 is severed.", 2)),
    on_march(5, mail(101, 20, "ORDER: #103 is severed. Modified on 3/5/2024.", 2)),
  ]
  stdout = """
    Group led by nysd 1:24-cv-00101
      Member 1:24-cv-00102
        joined at 10, still joined: 2 entries while joined, 10 to 20
      Member 1:24-cv-00103
        joined at 10, left at 20: 1 entry while joined, 10
      Sequence 10, document 1
        consolidation: 1:24-cv-00102 joins 1:24-cv-00101
        consolidation: 1:24-cv-00103 joins 1:24-cv-00101
        filing: notice 1, mailed under 1:24-cv-00101
          | ORDER: 1:24-cv-102 and 1:24-cv-103 are consolidated into 1:24-cv-101.
      Sequence 20, document 2
        severance: 1:24-cv-00103 leaves 1:24-cv-00101
        filing: notice 3, mailed under 1:24-cv-00101 on 2024-03-05
          | ORDER: 1:24-cv-103 is severed. Modified on 3/5/2024.
        duplicate of notice 3: notice 2, mailed under 1:24-cv-00101 on 2024-03-04
          CHECK: a later notice replaces it
          | ORDER: 1:24-cv-102 is severed.

    3 notices: 2 filings, 1 duplicate, 0 contradictions.
    1 line is marked CHECK.

    """
  with_tool(() => { expect run_five(mails) == CommandResult { stdout } })
}

test "a mistyped lead is replaced, by the days and dockets that the report shows" with scenarios {
  mistyped = mail(101, 10, "ORDER: #102 is consolidated into #110.")
  mended = mail(101, 10, "ORDER: #102 is consolidated into #101.")
  mails = [
    on_march(5, mended.replace("1:24-cv-101", "1:24-cv-102")),
    dated("Mon, 4 Mar 2024 23:30:00 -0800", mistyped),
    dated("Tue, 5 Mar 2024 00:30:00 -0500", mended.replace("1:24-cv-101", "24-cv-101")),
    on_march(4, mistyped.replace("1:24-cv-101", "1:2024-CV-102-ABC")),
  ]
  stdout = """
    Group led by nysd 1:24-cv-00101
      Member 1:24-cv-00102
        joined at 10, still joined: 1 entry while joined, 10
      Sequence 10, document 1
        consolidation: 1:24-cv-00102 joins 1:24-cv-00101
        filing: notice 3, mailed under 1:24-cv-00101 on 2024-03-05
          | ORDER: 1:24-cv-102 is consolidated into 1:24-cv-101.
        duplicate of notice 3: notice 1, mailed under 1:24-cv-00102 on 2024-03-05
        duplicate of notice 3: notice 2, mailed under 1:24-cv-00101 on 2024-03-04
          CHECK: a later notice replaces it
          | ORDER: 1:24-cv-102 is consolidated into 1:24-cv-110.
        duplicate of notice 3: notice 4, mailed under 1:24-cv-00102 on 2024-03-04
          CHECK: a later notice replaces it
          | ORDER: 1:24-cv-102 is consolidated into 1:24-cv-110.

    4 notices: 1 filing, 3 duplicates, 0 contradictions.
    2 lines are marked CHECK.

    """
  with_tool(() => { expect run_five(mails) == CommandResult { stdout } })
}

test "the same day or text, no text, no date or another docket replaces no notice" with scenarios {
  mails = [
    on_march(4, mail(101, 10, "ORDER: #102 is consolidated into #101.")),
    dated("4 Mar 2024 16:00:00 -0500", mail(101, 10, "ORDER: #103 is consolidated into #101.")),
    on_march(4, mail(101, 20, "ANSWER.", 2)),
    on_march(5, mail(101, 20, "ANSWER.", 2)),
    on_march(6, mail(101, 20, "", 2)),
    mail(101, 30, "LETTER.", 3),
    on_march(5, mail(101, 30, "LETTER to the Court.", 3)),
    dated("soon", mail(101, 30, "LETTER from Acme.", 3)),
    on_march(6, mail(102, 30, "LETTER from Birch.", 3)),
  ]
  stdout = """
    Group led by nysd 1:24-cv-00101
      Member 1:24-cv-00102
        joined at 10, still joined: 3 entries while joined, 10 to 30
      Member 1:24-cv-00103
        joined at 10, still joined: 3 entries while joined, 10 to 30
      Sequence 10, document 1
        consolidation: 1:24-cv-00102 joins 1:24-cv-00101
        consolidation: 1:24-cv-00103 joins 1:24-cv-00101
        filing: notice 1, mailed under 1:24-cv-00101 on 2024-03-04
          | ORDER: 1:24-cv-102 is consolidated into 1:24-cv-101.
        duplicate of notice 1: notice 2, mailed under 1:24-cv-00101 on 2024-03-04
          | ORDER: 1:24-cv-103 is consolidated into 1:24-cv-101.
      Sequence 20, document 2
        filing: notice 3, mailed under 1:24-cv-00101 on 2024-03-04
          | ANSWER.
        duplicate of notice 3: notice 4, mailed under 1:24-cv-00101 on 2024-03-05
        duplicate of notice 3: notice 5, mailed under 1:24-cv-00101 on 2024-03-06
      Sequence 30, document 3
        filing: notice 6, mailed under 1:24-cv-00101
          | LETTER.
        duplicate of notice 6: notice 7, mailed under 1:24-cv-00101 on 2024-03-05
          | LETTER to the Court.
        duplicate of notice 6: notice 8, mailed under 1:24-cv-00101
          | LETTER from Acme.
        duplicate of notice 6: notice 9, mailed under 1:24-cv-00102 on 2024-03-06
          | LETTER from Birch.

    9 notices: 3 filings, 6 duplicates, 0 contradictions.

    """
  with_tool(() => { expect run_five(mails) == CommandResult { stdout } })
}

test "a replaced order and its marks are gone, though the new wording orders nothing"
    with scenarios {
  mails = [
    on_march(4, mail(101, 10, "ORDER: (1) #103 is consolidated into #101.")),
    on_march(
      5,
      mail(101, 10, "ORDER: #101 is consolidated with #102. Case reassigned to Judge Lee."),
    ),
    on_march(6, mail(101, 10, "ORDER: The trial is put off.")),
  ]
  stdout = """
    On its own: nysd 1:24-cv-00101
      Sequence 10, document 1
        filing: notice 3, mailed under 1:24-cv-00101 on 2024-03-06
          | ORDER: The trial is put off.
        duplicate of notice 3: notice 1, mailed under 1:24-cv-00101 on 2024-03-04
          CHECK: a later notice replaces it
          | ORDER: (1) 1:24-cv-103 is consolidated into 1:24-cv-101.
        duplicate of notice 3: notice 2, mailed under 1:24-cv-00101 on 2024-03-05
          CHECK: a later notice replaces it
          | ORDER: 1:24-cv-101 is consolidated with 1:24-cv-102. Case reassigned to Judge Lee.

    3 notices: 1 filing, 2 duplicates, 0 contradictions.
    2 lines are marked CHECK.

    """
  with_tool(() => { expect run_five(mails) == CommandResult { stdout } })
}

test "the old wording doesn't come back if the new one is impossible" with scenarios {
  mails = [
    on_march(4, mail(101, 10, "ORDER: #102 is consolidated into #101.")),
    on_march(5, mail(101, 10, "ORDER: #102 is severed.")),
  ]
  stdout = """
    Contradictions
      Sequence 10, document 1, in nysd
        reason: 1:24-cv-00102 wasn't joined to a lead then
        contradiction: notice 1, mailed under 1:24-cv-00101 on 2024-03-04
          CHECK: a later notice replaces it
          | ORDER: 1:24-cv-102 is consolidated into 1:24-cv-101.
        contradiction: notice 2, mailed under 1:24-cv-00101 on 2024-03-05
          | ORDER: 1:24-cv-102 is severed.

    2 notices: 0 filings, 0 duplicates, 2 contradictions.
    1 line is marked CHECK.

    """
  with_tool(() => {
    expect run_five(mails) == CommandResult { exit_code: 1, stdout }
  })
}

test "a correction outweighs both wordings, and a replaced notice keeps its one mark"
    with scenarios {
  mails = [
    on_march(4, mail(101, 10, "ORDER on motion.")),
    on_march(4, mail(103, 10, "ORDER on motion.")),
    on_march(5, mail(101, 10, "ORDER: #103 is consolidated into #101.")),
    on_march(5, mail(103, 10, "ORDER: #103 is consolidated into #101.")),
  ]
  stdout = """
    Group led by nysd 1:24-cv-00101
      Member 1:24-cv-00102
        joined at 10, still joined: 1 entry while joined, 10
      Sequence 10, document 1
        consolidation: 1:24-cv-00102 joins 1:24-cv-00101
        correction, line 1: nysd | 10 | 1 | join 1:24-cv-102 to 1:24-cv-101
        filing: notice 3, mailed under 1:24-cv-00101 on 2024-03-05
          | ORDER: 1:24-cv-103 is consolidated into 1:24-cv-101.
        duplicate of notice 3: notice 1, mailed under 1:24-cv-00101 on 2024-03-04
          CHECK: a later notice replaces it
          | ORDER on motion.
        duplicate of notice 3: notice 2, mailed under 1:24-cv-00103 on 2024-03-04
          CHECK: a later notice replaces it
          | ORDER on motion.
        duplicate of notice 3: notice 4, mailed under 1:24-cv-00103 on 2024-03-05
          CHECK: 1:24-cv-00103 wasn't in this group then

    4 notices: 1 filing, 3 duplicates, 0 contradictions.
    3 lines are marked CHECK.

    """
  with_tool(() => {
    expect run_five(mails, ["nysd | 10 | 1 | join #102 to #101"]) == CommandResult { stdout }
  })
}

test "a replaced notice's stamp still withdraws the filing, unless it stands" with scenarios {
  first = each(
    mail(101, 10, "ORDER. ENTERED IN ERROR."),
    with_rows(mail(101, 10, "ORDER."), "10,1,Filed in error."),
  )
  mails = [on_march(4, first), on_march(5, mail(101, 10, "ORDER: #102 is consolidated into #101."))]
  with_tool(() => {
    for run in [run_five(mails), run_five(mails, ["nysd | 10 | 1 | join #103 to #101"])] {
      expect not run.stdout.contains("joins")
      expect marks(run.stdout) == ["withdrawn", "a later notice replaces it"]
    }

    report = run_five(mails, ["nysd | 10 | 1 | stands"]).stdout
    expect report.contains("1:24-cv-00102 joins 1:24-cv-00101")
    expect marks(report) == ["a later notice replaces it"]
  })
}

test "a replaced notice's docket sheet orders nothing, and isn't marked" with scenarios {
  rows = each("10,1,ORDER: #103 is consolidated into #101.", "10,1,Case severed.", "99,9,ANSWER.")
  mails = [
    on_march(4, with_rows(mail(101, 10, "ORDER."), rows)),
    on_march(5, mail(101, 10, "ORDER: #102 is consolidated into #101.")),
  ]
  with_tool(() => {
    run = run_five(mails)
    expect run.exit_code == 0 and marks(run.stdout) == ["a later notice replaces it"]
    expect run.stdout.count("joins") == 1 and run.stdout.contains("1:24-cv-00102 joins")
  })
}

test "a notice with no text of its own is compared by the row that's shown for it" with scenarios {
  (rows, count) = each(("10,1,ANSWER.", 0), ("10,1,\n,,ANSWER.", 0), ("10,1,LETTER.", 1))
  mails = [on_march(4, mail(101, 10, "ANSWER.")), on_march(5, with_rows(mail(101, 10, ""), rows))]
  with_tool(() => { expect marks(run_five(mails).stdout).size == count })
}

test "a replaced notice doesn't stand for a filing whose copies all went astray" with scenarios {
  mails = [
    on_march(4, mail(105, 10, "ORDER.")),
    on_march(5, mail(105, 10, "ORDER: #102 is consolidated into #101.")),
  ]
  with_tool(() => {
    report = run_five(mails).stdout
    expect report.contains("filing: notice 2,")
    expect marks(report)
      == ["1:24-cv-00105 wasn't in this group then", "a later notice replaces it"]
  })
}

test "a member's copy that wasn't mailed again still counts, with the old wording" with scenarios {
  mails = [
    on_march(4, mail(101, 10, "ORDER: #102 is consolidated into #101.")),
    on_march(4, mail(102, 10, "ORDER: #102 is consolidated into #101.")),
    on_march(5, mail(101, 10, "ORDER: #103 is consolidated into #101.")),
  ]
  with_tool(() => {
    report = run_five(mails).stdout
    expect report.contains("1:24-cv-00102 joins") and report.contains("1:24-cv-00103 joins")
    expect marks(report) == ["a later notice replaces it"]
  })
}

test "a stamp that's mailed later withdraws the filing, and replaces the order" with scenarios {
  order = "ORDER: #102 is consolidated into #101."
  (text, count) = each(("{order} ENTERED IN ERROR.", 1), ("ENTERED IN ERROR.", 0))
  with_tool(() => {
    report = run_five([on_march(4, mail(101, 10, order)), on_march(5, mail(101, 10, text))]).stdout
    expect not report.contains("joins")
    expect marks(report) == List<Text>.filled(count, "withdrawn") + ["a later notice replaces it"]
  })
}

test "a contradiction's notices are quoted if they differ from the first, even if it's replaced"
    with scenarios {
  mails = [
    on_march(4, mail(101, 10, "ORDER.")),
    on_march(5, mail(101, 10, "ORDER: #102 is severed.")),
    on_march(4, mail(102, 10, "ORDER.")),
    on_march(5, mail(102, 10, "ORDER: #102 is severed.")),
  ]
  stdout = """
    Contradictions
      Sequence 10, document 1, in nysd
        reason: 1:24-cv-00102 wasn't joined to a lead then
        contradiction: notice 1, mailed under 1:24-cv-00101 on 2024-03-04
          CHECK: a later notice replaces it
          | ORDER.
        contradiction: notice 2, mailed under 1:24-cv-00101 on 2024-03-05
          | ORDER: 1:24-cv-102 is severed.
        contradiction: notice 3, mailed under 1:24-cv-00102 on 2024-03-04
          CHECK: a later notice replaces it
        contradiction: notice 4, mailed under 1:24-cv-00102 on 2024-03-05
          | ORDER: 1:24-cv-102 is severed.

    4 notices: 0 filings, 0 duplicates, 4 contradictions.
    2 lines are marked CHECK.

    """
  with_tool(() => {
    expect run_five(mails) == CommandResult { exit_code: 1, stdout }
  })
}

test "with no stamp, filings are shown as if their replaced notices had never been mailed" (
  seed: u32,
) with scenarios {
  mails = drawn.remailed(seed).filter(mail => mail.pages().all(page => page.stamp is none))
  lunch = "From ann@example.org Mon Mar  4 10:00:00 2024\n\nLunch?\n\n"  // It keeps the numbering.
  others = mails.map(it => if model.is_replaced(it, mails) { lunch } else { it.message() })
  with_tool(() => {
    whole = run_with(drawn.docket_list(), mails.map(it => it.message()).join(""))
    expect without_unread(whole.stdout)
      == without_unread(run_with(drawn.docket_list(), others.join("")).stdout)
  })
}
