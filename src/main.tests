// The command's files, exit codes and examples. Its rules each have a file of tests in scenes/.
import server/scenarios { CommandResult, run_command, start_command, write_file }
import ./scenes/mailing { mail }
import ./scenes/running { refusal, run_on, run_with, with_tool }

const example_mailbox: [u8] = embed "../examples/notices.mbox"
const example_dockets: [u8] = embed "../examples/dockets.txt"
const marked_mailbox: [u8] = embed "../examples/marked.mbox"
const example_corrections: [u8] = embed "../examples/corrections.txt"

test "the README's example" with scenarios {
  stdout = """
    Group led by nysd 1:24-cv-00101 (Alder v. Acme)
      Member 1:24-cv-00102 (Birch v. Acme)
        joined at 110, still joined: 4 entries while joined, 110 to 140
      Member 1:24-cv-00103 (Cole v. Acme)
        joined at 110, left at 140: 3 entries while joined, 110 to 131
      Sequence 110, document 5
        consolidation: 1:24-cv-00102 joins 1:24-cv-00101
        consolidation: 1:24-cv-00103 joins 1:24-cv-00101
        filing: notice 1, mailed under 1:24-cv-00101 on 2024-03-05
          | ORDER: Cases 1:24-cv-102 and 1:24-cv-103 are consolidated into lead case 1:24-cv-101.
        duplicate of notice 1: notice 2, mailed under 1:24-cv-00102 on 2024-03-05
      Sequence 125, document 6
        filing: notice 5, mailed under 1:24-cv-00101 on 2024-03-12
          | ANSWER to the consolidated complaint.
        duplicate of notice 5: notice 4, mailed under 1:24-cv-00103 on 2024-03-12
      Sequence 131, document 7
        reassignment: to Judge Ann Lee
        filing: notice 7, mailed under 1:24-cv-00101 on 2024-03-15
          | Case reassigned to Judge Ann Lee.
      Sequence 140, document 8
        severance: 1:24-cv-00103 leaves 1:24-cv-00101
        filing: notice 6, mailed under 1:24-cv-00103 on 2024-03-20
          | ORDER: This case is severed from 1:24-cv-101.

    On its own: nysd 1:24-cv-00102 (Birch v. Acme)
      Sequence 104, document 1
        filing: notice 3, mailed under 1:24-cv-00102 on 2024-03-02
          | MOTION to Consolidate this case with 1:24-cv-101.
      Sequence 110, document 5: see the history of 1:24-cv-00101
        consolidation: 1:24-cv-00102 joins 1:24-cv-00101

    Contradictions
      Sequence 152, document 9, in nysd
        reason: 1:24-cv-00103 wasn't joined to a lead then
        contradiction: notice 8, mailed under 1:24-cv-00103 on 2024-03-26
          | ORDER: This case is severed from 1:24-cv-101.

    8 notices: 5 filings, 2 duplicates, 1 contradiction.

    """
  with_tool(() => {
    write_file("notices", example_mailbox)
    write_file("known", example_dockets)
    expect run_command("notices known") == CommandResult { exit_code: 1, stdout }
  })
}

test "the README's example of a correction" with scenarios {
  marked = """
    On its own: nysd 1:24-cv-00101 (Alder v. Acme)
      Sequence 110, document 5
        filing: notice 1, mailed under 1:24-cv-00101
          CHECK: it may order a consolidation, severance or reassignment that isn't shown
          | ORDER: (1) 1:24-cv-102 is consolidated into 1:24-cv-101; (2) the trial is put off.
        duplicate of notice 1: notice 2, mailed under 1:24-cv-00102
          CHECK: it may order a consolidation, severance or reassignment that isn't shown
          CHECK: 1:24-cv-00102 wasn't in this group then

    2 notices: 1 filing, 1 duplicate, 0 contradictions.
    3 lines are marked CHECK.

    """
  corrected = """
    Group led by nysd 1:24-cv-00101 (Alder v. Acme)
      Member 1:24-cv-00102 (Birch v. Acme)
        joined at 110, still joined: 1 entry while joined, 110
      Sequence 110, document 5
        consolidation: 1:24-cv-00102 joins 1:24-cv-00101
        correction, line 2: nysd | 110 | 5 | join 1:24-cv-102 to 1:24-cv-101 | clause 1
        filing: notice 1, mailed under 1:24-cv-00101
          | ORDER: (1) 1:24-cv-102 is consolidated into 1:24-cv-101; (2) the trial is put off.
        duplicate of notice 1: notice 2, mailed under 1:24-cv-00102

    2 notices: 1 filing, 1 duplicate, 0 contradictions.

    """
  with_tool(() => {
    write_file("notices", marked_mailbox)
    write_file("known", example_dockets)
    write_file("fixes", example_corrections)
    expect run_command("notices known") == CommandResult { stdout: marked }
    expect run_command("notices known --corrections fixes") == CommandResult { stdout: corrected }
  })
}

test "an empty mailbox has an empty history" with scenarios {
  stdout = "0 notices: 0 filings, 0 duplicates, 0 contradictions.\n"
  with_tool(() => {
    expect run_command("empty dockets") == CommandResult { stdout }
  })
}

test "mail can't control the terminal" with scenarios {
  with_tool(() => {
    expect run_on([mail(1, 1, "a\u{1b}[2Jb")]).stdout.contains("| a\u{fffd}[2Jb\n")
  })
}

test "input that can't be used is refused" with scenarios {
  with_tool(() => {
    expect run_command("empty x") == refusal("x: no such file or folder")
    expect run_command("x dockets") == refusal("x: no such file or folder")
    expect run_command("dockets dockets") == refusal(
      "dockets: the file isn't an mbox, because it doesn't begin with a From line that ends in LF or CR LF"
    )
    write_file("bad", "nysd | 1:24-cv-1\nnysd\n")
    expect run_command("empty bad")
      == refusal("bad: line 2: expected COURT | DOCKET NUMBER | TITLE")
  })
}

test "a docket that's listed twice is refused, however it's spelled" with scenarios {
  with_tool(() => {
    expect run_with("nysd | 1:24-cv-101\nNYSD | 1:2024-CV-00101-ABC\n", mail(101, 10, "COMPLAINT"))
      == refusal("known: line 2: 1:24-cv-00101 is listed twice")
  })
}

test "a report that's lost ends the tool with 3" with scenarios {
  with_tool(() => {
    process = start_command("empty dockets")
    process.close_output()
    expect process.wait_for_exit(1m) == 3
  })
}
