// These tests run the real main on a simulated machine.
import server/scenarios { CommandResult, run_command, start_command, write_file }

const docket_list = "nysd | 1:24-cv-1 | Alder v. Acme\nnysd | 1:24-cv-2\nnysd | 1:24-cv-3\n"

fn with_tool(scene: fn()) {
  scenarios.run(main, autostart: false, files: [("dockets", docket_list), ("empty", "")], scene)
}

fn mail(docket: Int, sequence: Int, text: Str, document: Int = 1) -> Text {
  """
    From ecf@nysd.uscourts.gov Mon Mar  4 10:00:00 2024
    From: ecf@nysd.uscourts.gov

    Case Number: 1:24-cv-{docket}
    Filing Sequence Number: {sequence}
    Document Number: {document}
    Docket Text: {text}


    """
}

fn run_on(mails: [Text]) -> CommandResult { run_command("- dockets", input: mails.join("")) }

fn refusal(message: Str) -> CommandResult {
  CommandResult { exit_code: 2, stderr: "lineage: {message}\n" }
}

test "each notice is a filing, a duplicate or a contradiction" with scenarios {
  mails = [
    mail(1, 20, "ANSWER"),
    mail(1, 10, "COMPLAINT"),
    mail(1, 20, "ANSWER"),
    mail(9, 20, "ANSWER by Acme"),
    mail(1, 20, "LETTER", document: 2),
    mail(9, 30, "LETTER"),
    "From ann@example.org Mon Mar  4 10:00:00 2024\nSubject: Lunch?\n\nNoon.\n",
  ]
  stdout = """
    On its own: nysd 1:24-cv-00001 (Alder v. Acme)
      Sequence 10, document 1
        filing: notice 2, mailed under 1:24-cv-00001
          | COMPLAINT
      Sequence 20, document 1
        filing: notice 1, mailed under 1:24-cv-00001
          | ANSWER
        duplicate of notice 1: notice 3, mailed under 1:24-cv-00001
        duplicate of notice 1: notice 4, mailed under 1:24-cv-00009
          CHECK: 1:24-cv-00009 isn't on the docket list
          | ANSWER by Acme

    Contradictions
      Sequence 20, document 2, in nysd
        reason: the history of 1:24-cv-00001 already has that sequence number, with document 1
        contradiction: notice 5, mailed under 1:24-cv-00001
          | LETTER
      Sequence 30, document 1, in nysd
        reason: it wasn't mailed under any docket on the docket list
        contradiction: notice 6, mailed under 1:24-cv-00009
          | LETTER
      Not readable as a notice
        reason: it gives no docket number
        contradiction: notice 7
          | Lunch?

    7 notices: 2 filings, 2 duplicates, 3 contradictions.
    1 line is marked CHECK.

    """
  with_tool(() => {
    expect run_on(mails) == CommandResult { exit_code: 1, stdout }
  })
}

test "an empty mailbox has an empty history" with scenarios {
  stdout = "0 notices: 0 filings, 0 duplicates, 0 contradictions.\n"
  with_tool(() => {
    expect run_command("empty dockets") == CommandResult { stdout }
  })
}

test "mail can't control the terminal" with scenarios {
  with_tool(() => {
    expect run_on([mail(1, 1, "a\u{1b}[2Jb")]).stdout.contains("| a\u{fffd}[2Jb\n")
  })
}

test "input that can't be used is refused" with scenarios {
  with_tool(() => {
    expect run_command("empty x") == refusal("x: no such file or folder")
    expect run_command("x dockets") == refusal("x: no such file or folder")
    expect run_command("dockets dockets") == refusal(
      "dockets: the file isn't an mbox, because it doesn't begin with a From line that ends in LF or CR LF"
    )
    write_file("bad", "nysd | 1:24-cv-1\nnysd\n")
    expect run_command("empty bad")
      == refusal("bad: line 2: expected COURT | DOCKET NUMBER | TITLE")
  })
}

test "a report that's lost ends the tool with 3" with scenarios {
  with_tool(() => {
    process = start_command("empty dockets")
    process.close_output()
    expect process.wait_for_exit(1m) == 3
  })
}
