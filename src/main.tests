// These tests run the real main on a simulated machine.
import history/drawn
import history/model
import history/notices { unclear_order }
import mail/shorthand { Choice, in_full, pick }
import server/scenarios { CommandResult, run_command, start_command, write_file }

const docket_list = "nysd | 1:24-cv-1 | Alder v. Acme\nnysd | 1:24-cv-2\nnysd | 1:24-cv-3\n"

fn with_tool(scene: fn()) {
  scenarios.run(main, autostart: false, files: [("dockets", docket_list), ("empty", "")], scene)
}

fn mail(docket: Int, sequence: Int, text: Str, document: Int = 1) -> Text {
  """
    From ecf@nysd.uscourts.gov Mon Mar  4 10:00:00 2024
    From: ecf@nysd.uscourts.gov

    Case Number: 1:24-cv-{docket}
    Filing Sequence Number: {sequence}
    Document Number: {document}
    Docket Text: {text}


    """
}

fn run_on(mails: [Text]) -> CommandResult { run_command("- dockets", input: mails.join("")) }

fn refusal(message: Str) -> CommandResult {
  CommandResult { exit_code: 2, stderr: "lineage: {message}\n" }
}

test "each notice is a filing, a duplicate or a contradiction" with scenarios {
  mails = [
    mail(1, 20, "ANSWER"),
    mail(1, 10, "COMPLAINT"),
    mail(1, 20, "ANSWER"),
    mail(9, 20, "ANSWER by Acme"),
    mail(1, 20, "LETTER", document: 2),
    mail(9, 30, "LETTER"),
    "From ann@example.org Mon Mar  4 10:00:00 2024\nSubject: Lunch?\n\nNoon.\n",
  ]
  stdout = """
    On its own: nysd 1:24-cv-00001 (Alder v. Acme)
      Sequence 10, document 1
        filing: notice 2, mailed under 1:24-cv-00001
          | COMPLAINT
      Sequence 20, document 1
        filing: notice 1, mailed under 1:24-cv-00001
          | ANSWER
        duplicate of notice 1: notice 3, mailed under 1:24-cv-00001
        duplicate of notice 1: notice 4, mailed under 1:24-cv-00009
          CHECK: 1:24-cv-00009 isn't on the docket list
          | ANSWER by Acme

    Contradictions
      Sequence 20, document 2, in nysd
        reason: the history of 1:24-cv-00001 already has that sequence number, with document 1
        contradiction: notice 5, mailed under 1:24-cv-00001
          | LETTER
      Sequence 30, document 1, in nysd
        reason: it wasn't mailed under any docket on the docket list
        contradiction: notice 6, mailed under 1:24-cv-00009
          | LETTER
      Not readable as a notice
        reason: it gives no docket number
        contradiction: notice 7
          | Lunch?

    7 notices: 2 filings, 2 duplicates, 3 contradictions.
    1 line is marked CHECK.

    """
  with_tool(() => {
    expect run_on(mails) == CommandResult { exit_code: 1, stdout }
  })
}

test "an empty mailbox has an empty history" with scenarios {
  stdout = "0 notices: 0 filings, 0 duplicates, 0 contradictions.\n"
  with_tool(() => {
    expect run_command("empty dockets") == CommandResult { stdout }
  })
}

test "mail can't control the terminal" with scenarios {
  with_tool(() => {
    expect run_on([mail(1, 1, "a\u{1b}[2Jb")]).stdout.contains("| a\u{fffd}[2Jb\n")
  })
}

test "input that can't be used is refused" with scenarios {
  with_tool(() => {
    expect run_command("empty x") == refusal("x: no such file or folder")
    expect run_command("x dockets") == refusal("x: no such file or folder")
    expect run_command("dockets dockets") == refusal(
      "dockets: the file isn't an mbox, because it doesn't begin with a From line that ends in LF or CR LF"
    )
    write_file("bad", "nysd | 1:24-cv-1\nnysd\n")
    expect run_command("empty bad")
      == refusal("bad: line 2: expected COURT | DOCKET NUMBER | TITLE")
  })
}

test "a report that's lost ends the tool with 3" with scenarios {
  with_tool(() => {
    process = start_command("empty dockets")
    process.close_output()
    expect process.wait_for_exit(1m) == 3
  })
}

const example_mailbox: [u8] = embed "../examples/notices.mbox"
const example_dockets: [u8] = embed "../examples/dockets.txt"

test "the README's example" with scenarios {
  stdout = """
    Group led by nysd 1:24-cv-00101 (Alder v. Acme)
      Member 1:24-cv-00102 (Birch v. Acme)
        joined at 110, still joined: 4 entries while joined, 110 to 140
      Member 1:24-cv-00103 (Cole v. Acme)
        joined at 110, left at 140: 3 entries while joined, 110 to 131
      Sequence 110, document 5
        consolidation: 1:24-cv-00102 joins 1:24-cv-00101
        consolidation: 1:24-cv-00103 joins 1:24-cv-00101
        filing: notice 1, mailed under 1:24-cv-00101 on 2024-03-05
          | ORDER: Cases 1:24-cv-102 and 1:24-cv-103 are consolidated into lead case 1:24-cv-101.
        duplicate of notice 1: notice 2, mailed under 1:24-cv-00102 on 2024-03-05
      Sequence 125, document 6
        filing: notice 5, mailed under 1:24-cv-00101 on 2024-03-12
          | ANSWER to the consolidated complaint.
        duplicate of notice 5: notice 4, mailed under 1:24-cv-00103 on 2024-03-12
      Sequence 131, document 7
        reassignment: to Judge Ann Lee
        filing: notice 7, mailed under 1:24-cv-00101 on 2024-03-15
          | Case reassigned to Judge Ann Lee.
      Sequence 140, document 8
        severance: 1:24-cv-00103 leaves 1:24-cv-00101
        filing: notice 6, mailed under 1:24-cv-00103 on 2024-03-20
          | ORDER: This case is severed from 1:24-cv-101.

    On its own: nysd 1:24-cv-00102 (Birch v. Acme)
      Sequence 104, document 1
        filing: notice 3, mailed under 1:24-cv-00102 on 2024-03-02
          | MOTION to Consolidate this case with 1:24-cv-101.
      Sequence 110, document 5: see the history of 1:24-cv-00101
        consolidation: 1:24-cv-00102 joins 1:24-cv-00101

    Contradictions
      Sequence 152, document 9, in nysd
        reason: 1:24-cv-00103 wasn't joined to a lead then
        contradiction: notice 8, mailed under 1:24-cv-00103 on 2024-03-26
          | ORDER: This case is severed from 1:24-cv-101.

    8 notices: 5 filings, 2 duplicates, 1 contradiction.

    """
  with_tool(() => {
    write_file("notices", example_mailbox)
    write_file("known", example_dockets)
    expect run_command("notices known") == CommandResult { exit_code: 1, stdout }
  })
}

test "a docket that's reassigned to another lead shows in both groups" with scenarios {
  mails = [
    mail(3, 10, "Case consolidated into 1:24-cv-1."),
    mail(3, 20, "Case reassigned to lead case 1:24-cv-2."),
    mail(2, 30, "ORDER OF SEVERANCE."),
    mail(1, 30, "ORDER OF SEVERANCE."),
  ]
  stdout = """
    Group led by nysd 1:24-cv-00001 (Alder v. Acme)
      Member 1:24-cv-00003
        joined at 10, left at 20: 1 entry while joined, 10
      Sequence 10, document 1
        consolidation: 1:24-cv-00003 joins 1:24-cv-00001
        filing: notice 1, mailed under 1:24-cv-00003
          | Case consolidated into 1:24-cv-1.
      Sequence 20, document 1: see the history of 1:24-cv-00002
        reassignment: 1:24-cv-00003 leaves 1:24-cv-00001 and joins 1:24-cv-00002
      Sequence 30, document 1: see the history of 1:24-cv-00002

    Group led by nysd 1:24-cv-00002
      Member 1:24-cv-00003
        joined at 20, still joined: 2 entries while joined, 20 to 30
      Sequence 20, document 1
        reassignment: 1:24-cv-00003 leaves 1:24-cv-00001 and joins 1:24-cv-00002
        filing: notice 2, mailed under 1:24-cv-00003
          | Case reassigned to lead case 1:24-cv-2.
      Sequence 30, document 1
        filing: notice 3, mailed under 1:24-cv-00002
          CHECK: it may order a consolidation, severance or reassignment that isn't shown
          | ORDER OF SEVERANCE.
        duplicate of notice 3: notice 4, mailed under 1:24-cv-00001
          CHECK: it may order a consolidation, severance or reassignment that isn't shown
          CHECK: 1:24-cv-00001 wasn't in this group then

    4 notices: 3 filings, 1 duplicate, 0 contradictions.
    3 lines are marked CHECK.

    """
  with_tool(() => { expect run_on(mails) == CommandResult { stdout } })
}

test "each impossible order is explained" with scenarios {
  (text, reason) = each(
    ("Case consolidated into 1:24-cv-9.", "it names 1:24-cv-00009, which isn't on the docket list"),
    ("Case consolidated into 1:24-cv-3.", "1:24-cv-00002 was already joined to 1:24-cv-00001"),
    (
      "Case severed from 1:24-cv-3.",
      "1:24-cv-00002 was joined to 1:24-cv-00001 then, not 1:24-cv-00003",
    ),
    (
      "1:24-cv-3 is consolidated into this case.",
      "1:24-cv-00002 can't lead while it's joined to 1:24-cv-00001",
    ),
    (
      "Case reassigned to 1:24-cv-3. Case consolidated into 1:24-cv-1.",
      "it gives 1:24-cv-00002 two leads",
    ),
  )
  with_tool(() => {
    outcome = run_on([mail(2, 10, "Case consolidated into 1:24-cv-1."), mail(2, 20, text)])
    expect outcome.exit_code == 1 and outcome.stdout.contains("reason: {reason}\n")
  })
}

// Docket 4 isn't listed, and a document of 0 stands for mail that isn't a notice.
type Small = Int where 1 <= it <= 4
type Sequence = Int where 1 <= it <= 9
type Document = Int where 0 <= it <= 2
type Act = plain | join(Small) | leave | move(Small)
data Mail { docket: Small, sequence: Sequence, document: Document, act: Act }

fn Mail.text(self) -> Text {
  if @document == 0 {
    return "From ann@example.org Mon Mar  4 10:00:00 2024\n\nLunch?\n\n"
  }

  wording: Text = match @act {
    :plain => "ANSWER"
    :join(lead) => "Case consolidated into 1:24-cv-{lead}."
    :leave => "Case severed."
    :move(lead) => "Case reassigned to 1:24-cv-{lead}."
  }

  mail(@docket, @sequence, wording, @document)
}

fn leading_number(text: Str) -> Int {
  text.cut(',').0.to_int() else panic("expected a number at the start of {text}")
}

test "the printed report has each notice once, under its own filing, in order" (mailbox: List<Mail>)
    with scenarios {
  with_tool(() => {
    outcome = run_on(mailbox.map(it => it.text()))
    var numbers = List<Int>(), heading = "", original = 0, last_sequence = 0
    var filings = Set<Text>(), is_history = true
    for line in outcome.stdout.lines() {
      if line == "Contradictions" { is_history = false }
      if line.is_empty() { last_sequence = 0 }
      if line.strip_prefix("  Sequence ") is some(rest) {
        expect not is_history or leading_number(rest) > last_sequence
        last_sequence = leading_number(rest)
        heading = rest.trim_suffix(", in nysd")
      }

      (role, some(rest)) = line.trim().cut_text(": notice ") else continue
      number = leading_number(rest)
      numbers.push(number)
      sent = mailbox[number - 1]
      expect sent.document == 0 or heading == "{sent.sequence}, document {sent.document}"
      if role == "filing" {
        expect is_history and not filings.has(heading)
        filings.add(heading)
        original = number
      } else if is_history {
        expect role == "duplicate of notice {original}"
      } else {
        expect role == "contradiction" and (sent.document == 0 or not filings.has(heading))
      }
    }

    expect numbers.sorted() == List.filled_by(mailbox.size, at => at + 1)
    expect outcome.exit_code == if is_history { 0 } else { 1 }
  })
}

test "a contradiction keeps its remarks" with scenarios {
  with_tool(() => {
    expect run_on([mail(9, 1, "ORDER OF SEVERANCE.")]).stdout
      .contains("contradiction: notice 1, mailed under 1:24-cv-00009\n      CHECK: it may order")
  })
}

// A filing's text, in which #101 stands for 1:24-cv-101, and the dockets that it's mailed under.
data Order { text: Text, mailed_under: List<Int> }

fn order(text: Str, mailed_under: [Int]) -> Order { Order { text, mailed_under } }

// The orders get the sequence numbers 10, 20 and so on.
fn run_orders(orders: [Order]) -> CommandResult {
  var mails = ""
  for at, next in orders {
    for docket in next.mailed_under { mails.add(mail(docket, (at + 1) * 10, next.text, at + 1)) }
  }

  run_five([mails])
}

// Runs the command on mail in which #101 stands for 1:24-cv-101, and with a file of corrections if
// its lines are given. Dockets 101 to 105 are listed for nysd, and 102 for cand.
fn run_five(mails: [Text], corrections: List<Text>? = none) -> CommandResult {
  nysd = List.filled_by(5, at => "nysd | #{101 + at}\n").join("")
  run_with(
    in_full("{nysd}cand | #102"),
    in_full(mails.join("")),
    corrections.map(lines => in_full(lines.join("\n"))),
  )
}

// Runs the command on these files. The mailbox is its standard input.
fn run_with(dockets: Str, mailbox: Str, corrections: Text? = none) -> CommandResult {
  write_file("known", dockets)
  fixes = corrections else return run_command("- known", input: mailbox)
  write_file("fixes", fixes)
  run_command("- known --corrections fixes", input: mailbox)
}

test "a refusal or a request is left to the clerk" with scenarios {
  orders = [
    order("ORDER: The Court declines to order #102 consolidated with #101.", [101]),
    order("Minute Entry: Defendant moved to have #103 consolidated with #101. Decision reserved.", [
      101,
    ]),
    order("ORDER: Defendant contends that #104 is consolidated with #101. Denied.", [101]),
  ]
  stdout = """
    On its own: nysd 1:24-cv-00101
      Sequence 10, document 1
        filing: notice 1, mailed under 1:24-cv-00101
          CHECK: it may order a consolidation, severance or reassignment that isn't shown
          | ORDER: The Court declines to order 1:24-cv-102 consolidated with 1:24-cv-101.
      Sequence 20, document 2
        filing: notice 2, mailed under 1:24-cv-00101
          CHECK: it may order a consolidation, severance or reassignment that isn't shown
          | Minute Entry: Defendant moved to have 1:24-cv-103 consolidated with 1:24-cv-101.
          | Decision reserved.
      Sequence 30, document 3
        filing: notice 3, mailed under 1:24-cv-00101
          CHECK: it may order a consolidation, severance or reassignment that isn't shown
          | ORDER: Defendant contends that 1:24-cv-104 is consolidated with 1:24-cv-101. Denied.

    3 notices: 3 filings, 0 duplicates, 0 contradictions.
    3 lines are marked CHECK.

    """
  with_tool(() => { expect run_orders(orders) == CommandResult { stdout } })
}

test "a condition is left to the clerk" with scenarios {
  orders = [
    order("ORDER: Briefing is stayed until #102 is consolidated with #101.", [101]),
    order("ORDER: #103 is consolidated into #101 once the fee is paid.", [101]),
    order("IT IS ORDERED that #102 is consolidated into #101 for all purposes.", [101]),
  ]
  stdout = """
    Group led by nysd 1:24-cv-00101
      Member 1:24-cv-00102
        joined at 30, still joined: 1 entry while joined, 30
      Sequence 10, document 1
        filing: notice 1, mailed under 1:24-cv-00101
          CHECK: it may order a consolidation, severance or reassignment that isn't shown
          | ORDER: Briefing is stayed until 1:24-cv-102 is consolidated with 1:24-cv-101.
      Sequence 20, document 2
        filing: notice 2, mailed under 1:24-cv-00101
          CHECK: it may order a consolidation, severance or reassignment that isn't shown
          | ORDER: 1:24-cv-103 is consolidated into 1:24-cv-101 once the fee is paid.
      Sequence 30, document 3
        consolidation: 1:24-cv-00102 joins 1:24-cv-00101
        filing: notice 3, mailed under 1:24-cv-00101
          | IT IS ORDERED that 1:24-cv-102 is consolidated into 1:24-cv-101 for all purposes.

    3 notices: 3 filings, 0 duplicates, 0 contradictions.
    2 lines are marked CHECK.

    """
  with_tool(() => { expect run_orders(orders) == CommandResult { stdout } })
}

test "severing a count doesn't sever the docket in the heading" with scenarios {
  with_tool(() => {
    report = run_orders([
      order("ORDER: #102 is consolidated into #101.", [101]),
      order("ORDER (#102): Count III is severed and stayed.", [101]),
    ]).stdout
    expect report.contains("joined at 10, still joined")
    expect report.ends_with("1 line is marked CHECK.\n")
  })
}

test "a list with semicolons is joined, and a range or a short form is left to the clerk"
    with scenarios {
  orders = [
    order("ORDER: Cases #102 through #104 are consolidated into #101.", [101]),
    order("ORDER: Cases #102, -103 and -104 are consolidated into #101.", [101]),
    order("ORDER: Cases #102; #103; and #104 are consolidated into #101.", [101]),
  ]
  stdout = """
    Group led by nysd 1:24-cv-00101
      Member 1:24-cv-00102
        joined at 30, still joined: 1 entry while joined, 30
      Member 1:24-cv-00103
        joined at 30, still joined: 1 entry while joined, 30
      Member 1:24-cv-00104
        joined at 30, still joined: 1 entry while joined, 30
      Sequence 10, document 1
        filing: notice 1, mailed under 1:24-cv-00101
          CHECK: it may order a consolidation, severance or reassignment that isn't shown
          | ORDER: Cases 1:24-cv-102 through 1:24-cv-104 are consolidated into 1:24-cv-101.
      Sequence 20, document 2
        filing: notice 2, mailed under 1:24-cv-00101
          CHECK: it may order a consolidation, severance or reassignment that isn't shown
          | ORDER: Cases 1:24-cv-102, -103 and -104 are consolidated into 1:24-cv-101.
      Sequence 30, document 3
        consolidation: 1:24-cv-00102 joins 1:24-cv-00101
        consolidation: 1:24-cv-00103 joins 1:24-cv-00101
        consolidation: 1:24-cv-00104 joins 1:24-cv-00101
        filing: notice 3, mailed under 1:24-cv-00101
          | ORDER: Cases 1:24-cv-102; 1:24-cv-103; and 1:24-cv-104 are consolidated into
          | 1:24-cv-101.

    3 notices: 3 filings, 0 duplicates, 0 contradictions.
    2 lines are marked CHECK.

    """
  with_tool(() => { expect run_orders(orders) == CommandResult { stdout } })
}

test "a short form after the verb is left to the clerk" with scenarios {
  text = "ORDER consolidating #102, {each("24cv103", "24 Civ. 103")} and #104 into #101."
  with_tool(() => {
    report = run_orders([order(text, [101])]).stdout
    expect report.starts_with("On its own") and report.ends_with("1 line is marked CHECK.\n")
  })
}

test "severing this case is left to the clerk if two members have a copy" with scenarios {
  orders = [
    order("ORDER: #102 and #103 are consolidated into #101.", [101]),
    order("ORDER: This case is severed from #101.", [101, 102, 103]),
  ]
  stdout = """
    Group led by nysd 1:24-cv-00101
      Member 1:24-cv-00102
        joined at 10, still joined: 2 entries while joined, 10 to 20
      Member 1:24-cv-00103
        joined at 10, still joined: 2 entries while joined, 10 to 20
      Sequence 10, document 1
        consolidation: 1:24-cv-00102 joins 1:24-cv-00101
        consolidation: 1:24-cv-00103 joins 1:24-cv-00101
        filing: notice 1, mailed under 1:24-cv-00101
          | ORDER: 1:24-cv-102 and 1:24-cv-103 are consolidated into 1:24-cv-101.
      Sequence 20, document 2
        filing: notice 2, mailed under 1:24-cv-00101
          CHECK: it may order a consolidation, severance or reassignment that isn't shown
          | ORDER: This case is severed from 1:24-cv-101.
        duplicate of notice 2: notice 3, mailed under 1:24-cv-00102
          CHECK: it may order a consolidation, severance or reassignment that isn't shown
        duplicate of notice 2: notice 4, mailed under 1:24-cv-00103
          CHECK: it may order a consolidation, severance or reassignment that isn't shown

    4 notices: 2 filings, 2 duplicates, 0 contradictions.
    3 lines are marked CHECK.

    """
  with_tool(() => { expect run_orders(orders) == CommandResult { stdout } })
}

test "the one member with a copy is severed, though its lead has one too" with scenarios {
  orders = [
    order("ORDER: #102 and #103 are consolidated into #101.", [101]),
    order("ORDER: This case is severed.", [103, 101]),
  ]
  stdout = """
    Group led by nysd 1:24-cv-00101
      Member 1:24-cv-00102
        joined at 10, still joined: 2 entries while joined, 10 to 20
      Member 1:24-cv-00103
        joined at 10, left at 20: 1 entry while joined, 10
      Sequence 10, document 1
        consolidation: 1:24-cv-00102 joins 1:24-cv-00101
        consolidation: 1:24-cv-00103 joins 1:24-cv-00101
        filing: notice 1, mailed under 1:24-cv-00101
          | ORDER: 1:24-cv-102 and 1:24-cv-103 are consolidated into 1:24-cv-101.
      Sequence 20, document 2
        severance: 1:24-cv-00103 leaves 1:24-cv-00101
        filing: notice 3, mailed under 1:24-cv-00101
          | ORDER: This case is severed.
        duplicate of notice 3: notice 2, mailed under 1:24-cv-00103

    3 notices: 2 filings, 1 duplicate, 0 contradictions.

    """
  with_tool(() => { expect run_orders(orders) == CommandResult { stdout } })
}

type Listed = Int where 101 <= it <= 105

// The dockets that a filing is mailed under, in the order of the mail and perhaps more than once.
type Copies = List<Listed> where 1 <= it.size <= 6

// What the report shows of the last order.
data Outcome { changes: List<Text> = [], checks: Int = 0, is_contradiction: Bool = false }

// Before the order, 101 leads 102 and 103, and 104 and 105 are on their own.
fn outcome_of(text: Str, copies: Copies) -> Outcome {
  run = run_orders([order("#102 and #103 are consolidated into #101.", [101]), order(text, copies)])
  var changes = Set<Text>(), is_last = false
  for line in run.stdout.lines() {
    if line.starts_with("  Sequence ") { is_last = line.starts_with("  Sequence 20") }
    (kind, some(change)) = line.trim().cut_text(": ") else continue
    if is_last and ["consolidation", "severance", "reassignment"].any(it => it == kind) {
      changes.add(change.replace("1:24-cv-00", ""))
    }
  }

  Outcome {
    changes: changes.keys().sorted(),
    checks: run.stdout.count("CHECK: it may order"),
    is_contradiction: run.exit_code == 1,
  }
}

fn members_among(copies: Copies) -> List<Int> { [102, 103].filter(docket => copies.has(docket)) }

test "this case is severed only if the copies point to one member" (
  copies: Copies,
  names_lead: Bool,
) with scenarios {
  with_tool(() => {
    outcome =
      outcome_of("This case is severed{if names_lead { " from #101" } else { "" }}.", copies)
    match members_among(copies) {
      [] => expect outcome
        == Outcome { is_contradiction: not names_lead or copies.any(it => it != 101) }
      [member] => expect outcome == Outcome { changes: ["{member} leaves 101"] }
      else => expect outcome == Outcome { checks: copies.size }
    }
  })
}

test "no sentence about this case takes two members from their lead" (copies: Copies)
    with scenarios {
  text = each(
    "This case is reassigned to lead case #104.",
    "This case is reassigned from #101 to #104.",
    "This case is severed from #101 and consolidated with #104.",
    "This case is severed and reassigned to Judge Lee.",
    "This case and #103 are severed.",
  )
  with_tool(() => {
    expect outcome_of(text, [102, 103] + copies.first_items(4))
      == Outcome { checks: 2 + copies.first_items(4).size }
  })
}

test "all of a sentence that severs this case is about the member" with scenarios {
  with_tool(() => {
    expect outcome_of("This case is severed from #101 and consolidated with #104.", [101, 103, 104])
      == Outcome { changes: ["103 leaves 101 and joins 104"] }
  })
}

test "consolidating this case joins each docket that has a copy" with scenarios {
  with_tool(() => {
    expect outcome_of("This case is consolidated into #101.", [101, 102, 104, 105])
      == Outcome { changes: ["104 joins 101", "105 joins 101"] }
  })
}

test "dockets that are consolidated with this action join the lead" with scenarios {
  orders = [
    order("ORDER: #102 and #103 are consolidated with this action.", [102, 101, 103]),
    order("ORDER: #104 is consolidated with this action.", [101, 102, 103, 104]),
  ]
  stdout = """
    Group led by nysd 1:24-cv-00101
      Member 1:24-cv-00102
        joined at 10, still joined: 2 entries while joined, 10 to 20
      Member 1:24-cv-00103
        joined at 10, still joined: 2 entries while joined, 10 to 20
      Member 1:24-cv-00104
        joined at 20, still joined: 1 entry while joined, 20
      Sequence 10, document 1
        consolidation: 1:24-cv-00102 joins 1:24-cv-00101
        consolidation: 1:24-cv-00103 joins 1:24-cv-00101
        filing: notice 2, mailed under 1:24-cv-00101
          | ORDER: 1:24-cv-102 and 1:24-cv-103 are consolidated with this action.
        duplicate of notice 2: notice 1, mailed under 1:24-cv-00102
        duplicate of notice 2: notice 3, mailed under 1:24-cv-00103
      Sequence 20, document 2
        consolidation: 1:24-cv-00104 joins 1:24-cv-00101
        filing: notice 4, mailed under 1:24-cv-00101
          | ORDER: 1:24-cv-104 is consolidated with this action.
        duplicate of notice 4: notice 5, mailed under 1:24-cv-00102
        duplicate of notice 4: notice 6, mailed under 1:24-cv-00103
        duplicate of notice 4: notice 7, mailed under 1:24-cv-00104

    7 notices: 2 filings, 5 duplicates, 0 contradictions.

    """
  with_tool(() => { expect run_orders(orders) == CommandResult { stdout } })
}

test "a docket that's named as a member isn't this action" with scenarios {
  orders = [order("ORDER: #102 and #103 are consolidated with this action.", [102])]
  stdout = """
    On its own: nysd 1:24-cv-00102
      Sequence 10, document 1
        filing: notice 1, mailed under 1:24-cv-00102
          CHECK: it may order a consolidation, severance or reassignment that isn't shown
          | ORDER: 1:24-cv-102 and 1:24-cv-103 are consolidated with this action.

    1 notice: 1 filing, 0 duplicates, 0 contradictions.
    1 line is marked CHECK.

    """
  with_tool(() => { expect run_orders(orders) == CommandResult { stdout } })
}

test "this case leads only on a copy that could be the lead's" (copies: Copies) with scenarios {
  text = each(
    "ORDER: #104 and #105 are consolidated with this action.",
    "ORDER consolidating #104 and #105 into this case.",
    "ORDER: #104 and #105 are consolidated. This case is the lead case.",
    "ORDER: #104 and #105 are reassigned to this case.",
  )
  with_tool(() => {
    expect outcome_of(text, copies)
      == if copies.has(101) {
        Outcome { changes: ["104 joins 101", "105 joins 101"] }
      } else if members_among(copies).is_empty() {
        Outcome { checks: copies.size }
      } else {
        Outcome { is_contradiction: true }  // A member can't lead.
      }
  })
}

test "a member is severed from this case only on its lead's copy" (copies: Copies) with scenarios {
  with_tool(() => {
    expect outcome_of("ORDER: #102 is severed from this case.", copies)
      == if copies.all(docket => docket == 102) {
        Outcome { checks: copies.size }
      } else if copies.has(101) and copies.all(docket => docket <= 103) {
        Outcome { changes: ["102 leaves 101"] }
      } else {
        Outcome { is_contradiction: true }
      }
  })
}

test "a sentence that no copy counts for leaves the others, and its mark, as they are"
    with scenarios {
  with_tool(() => {
    unclear = "#104 is consolidated with this action."
    expect outcome_of("{unclear} #103 is severed.", [104])
      == Outcome { changes: ["103 leaves 101"], checks: 1 }
    expect outcome_of("{unclear} #105 is severed. Count 2 is severed.", [104, 104]).checks == 2
    expect outcome_of("{unclear} #105 is severed.", [104])
      == Outcome { checks: 1, is_contradiction: true }
  })
}

test "a docket that's de-consolidated or unconsolidated is severed" with scenarios {
  orders = [
    order("ORDER: #102 and #103 are consolidated into #101.", [101]),
    order("ORDER (#102): Count III is severed and stayed.", [101]),
    order("ORDER: #102 is de-consolidated from #101.", [101]),
    order("ORDER: #103 is unconsolidated from #101.", [101]),
  ]
  stdout = """
    Group led by nysd 1:24-cv-00101
      Member 1:24-cv-00102
        joined at 10, left at 30: 2 entries while joined, 10 to 20
      Member 1:24-cv-00103
        joined at 10, left at 40: 3 entries while joined, 10 to 30
      Sequence 10, document 1
        consolidation: 1:24-cv-00102 joins 1:24-cv-00101
        consolidation: 1:24-cv-00103 joins 1:24-cv-00101
        filing: notice 1, mailed under 1:24-cv-00101
          | ORDER: 1:24-cv-102 and 1:24-cv-103 are consolidated into 1:24-cv-101.
      Sequence 20, document 2
        filing: notice 2, mailed under 1:24-cv-00101
          CHECK: it may order a consolidation, severance or reassignment that isn't shown
          | ORDER (1:24-cv-102): Count III is severed and stayed.
      Sequence 30, document 3
        severance: 1:24-cv-00102 leaves 1:24-cv-00101
        filing: notice 3, mailed under 1:24-cv-00101
          | ORDER: 1:24-cv-102 is de-consolidated from 1:24-cv-101.
      Sequence 40, document 4
        severance: 1:24-cv-00103 leaves 1:24-cv-00101
        filing: notice 4, mailed under 1:24-cv-00101
          | ORDER: 1:24-cv-103 is unconsolidated from 1:24-cv-101.

    4 notices: 4 filings, 0 duplicates, 0 contradictions.
    1 line is marked CHECK.

    """
  with_tool(() => { expect run_orders(orders) == CommandResult { stdout } })
}

test "a docket that shall serve as the lead case leads, and its member can be severed"
    with scenarios {
  orders = [
    order("ORDER: #101 is consolidated with #102. #101 shall serve as the lead case.", [101, 102]),
    order("ANSWER to complaint.", [101, 102]),
    order("ORDER: #102 is severed from #101.", [101, 102]),
  ]
  stdout = """
    Group led by nysd 1:24-cv-00101
      Member 1:24-cv-00102
        joined at 10, left at 30: 2 entries while joined, 10 to 20
      Sequence 10, document 1
        consolidation: 1:24-cv-00102 joins 1:24-cv-00101
        filing: notice 1, mailed under 1:24-cv-00101
          | ORDER: 1:24-cv-101 is consolidated with 1:24-cv-102. 1:24-cv-101 shall serve as the lead
          | case.
        duplicate of notice 1: notice 2, mailed under 1:24-cv-00102
      Sequence 20, document 2
        filing: notice 3, mailed under 1:24-cv-00101
          | ANSWER to complaint.
        duplicate of notice 3: notice 4, mailed under 1:24-cv-00102
      Sequence 30, document 3
        severance: 1:24-cv-00102 leaves 1:24-cv-00101
        filing: notice 5, mailed under 1:24-cv-00101
          | ORDER: 1:24-cv-102 is severed from 1:24-cv-101.
        duplicate of notice 5: notice 6, mailed under 1:24-cv-00102

    6 notices: 3 filings, 3 duplicates, 0 contradictions.

    """
  with_tool(() => { expect run_orders(orders) == CommandResult { stdout } })
}

test "this case leads if it will be the lead case" with scenarios {
  orders = [
    order("ORDER: This case is consolidated with #102 and #103. This case will be the lead case.", [
      103, 101, 102,
    ]),
  ]
  stdout = """
    Group led by nysd 1:24-cv-00101
      Member 1:24-cv-00102
        joined at 10, still joined: 1 entry while joined, 10
      Member 1:24-cv-00103
        joined at 10, still joined: 1 entry while joined, 10
      Sequence 10, document 1
        consolidation: 1:24-cv-00102 joins 1:24-cv-00101
        consolidation: 1:24-cv-00103 joins 1:24-cv-00101
        filing: notice 2, mailed under 1:24-cv-00101
          | ORDER: This case is consolidated with 1:24-cv-102 and 1:24-cv-103. This case will be the
          | lead case.
        duplicate of notice 2: notice 1, mailed under 1:24-cv-00103
        duplicate of notice 2: notice 3, mailed under 1:24-cv-00102

    3 notices: 1 filing, 2 duplicates, 0 contradictions.

    """
  with_tool(() => { expect run_orders(orders) == CommandResult { stdout } })
}

test "the lead case may be deemed so, or come after the verb" with scenarios {
  orders = [
    order("ORDER: #101 and #102 are consolidated. The lead case will be #101.", [101]),
    order("ORDER: #103 is consolidated with #104. #104 is deemed the lead case.", [104]),
  ]
  stdout = """
    Group led by nysd 1:24-cv-00101
      Member 1:24-cv-00102
        joined at 10, still joined: 1 entry while joined, 10
      Sequence 10, document 1
        consolidation: 1:24-cv-00102 joins 1:24-cv-00101
        filing: notice 1, mailed under 1:24-cv-00101
          | ORDER: 1:24-cv-101 and 1:24-cv-102 are consolidated. The lead case will be 1:24-cv-101.

    Group led by nysd 1:24-cv-00104
      Member 1:24-cv-00103
        joined at 20, still joined: 1 entry while joined, 20
      Sequence 20, document 2
        consolidation: 1:24-cv-00103 joins 1:24-cv-00104
        filing: notice 2, mailed under 1:24-cv-00104
          | ORDER: 1:24-cv-103 is consolidated with 1:24-cv-104. 1:24-cv-104 is deemed the lead
          | case.

    2 notices: 2 filings, 0 duplicates, 0 contradictions.

    """
  with_tool(() => { expect run_orders(orders) == CommandResult { stdout } })
}

test "a docket that will lead on a condition doesn't, and the clerk is told" with scenarios {
  orders = [
    order("ORDER: #102 is consolidated with #101. #102 will be the lead case if Acme consents.", [
      101,
    ]),
  ]
  stdout = """
    Group led by nysd 1:24-cv-00101
      Member 1:24-cv-00102
        joined at 10, still joined: 1 entry while joined, 10
      Sequence 10, document 1
        consolidation: 1:24-cv-00102 joins 1:24-cv-00101
        filing: notice 1, mailed under 1:24-cv-00101
          CHECK: it may order a consolidation, severance or reassignment that isn't shown
          | ORDER: 1:24-cv-102 is consolidated with 1:24-cv-101. 1:24-cv-102 will be the lead case
          | if Acme consents.

    1 notice: 1 filing, 0 duplicates, 0 contradictions.
    1 line is marked CHECK.

    """
  with_tool(() => { expect run_orders(orders) == CommandResult { stdout } })
}

test "a request after the verb doesn't choose the lead" with scenarios {
  text = "ORDER: #105 is consolidated with #104, and Acme asks that #105 be the lead case."
  with_tool(() => { expect outcome_of(text, [104]) == Outcome { checks: 1 } })
}

test "a later case that leads only by the order of the words is marked on every copy"
    with scenarios {
  orders = [
    order("ORDER: This case is consolidated with #102. All future filings shall be made in #101.", [
      101, 102,
    ]),
  ]
  stdout = """
    Group led by nysd 1:24-cv-00102
      Member 1:24-cv-00101
        joined at 10, still joined: 1 entry while joined, 10
      Sequence 10, document 1
        consolidation: 1:24-cv-00101 joins 1:24-cv-00102
        filing: notice 2, mailed under 1:24-cv-00102
          CHECK: only the order of the words makes 1:24-cv-00102 the lead
          | ORDER: This case is consolidated with 1:24-cv-102. All future filings shall be made in
          | 1:24-cv-101.
        duplicate of notice 2: notice 1, mailed under 1:24-cv-00101
          CHECK: only the order of the words makes 1:24-cv-00102 the lead

    2 notices: 1 filing, 1 duplicate, 0 contradictions.
    2 lines are marked CHECK.

    """
  with_tool(() => { expect run_orders(orders) == CommandResult { stdout } })
}

test "a lead that's earlier, or that's named, isn't marked" with scenarios {
  mails = [
    mail(900, 10, "ORDER: 1:24-cv-101 is consolidated with 1:23-cv-900.")
      .replace("1:24-cv-900", "1:23-cv-900"),
    mail(103, 20, "ORDER: 1:24-cv-102 is consolidated into 1:24-cv-103.", 2),
    mail(105, 30, "ORDER: 1:24-cv-104 is consolidated with lead case 1:24-cv-105.", 3),
  ]
  stdout = """
    Group led by nysd 1:23-cv-00900
      Member 1:24-cv-00101
        joined at 10, still joined: 1 entry while joined, 10
      Sequence 10, document 1
        consolidation: 1:24-cv-00101 joins 1:23-cv-00900
        filing: notice 1, mailed under 1:23-cv-00900
          | ORDER: 1:24-cv-101 is consolidated with 1:23-cv-900.

    Group led by nysd 1:24-cv-00103
      Member 1:24-cv-00102
        joined at 20, still joined: 1 entry while joined, 20
      Sequence 20, document 2
        consolidation: 1:24-cv-00102 joins 1:24-cv-00103
        filing: notice 2, mailed under 1:24-cv-00103
          | ORDER: 1:24-cv-102 is consolidated into 1:24-cv-103.

    Group led by nysd 1:24-cv-00105
      Member 1:24-cv-00104
        joined at 30, still joined: 1 entry while joined, 30
      Sequence 30, document 3
        consolidation: 1:24-cv-00104 joins 1:24-cv-00105
        filing: notice 3, mailed under 1:24-cv-00105
          | ORDER: 1:24-cv-104 is consolidated with lead case 1:24-cv-105.

    3 notices: 3 filings, 0 duplicates, 0 contradictions.

    """
  dockets = List.filled_by(5, at => "nysd | 1:24-cv-{101 + at}\n").join("") + "nysd | 1:23-cv-900"
  with_tool(() => {
    expect run_with(dockets, mails.join("")) == CommandResult { stdout }
  })
}

// The years span a century's end, and the serial numbers differ in length.
type Pick = Int where 0 <= it <= 4
data Number { year: Pick, serial: Pick, is_criminal: Bool }

fn Number.filed(self) -> (Int, Int) {
  ([1998, 1999, 2000, 2023, 2024][@year], [9, 10, 101, 99_999, 100_000][@serial])
}

fn Number.text(self, office: Int) -> Text {
  (year, serial) = @filed()
  "{office}:{(year % 100).zero_pad(2)}-{if @is_criminal { "cr" } else { "cv" }}-{serial.zero_pad(5)}"
}

// $A and $B join $L. Each wording has the dockets that it's mailed under.
table Joining | wording: Str                                      | copies: Str              | is_named: Bool {
  bare        | "$A and $B are consolidated with $L."             | "$A"                     | false
  active      | "ORDER consolidating $A and $B with $L."          | "$L $B $A"               | false
  this_member | "This case is consolidated with $L."              | "$B $L $A"               | false
  this_lead   | "$A and $B are consolidated with this action."    | "$A $L $B"               | false
  unread      | "$A and $B are consolidated with $L. File in $L." | "$L $L"                  | false
  requested   | "$A and $B are consolidated with $L. Acme asks that $L be the lead." | "$L"  | false
  into        | "$A and $B are consolidated into $L."             | "$A $L"                  | true
  with_lead   | "This case is consolidated with lead case $L."    | "$A $B $L"               | true
  named_after | "$A and $B are consolidated with $L. $L is deemed the lead case." | "$L $A"  | true
  named_first | "$L is consolidated with $A and $B. $L shall serve as the lead case." | "$B" | true
}

test "every copy is marked exactly where the order of the words puts a case under a later one" (
  a: Number,
  b: Number,
  lead: Number,
  joining: Joining,
) with scenarios {
  numbers = [("$A", a.text(1)), ("$B", b.text(3)), ("$L", lead.text(2))]
  copies = joining.copies.words().list()
  var mails =
    copies.map(docket => mail(0, 10, joining.wording).replace("1:24-cv-0", docket)).join("")
  for (name, number) in numbers { mails = mails.replace(name, number) }

  is_doubtful = not joining.is_named and [a, b].any(member => member.filed() < lead.filed())
  mark = "\n      CHECK: only the order of the words makes {lead.text(2)} the lead\n"
  with_tool(() => {
    run = run_with(numbers.map(((_, number)) => "nysd | {number}\n").join(""), mails)
    expect run.exit_code == 0 and run.stdout.starts_with("Group led by nysd {lead.text(2)}\n")
    expect run.stdout.count("still joined") == 2
    expect run.stdout.count(mark) == if is_doubtful { copies.size } else { 0 }
    expect run.stdout.count("CHECK:") == run.stdout.count(mark)
  })
}

// Returns the last three digits of each lead that's marked, in the order of the report.
fn doubtful_leads(report: Str) -> List<Text> {
  report.lines().filter_map(line => {
    lead = try line.trim().strip_prefix("CHECK: only the order of the words makes ")
    copy lead.trim_suffix(" the lead").last_bytes(3)
  })
}

test "each consolidation in an order is judged by its own words" with scenarios {
  (text, marked) = each(
    ("#104 is consolidated with #105. #102 is consolidated with #103.", "103 105"),
    ("ORDER consolidating #104 with #105 and consolidating #102 into #103.", "105"),
    ("#102 is consolidated with #103. #102 is consolidated into #103.", ""),
    ("#102 is consolidated with #103. #101 is consolidated into #103.", "103"),
    ("#102 is consolidated with #103. #103 will be the lead case if Acme consents.", "103"),
    ("#104 is severed from lead case #105. #102 is consolidated with #105.", "105"),
    ("#104 is severed from #105. #102 is consolidated with lead case #105.", ""),
    ("#102 is consolidated with #103 once the fee is paid.", ""),
  )
  with_tool(() => {
    run = run_orders([order("#104 is consolidated into #105.", [105]), order(text, [102])])
    expect run.exit_code == 0 and doubtful_leads(run.stdout).join(" ") == marked
  })
}

test "a copy that says nothing is marked too, as is a contradiction" with scenarios {
  with_tool(() => {
    order_text = "1:24-cv-1 is consolidated with 1:24-cv-2."
    expect doubtful_leads(run_on([mail(1, 10, "ORDER."), mail(2, 10, order_text)]).stdout)
      == ["002", "002"]

    run = run_on([mail(2, 10, "Case consolidated into 1:24-cv-1."), mail(1, 20, order_text)])
    expect run.exit_code == 1 and doubtful_leads(run.stdout) == ["002"]
  })
}

test "only federal numbers are compared" with scenarios {
  (member, lead) = each(("a1", "b2"), ("a1", "1:24-cv-2"), ("1:24-cv-1", "b2"))
  with_tool(() => {
    dockets = "{docket_list}nysd | a1\nnysd | b2\n"
    run = run_with(dockets, mail(1, 10, "{member} is consolidated with {lead}."))
    expect run.stdout.contains("still joined") and doubtful_leads(run.stdout).is_empty()
  })
}

test "reassigning this case is left to the clerk if a member and its lead have a copy"
    with scenarios {
  orders = [
    order("ORDER: #102 and #103 are consolidated into #101.", [101]),
    order("ORDER: This case is reassigned to lead case #104.", [101, 102]),
    order("ORDER: This case is reassigned from #101 to lead case #104.", [101, 103]),
  ]
  stdout = """
    Group led by nysd 1:24-cv-00101
      Member 1:24-cv-00102
        joined at 10, still joined: 3 entries while joined, 10 to 30
      Member 1:24-cv-00103
        joined at 10, left at 30: 2 entries while joined, 10 to 20
      Sequence 10, document 1
        consolidation: 1:24-cv-00102 joins 1:24-cv-00101
        consolidation: 1:24-cv-00103 joins 1:24-cv-00101
        filing: notice 1, mailed under 1:24-cv-00101
          | ORDER: 1:24-cv-102 and 1:24-cv-103 are consolidated into 1:24-cv-101.
      Sequence 20, document 2
        filing: notice 2, mailed under 1:24-cv-00101
          CHECK: it may order a consolidation, severance or reassignment that isn't shown
          | ORDER: This case is reassigned to lead case 1:24-cv-104.
        duplicate of notice 2: notice 3, mailed under 1:24-cv-00102
          CHECK: it may order a consolidation, severance or reassignment that isn't shown
      Sequence 30, document 3: see the history of 1:24-cv-00104
        reassignment: 1:24-cv-00103 leaves 1:24-cv-00101 and joins 1:24-cv-00104

    Group led by nysd 1:24-cv-00104
      Member 1:24-cv-00103
        joined at 30, still joined: 1 entry while joined, 30
      Sequence 30, document 3
        reassignment: 1:24-cv-00103 leaves 1:24-cv-00101 and joins 1:24-cv-00104
        filing: notice 4, mailed under 1:24-cv-00101
          | ORDER: This case is reassigned from 1:24-cv-101 to lead case 1:24-cv-104.
        duplicate of notice 4: notice 5, mailed under 1:24-cv-00103

    5 notices: 3 filings, 2 duplicates, 0 contradictions.
    2 lines are marked CHECK.

    """
  with_tool(() => { expect run_orders(orders) == CommandResult { stdout } })
}

test "this case is reassigned only if the copies point to the member or to the group" (
  copies: Copies,
  target: Listed,
) with scenarios {
  // The new lead's own copy moves nothing.
  movers = [101, 102, 103, 104, 105].filter(docket => copies.has(docket) and docket != target)
  in_group = movers.filter(docket => docket <= 103)
  with_tool(() => {
    outcome = outcome_of("This case is reassigned to lead case #{target}.", copies)
    if in_group.size > 1 {
      expect outcome == Outcome { checks: copies.size }
    } else if target is 102 | 103 and not movers.is_empty() and not movers.has(101) {
      expect outcome == Outcome { is_contradiction: true }  // A member can't lead.
    } else {
      changes = [101, 102, 103, 104, 105].filter_map(docket => {
        is_member = docket is 102 | 103
        if not movers.has(docket) and not (is_member and movers.has(101)) { return none }
        if not is_member { return "{docket} joins {target}" }
        if target == 101 { return none }
        if target == docket {
          "{docket} leaves 101"
        } else {
          "{docket} leaves 101 and joins {target}"
        }
      })

      expect outcome == Outcome { changes }
    }
  })
}

test "a reassignment that says which lead this case leaves moves just the member" with scenarios {
  text = each(
    "This case is reassigned from #101 to lead case #104.",
    "This case is severed from #101 and reassigned to lead case #104.",
    "This case is severed and reassigned to lead case #104.",
  )
  copies: Copies = each([101, 102], [102, 101], [104, 102, 101, 102])
  with_tool(() => {
    expect outcome_of(text, copies) == Outcome { changes: ["102 leaves 101 and joins 104"] }
  })
}

// Reads a report back into the model's facts. A docket is known by its last digit.
fn facts_in(report: Str) -> List<Text> {
  var facts = List<Text>(), group = ""
  for block in report.replace("\n    ", " ").lines() {
    if (block.strip_prefix("Group led by ") else block.strip_prefix("On its own: "))
        is some(heading) {
      group = "{heading.first_bytes(4)} {heading.last_bytes(1)}"
    }

    if block.strip_prefix("  Member 1:24-cv-0000") is some(rest) {
      facts.push("{group} leads {rest.first_bytes(1)}, {rest[2..].cut_text(" entr").0}")
    }

    lines =
      block.split_text("correction, line ").list()[1..].map(it => leading_number(it.cut(':').0))
    if block.starts_with("  correction") { facts.push("line {lines[0]} matches no filing") }
    if not block.starts_with("  Sequence ") or block.contains("see the history") { continue }
    unclear = block.count("CHECK: it may order")
    withdrawn = block.count("CHECK: it may have been entered in error")
    copies = block.count(", mailed under")
    replaced = block.count("CHECK: a later notice replaces it")
    counts = "{replaced} replaced, {unclear} unclear, {withdrawn} withdrawn"
    notices = "{copies} notices, {counts}, lines {lines}"
    filing = block.words().list()[..4].join(" ").trim_suffix(",")
    facts.push(match block.cut_text("{filing}, in ").1 {
      some(rest) => "{rest.first_bytes(4)} refuses {filing}: {notices}"
      none => "{group} has {filing}: {notices}"
    })
  }

  facts.sorted()
}

// Returns the numbers of the notices that are marked as replaced, sorted.
fn replaced_in(report: Str) -> List<Int> {
  entries = report.split_text(": notice ").list()[1..]
  entries
    .filter(it => it.contains("a later notice replaces it"))
    .map(it => leading_number(it))
    .sorted()
}

// Runs the command, with a file of corrections if there are `fixes`, and expects the report to
// have just the model's facts.
fn expect_report(mails: [drawn.Mail], fixes: List<drawn.Fix>?, expected: [Text]) {
  run = run_with(
    drawn.docket_list(),
    mails.map(it => it.message()).join(""),
    fixes.map(all => all.map(fix => fix.line()).join("\n")),
  )
  facts = facts_in(run.stdout)

  // The first of these only makes a failure short.
  expect facts.filter(it => not expected.has(it)) == expected.filter(it => not facts.has(it))
  expect facts == expected

  numbers = List.filled_by(mails.size, at => at + 1)
  expect replaced_in(run.stdout) == numbers.filter(it => model.is_replaced(mails[it - 1], mails))
  expect run.stdout.count("correction, line") == (fixes?.size else 0)
  is_faulty = expected.any(fact => fact.contains("refuses") or fact.contains("no filing"))
  expect run.exit_code == if is_faulty { 1 } else { 0 }
}

test "the report of a long mailbox from two courts matches a plain model, in any order" (seed: u32)
    with scenarios {
  mails = drawn.mailbox(seed)
  expected = model.facts(mails)
  with_tool(() => {
    for sent in [mails, mails.reversed()] { expect_report(sent, none, expected) }
  })
}

test "an order that adds to two groups is printed whole under the first" with scenarios {
  orders = [
    order("#105 is consolidated into #101.", [101]),
    order("#104 is consolidated into #103. #102 is consolidated into #101.", [103]),
  ]
  stdout = """
    Group led by nysd 1:24-cv-00101
      Member 1:24-cv-00105
        joined at 10, still joined: 2 entries while joined, 10 to 20
      Member 1:24-cv-00102
        joined at 20, still joined: 1 entry while joined, 20
      Sequence 10, document 1
        consolidation: 1:24-cv-00105 joins 1:24-cv-00101
        filing: notice 1, mailed under 1:24-cv-00101
          | 1:24-cv-105 is consolidated into 1:24-cv-101.
      Sequence 20, document 2
        consolidation: 1:24-cv-00102 joins 1:24-cv-00101
        consolidation: 1:24-cv-00104 joins 1:24-cv-00103
        filing: notice 2, mailed under 1:24-cv-00103
          | 1:24-cv-104 is consolidated into 1:24-cv-103. 1:24-cv-102 is consolidated into
          | 1:24-cv-101.

    Group led by nysd 1:24-cv-00103
      Member 1:24-cv-00104
        joined at 20, still joined: 1 entry while joined, 20
      Sequence 20, document 2: see the history of 1:24-cv-00101
        consolidation: 1:24-cv-00104 joins 1:24-cv-00103

    2 notices: 2 filings, 0 duplicates, 0 contradictions.

    """
  with_tool(() => { expect run_orders(orders) == CommandResult { stdout } })
}

test "each copy of a contradiction is counted, and is quoted if it differs" with scenarios {
  mails = [mail(1, 10, "ORDER."), mail(2, 10, "Case severed."), mail(3, 10, "ORDER.")]
  stdout = """
    Contradictions
      Sequence 10, document 1, in nysd
        reason: 1:24-cv-00002 wasn't joined to a lead then
        contradiction: notice 1, mailed under 1:24-cv-00001
          | ORDER.
        contradiction: notice 2, mailed under 1:24-cv-00002
          | Case severed.
        contradiction: notice 3, mailed under 1:24-cv-00003

    3 notices: 0 filings, 0 duplicates, 3 contradictions.

    """
  with_tool(() => {
    expect run_on(mails) == CommandResult { exit_code: 1, stdout }
  })
}

test "a docket that an order only speaks of doesn't move, or become the lead" with scenarios {
  text = each(
    "ORDER severing #102 and staying #103.",
    "ORDER: #104 is consolidated with #101, and the Clerk shall send a copy to #105.",
    "ORDER severing #102 (Signed by Judge Lee) Associated Cases: #102, #103",
  )
  with_tool(() => { expect outcome_of(text, [101]) == Outcome { checks: 1 } })
}

test "an order that was entered in error joins nothing, and every copy is marked" with scenarios {
  mails = [
    mail(101, 10, "ORDER: #102 is consolidated into #101. ENTERED IN ERROR."),
    mail(102, 10, "ORDER: #102 is consolidated into #101. ENTERED IN ERROR."),
    mail(101, 11, "ORDER: #103 is consolidated into #101.", 2),
  ]
  stdout = """
    Group led by nysd 1:24-cv-00101
      Member 1:24-cv-00103
        joined at 11, still joined: 1 entry while joined, 11
      Sequence 10, document 1
        filing: notice 1, mailed under 1:24-cv-00101
          CHECK: it may have been entered in error, so its order isn't shown
          | ORDER: 1:24-cv-102 is consolidated into 1:24-cv-101. ENTERED IN ERROR.
        duplicate of notice 1: notice 2, mailed under 1:24-cv-00102
          CHECK: it may have been entered in error, so its order isn't shown
          CHECK: 1:24-cv-00102 wasn't in this group then
      Sequence 11, document 2
        consolidation: 1:24-cv-00103 joins 1:24-cv-00101
        filing: notice 3, mailed under 1:24-cv-00101
          | ORDER: 1:24-cv-103 is consolidated into 1:24-cv-101.

    3 notices: 2 filings, 1 duplicate, 0 contradictions.
    3 lines are marked CHECK.

    """
  with_tool(() => { expect run_five(mails) == CommandResult { stdout } })
}

test "a stamp on one copy outweighs a plain copy, and a stamped answer isn't marked"
    with scenarios {
  mails = [
    mail(101, 10, "ORDER: #102 and #103 are consolidated into #101."),
    mail(101, 20, "ORDER: #102 is severed from #101.", 2),
    mail(102, 20, "ORDER: #102 is severed from #101. (Filed in error.)", 2),
    mail(101, 30, "ANSWER to complaint. FILED IN ERROR.", 3),
  ]
  stdout = """
    Group led by nysd 1:24-cv-00101
      Member 1:24-cv-00102
        joined at 10, still joined: 3 entries while joined, 10 to 30
      Member 1:24-cv-00103
        joined at 10, still joined: 3 entries while joined, 10 to 30
      Sequence 10, document 1
        consolidation: 1:24-cv-00102 joins 1:24-cv-00101
        consolidation: 1:24-cv-00103 joins 1:24-cv-00101
        filing: notice 1, mailed under 1:24-cv-00101
          | ORDER: 1:24-cv-102 and 1:24-cv-103 are consolidated into 1:24-cv-101.
      Sequence 20, document 2
        filing: notice 2, mailed under 1:24-cv-00101
          CHECK: it may have been entered in error, so its order isn't shown
          | ORDER: 1:24-cv-102 is severed from 1:24-cv-101.
        duplicate of notice 2: notice 3, mailed under 1:24-cv-00102
          CHECK: it may have been entered in error, so its order isn't shown
          | ORDER: 1:24-cv-102 is severed from 1:24-cv-101. (Filed in error.)
      Sequence 30, document 3
        filing: notice 4, mailed under 1:24-cv-00101
          | ANSWER to complaint. FILED IN ERROR.

    4 notices: 3 filings, 1 duplicate, 0 contradictions.
    2 lines are marked CHECK.

    """
  with_tool(() => { expect run_five(mails) == CommandResult { stdout } })
}

// Attaches a docket sheet with these rows to a mail.
fn with_rows(message: Str, rows: Str) -> Text {
  (headers, body) = message.cut_text("\n\n")
  """
    {headers}
    Content-Type: multipart/mixed; boundary=b

    --b

    {body else ""}--b
    Content-Type: text/csv

    Sequence,Document,Docket Text
    {rows}
    --b--


    """
}

test "a stamped row is quoted, and a withdrawn order is no contradiction and no new judge"
    with scenarios {
  mails = [
    with_rows(
      mail(101, 10, "ORDER: #102 is consolidated into #101."),
      "10,1,***ENTERED IN ERROR***",
    ),
    mail(101, 20, "ORDER: #103 is severed from #101. Entered in error.", 2),
    mail(101, 30, "Case reassigned to Judge Lee. ENTERED IN ERROR.", 3),
  ]
  stdout = """
    On its own: nysd 1:24-cv-00101
      Sequence 10, document 1
        filing: notice 1, mailed under 1:24-cv-00101
          CHECK: its docket sheet says: ***ENTERED IN ERROR***
          CHECK: it may have been entered in error, so its order isn't shown
          | ORDER: 1:24-cv-102 is consolidated into 1:24-cv-101.
      Sequence 20, document 2
        filing: notice 2, mailed under 1:24-cv-00101
          CHECK: it may have been entered in error, so its order isn't shown
          | ORDER: 1:24-cv-103 is severed from 1:24-cv-101. Entered in error.
      Sequence 30, document 3
        filing: notice 3, mailed under 1:24-cv-00101
          CHECK: it may have been entered in error, so its order isn't shown
          | Case reassigned to Judge Lee. ENTERED IN ERROR.

    3 notices: 3 filings, 0 duplicates, 0 contradictions.
    4 lines are marked CHECK.

    """
  with_tool(() => { expect run_five(mails) == CommandResult { stdout } })
}

// Returns the report's marks, with "withdrawn" for the one that a withdrawn order gets.
fn marks(report: Str) -> List<Text> {
  report.replace("it may have been entered in error, so its order isn't shown", "withdrawn")
    .lines()
    .filter_map(line => copy line.trim().strip_prefix("CHECK: "))
}

test "the mark for a withdrawn order takes the place of the other marks for it" with scenarios {
  text = each(
    "ORDER: #102 is consolidated into #101 once the fee is paid.",
    "ORDER: #101 is consolidated with #102.",
    "ORDER: #101 is consolidated with this action.",
    "ORDER: #109 is severed.",
  )
  stamped = each("{text} Filed in error.", "ENTERED IN\nERROR: {text}", "Refiled in error")
  with_tool(() => {
    run = run_five([mail(101, 10, text), mail(101, 10, stamped)])
    expect run.exit_code == 0 and run.stdout.starts_with("On its own")
    expect marks(run.stdout) == ["withdrawn", "withdrawn"]
  })
}

test "a stamped row is quoted once, if it differs and some copy has an order" with scenarios {
  severs = "Case severed."
  stamp = "Filed in error."
  (text, row, other, expected) = each(
    ("ANSWER", stamp, "ANSWER", ""),
    ("ORDER.", stamp, severs, "its docket sheet says: {stamp}|withdrawn|withdrawn"),
    (
      "ORDER.",
      "{severs} {stamp}",
      "",
      "its docket sheet says: {severs} {stamp}|withdrawn|withdrawn",
    ),
    ("ORDER. {stamp}", severs, "", "its docket sheet says: {severs}|withdrawn|withdrawn"),
    (stamp, stamp, severs, "withdrawn|withdrawn"),
    ("", stamp, severs, "withdrawn|withdrawn"),
  )
  with_tool(() => {
    run = run_five([with_rows(mail(101, 10, text), "10,1,{row}"), mail(101, 10, other)])
    expect run.exit_code == 0 and marks(run.stdout).join("|") == expected
  })
}

test "a withdrawn order is still a contradiction if any filing there would be" with scenarios {
  text = "ORDER: #102 is consolidated into #101. Entered in error."
  withdrawn = each(mail(109, 10, text, 2), mail(101, 10, text, 2))
  with_tool(() => {
    run = run_five([mail(101, 10, "ANSWER"), withdrawn])
    expect run.exit_code == 1 and marks(run.stdout) == ["withdrawn"]
  })
}

test "other words, a later order and another filing's row undo nothing" with scenarios {
  text = "ORDER: #102 is consolidated into #101."
  mails = each(
    mail(101, 10, "{text} Docketed in error. STRICKEN."),
    mail(101, 10, text) + mail(101, 20, "ORDER vacating [1], which was entered in error.", 2),
    with_rows(mail(101, 10, text), "9,7,Entered in error.\n10,1,{text}"),
  )
  with_tool(() => {
    report = run_five([mails]).stdout
    expect report.contains("joined at 10, still joined") and marks(report).is_empty()
  })
}

test "each docket that gets a new judge has its own line, in the order written" with scenarios {
  orders = [
    order("ORDER: #102 and #103 are consolidated into #101.", [101]),
    order("ORDER: #103 and #102 are reassigned to Judge Lee.", [101, 102]),
    order("ORDER: #102 is severed from #101 and reassigned to Judge Kim.", [101]),
    order("ORDER: This case is reassigned to Judge Roe.", [101]),
  ]
  stdout = """
    Group led by nysd 1:24-cv-00101
      Member 1:24-cv-00102
        joined at 10, left at 30: 2 entries while joined, 10 to 20
      Member 1:24-cv-00103
        joined at 10, still joined: 4 entries while joined, 10 to 40
      Sequence 10, document 1
        consolidation: 1:24-cv-00102 joins 1:24-cv-00101
        consolidation: 1:24-cv-00103 joins 1:24-cv-00101
        filing: notice 1, mailed under 1:24-cv-00101
          | ORDER: 1:24-cv-102 and 1:24-cv-103 are consolidated into 1:24-cv-101.
      Sequence 20, document 2
        reassignment: 1:24-cv-00103 to Judge Lee
        reassignment: 1:24-cv-00102 to Judge Lee
        filing: notice 2, mailed under 1:24-cv-00101
          | ORDER: 1:24-cv-103 and 1:24-cv-102 are reassigned to Judge Lee.
        duplicate of notice 2: notice 3, mailed under 1:24-cv-00102
      Sequence 30, document 3
        severance: 1:24-cv-00102 leaves 1:24-cv-00101
        reassignment: 1:24-cv-00102 to Judge Kim
        filing: notice 4, mailed under 1:24-cv-00101
          | ORDER: 1:24-cv-102 is severed from 1:24-cv-101 and reassigned to Judge Kim.
      Sequence 40, document 4
        reassignment: to Judge Roe
        filing: notice 5, mailed under 1:24-cv-00101
          | ORDER: This case is reassigned to Judge Roe.

    5 notices: 4 filings, 1 duplicate, 0 contradictions.

    """
  with_tool(() => { expect run_orders(orders) == CommandResult { stdout } })
}

test "a new judge's docket needn't be in the group or listed, but a range is left to the clerk"
    with scenarios {
  orders = [
    order("ORDER reassigning #104 to Judge Lee.", [101]),
    order("ORDER: #999 is reassigned to Judge Kim.", [101]),
    order("ORDER: #102 through #104 are reassigned to Judge Roe.", [101]),
  ]
  stdout = """
    On its own: nysd 1:24-cv-00101
      Sequence 10, document 1
        reassignment: 1:24-cv-00104 to Judge Lee
        filing: notice 1, mailed under 1:24-cv-00101
          | ORDER reassigning 1:24-cv-104 to Judge Lee.
      Sequence 20, document 2
        reassignment: 1:24-cv-00999 to Judge Kim
        filing: notice 2, mailed under 1:24-cv-00101
          | ORDER: 1:24-cv-999 is reassigned to Judge Kim.
      Sequence 30, document 3
        filing: notice 3, mailed under 1:24-cv-00101
          CHECK: it may order a consolidation, severance or reassignment that isn't shown
          | ORDER: 1:24-cv-102 through 1:24-cv-104 are reassigned to Judge Roe.

    3 notices: 3 filings, 0 duplicates, 0 contradictions.
    1 line is marked CHECK.

    """
  with_tool(() => { expect run_orders(orders) == CommandResult { stdout } })
}

// Returns the lines for a new judge that an order gets, in order, and then a "?" for each mark.
fn judge_lines(text: Str, copies: Copies = [101]) -> List<Text> {
  run = run_orders([order("#102 and #103 are consolidated into #101.", [101]), order(text, copies)])
  expect run.exit_code == 0
  lines = run.stdout.replace("1:24-cv-00", "")
    .lines()
    .filter_map(line => { copy line.strip_prefix("    reassignment: ") })

  lines.filter(line => line.contains("Judge")) + List.filled(run.stdout.count("CHECK: it may"), "?")
}

// A sentence that gives some dockets to Judge Lee. 106 and 107 aren't listed, and 100 stands for
// "this case".
type Reassigned = Int where 100 <= it <= 107

data Reassignment {
  first: Reassigned,
  more: [Reassigned?; 3],
  frame: Choice,
  spelling: Choice,
  mark: Choice,
}

fn Reassignment.dockets(self) -> List<Reassigned> {
  Set.of([@first] + @more.filter_map(it => it)).keys()
}

fn Reassignment.items(self) -> List<Text> {
  spelling = pick("#@|Case No. #@-ABC|Birch v. Acme, #@|#@ (Cole v. Acme, Inc.)", @spelling)
  @dockets().map(it => if it == 100 { "this case" } else { spelling.replace("@", "{it}") })
}

fn Reassignment.text(self, items: [Text]) -> Text {
  frames = """
    ORDER: LIST BE reassigned to Judge Lee|ORDER reassigning LIST to Judge Lee|
    ORDER: Owing to a conflict, LIST BE hereby reassigned from Judge Kim to Judge Lee|
    ORDER REASSIGNING CASES: LIST shall be reassigned to Judge Lee for all further proceedings|
    ORDER granting motion to reassign LIST to Judge Lee|ORDER: #105 is stayed. LIST BE reassigned to Judge Lee
    """

  // In "this case, A", A would be this case's number.
  mark = if @dockets().has(100) { " and" } else { pick(",|;|, and", @mark) }
  pick(frames, @frame)
    .replace("BE", if items.size == 1 { "is" } else { "are" })
    .replace("LIST", items.join("{mark} "))
}

test "a new judge is shown once for each docket that's reassigned, and for no other" (
  sentence: Reassignment,
  copies: Copies,
) with scenarios {
  expected =
    sentence.dockets().map(it => if it == 100 { "to Judge Lee" } else { "{it} to Judge Lee" })
  with_tool(() => {
    expect judge_lines(sentence.text(sentence.items()), copies) == expected
  })
}

test "no new judge is shown if a docket's number isn't written in full" (
  sentence: Reassignment,
  form: Choice,
  is_alone: Bool,
) with scenarios {
  forms =
    "-109|24cv109|24 Civ. 109|Case No. 109|#108 through #109|#108-109|1:24\u{2011}cv\u{2011}109"
  others = if is_alone { List<Text>() } else { sentence.items() }
  with_tool(() => {
    expect judge_lines(sentence.text(others + [pick(forms, form)])) == ["?"]
  })
}

test "a new judge goes to the dockets of its own verb" with scenarios {
  (text, expected) = each(
    ("ORDER severing #102 and reassigning it to Judge Lee.", "102 to Judge Lee"),
    ("ORDER severing #102 and reassigning lead case #101 to Judge Lee.", "101 to Judge Lee"),
    ("ORDER: #102 is reassigned (lead case #101) to Judge Lee.", "102 to Judge Lee"),
    ("ORDER: #104 is consolidated into #101 and reassigned to Judge Lee.", "104 to Judge Lee"),
    ("ORDER (#101): #102 is reassigned to Judge Lee.", "102 to Judge Lee"),
    ("ORDER: This case, #102, is reassigned to Judge Lee.", "102 to Judge Lee"),
    (
      "ORDER: #103 is reassigned to Judge Lee; #102 is reassigned to Judge Kim.",
      "103 to Judge Lee|102 to Judge Kim",
    ),
    ("ORDER reassigning from Judge Kim #102 to Judge Lee.", "?"),
    ("ORDER: #102 and the Cole action are reassigned to Judge Lee.", "?"),
    ("ORDER: 103 and this case are reassigned to Judge Lee.", "?"),
    ("ORDER reassigning this case and 103 to Judge Lee.", "?"),
    ("ORDER reassigning 103 to Judge Lee. #102 is severed.", "?"),
  )
  with_tool(() => { expect judge_lines(text).join("|") == expected })
}

test "a new judge for this case, or for no docket, is shown with no number" with scenarios {
  text = each(
    "ORDER: Reassigned to Judge Lee.",
    "ORDER: This case and all related cases are reassigned to Judge Lee.",
    "ORDER: Pursuant to General Order 14, this case is reassigned to Judge Lee.",
    "ORDER: Case reassigned to Judge Lee pursuant to 636(c) on 3/4/2024.",
    "ORDER: This case is consolidated with #104 and reassigned to Judge Lee. #101 is the lead case.",
  )
  with_tool(() => { expect judge_lines(text) == ["to Judge Lee"] })
}

test "a docket that a sentence only speaks of gets no new judge" with scenarios {
  (text, expected) = each(
    ("ORDER: #102 having settled, this case is reassigned to Judge Lee.", "to Judge Lee"),
    ("ORDER in lead case #101: Case reassigned to Judge Lee.", "to Judge Lee"),
    ("ORDER: #102 having settled, the remaining cases are reassigned to Judge Lee.", "?"),
    ("ORDER: The Court dismisses #102, and #103 is reassigned to Judge Lee.", "?"),
    ("ORDER: Judge Kim keeping #104 for trial, #102 and #103 are reassigned to Judge Lee.", "?"),
    ("ORDER: #104, now closed, Birch v. Acme, #102 and #103 are reassigned to Judge Lee.", "?"),
    ("ORDER: #102 (lead case #101) is reassigned to Judge Lee.", "?"),
    ("ORDER reassigning #102 (lead case #101) to Judge Lee.", "?"),
    ("ORDER reassigning all cases other than #102 to Judge Lee.", "?"),
  )
  with_tool(() => { expect judge_lines(text) == [expected] })
}

test "other words before a list never add their docket to it" (
  sentence: Reassignment,
  aside: Choice,
) with scenarios {
  asides = """
    #109 having settled,|In lead case #109,|Although #109 stays with Judge Kim,|
    Now that Birch v. Acme, #109, stands dismissed,|Judge Kim keeping #109 for trial,
    """
  items = sentence.items()
  with_tool(() => {
    text = sentence.text(["{pick(asides, aside)} {items[0]}"] + items[1..])
    (lines, whole) = (judge_lines(text), judge_lines(sentence.text(items)))

    // A semicolon may be taken to end a clause that's marked, and then the rest is a statement.
    expect lines == ["?"] or lines == whole or text.has(';') and lines == whole[1..] + ["?"]
  })
}

test "a docket that gets a new judge may be described, and may follow an opening" with scenarios {
  (text, expected) = each(
    ("#102 (the Birch action), #103 (the Cole action) and related case #104 are", "102 103 104"),
    ("#101 (lead case), #102 and the later-filed #103 are", "101 102 103"),
    ("Lead case #101 and member case #102, now before Judge Kim, are", "101 102"),
    ("The later-filed cases #102, #103 and #104 are", "102 103 104"),
    ("#102, as well as #103, is", "102 103"),
    ("Judge Kim having recused, #102 currently before her is", "102"),
    ("Pursuant to 28 U.S.C. § 455, #102 is", "102"),
    ("Effective March 4, 2024, #102 and #103 are", "102 103"),
  )
  with_tool(() => {
    expect judge_lines("ORDER: {text} reassigned to Judge Lee.")
      == expected.words().map(docket => "{docket} to Judge Lee")
  })
}

test "a word or a docket number that flowed mail splits is read whole" with scenarios {
  flowed = "uscourts.gov\nContent-Type: text/plain; format=flowed"
  mails = [
    mail(101, 10, "ORDER: #102 and 1:24- \ncv-103 are consoli \ndated into  \n#101.")
      .replace("uscourts.gov\n", "{flowed}; delsp=yes\n"),
    mail(101, 20, "ORDER: #103 is severed \nfrom #101.", 2).replace("uscourts.gov\n", "{flowed}\n"),
  ]
  stdout = """
    Group led by nysd 1:24-cv-00101
      Member 1:24-cv-00102
        joined at 10, still joined: 2 entries while joined, 10 to 20
      Member 1:24-cv-00103
        joined at 10, left at 20: 1 entry while joined, 10
      Sequence 10, document 1
        consolidation: 1:24-cv-00102 joins 1:24-cv-00101
        consolidation: 1:24-cv-00103 joins 1:24-cv-00101
        filing: notice 1, mailed under 1:24-cv-00101
          | ORDER: 1:24-cv-102 and 1:24-cv-103 are consolidated into 1:24-cv-101.
      Sequence 20, document 2
        severance: 1:24-cv-00103 leaves 1:24-cv-00101
        filing: notice 2, mailed under 1:24-cv-00101
          | ORDER: 1:24-cv-103 is severed from 1:24-cv-101.

    2 notices: 2 filings, 0 duplicates, 0 contradictions.

    """
  with_tool(() => { expect run_five(mails) == CommandResult { stdout } })
}

test "a corrected order loses its marks, and later filings are judged by it" with scenarios {
  text = "ORDER: (1) #102 is consolidated into #101; (2) the trial is put off."
  mails = [
    mail(101, 10, text),
    mail(102, 10, text),
    mail(102, 11, "ANSWER.", 2),
    mail(101, 11, "ANSWER.", 2),
    mail(102, 12, "ORDER: #102 is severed from #101.", 3),
  ]
  lines: List<Text> = [
    "# Read against the signed order.",
    "",
    "  nysd | 10 | 1 | join #102 to #101 | clause 1  ",
  ]
  stdout = """
    Group led by nysd 1:24-cv-00101
      Member 1:24-cv-00102
        joined at 10, left at 12: 2 entries while joined, 10 to 11
      Sequence 10, document 1
        consolidation: 1:24-cv-00102 joins 1:24-cv-00101
        correction, line 3: nysd | 10 | 1 | join 1:24-cv-102 to 1:24-cv-101 | clause 1
        filing: notice 1, mailed under 1:24-cv-00101
          | ORDER: (1) 1:24-cv-102 is consolidated into 1:24-cv-101; (2) the trial is put off.
        duplicate of notice 1: notice 2, mailed under 1:24-cv-00102
      Sequence 11, document 2
        filing: notice 4, mailed under 1:24-cv-00101
          | ANSWER.
        duplicate of notice 4: notice 3, mailed under 1:24-cv-00102
      Sequence 12, document 3
        severance: 1:24-cv-00102 leaves 1:24-cv-00101
        filing: notice 5, mailed under 1:24-cv-00102
          | ORDER: 1:24-cv-102 is severed from 1:24-cv-101.

    5 notices: 3 filings, 2 duplicates, 0 contradictions.

    """
  with_tool(() => {
    expect run_five(mails, lines) == CommandResult { stdout }
    expect run_five(mails, lines[..2]) == run_five(mails)
  })
}

test "a filing that orders nothing joins no docket, and has no new judge" with scenarios {
  mails = [
    mail(101, 10, "ORDER: #102 is consolidated into #101. Case reassigned to Judge Lee."),
    mail(101, 11, "ANSWER.", 2),
    mail(102, 11, "ANSWER.", 2),
  ]
  stdout = """
    On its own: nysd 1:24-cv-00101
      Sequence 10, document 1
        correction, line 1: nysd | 10 | 1 | nothing | vacated
        filing: notice 1, mailed under 1:24-cv-00101
          | ORDER: 1:24-cv-102 is consolidated into 1:24-cv-101. Case reassigned to Judge Lee.
      Sequence 11, document 2
        filing: notice 2, mailed under 1:24-cv-00101
          | ANSWER.
        duplicate of notice 2: notice 3, mailed under 1:24-cv-00102
          CHECK: 1:24-cv-00102 wasn't in this group then

    3 notices: 2 filings, 1 duplicate, 0 contradictions.
    1 line is marked CHECK.

    """
  with_tool(() => {
    expect run_five(mails, ["nysd | 10 | 1 | nothing | vacated"]) == CommandResult { stdout }
  })
}

test "corrections replace a doubtful lead, and can name a new judge" with scenarios {
  text = "ORDER: #101 is consolidated with #102. The former is the master docket."
  mails = [102, 101].map(docket => {
    mail(docket, 10, text).replace("Document Number: 1", "Document Number: No document attached")
  })

  lines: List<Text> = [
    "NYSD | 10 | none | Assign 24-cv-102 to Judge Ann Lee",
    "nysd | 10 | none | JOIN 1:2024-CV-00102-ABC TO #101",
  ]
  stdout = """
    Group led by nysd 1:24-cv-00101
      Member 1:24-cv-00102
        joined at 10, still joined: 1 entry while joined, 10
      Sequence 10, no document
        consolidation: 1:24-cv-00102 joins 1:24-cv-00101
        reassignment: 1:24-cv-00102 to Judge Ann Lee
        correction, line 1: NYSD | 10 | none | Assign 24-cv-102 to Judge Ann Lee
        correction, line 2: nysd | 10 | none | JOIN 1:2024-CV-00102-ABC TO 1:24-cv-101
        filing: notice 2, mailed under 1:24-cv-00101
          | ORDER: 1:24-cv-101 is consolidated with 1:24-cv-102. The former is the master docket.
        duplicate of notice 2: notice 1, mailed under 1:24-cv-00102

    2 notices: 1 filing, 1 duplicate, 0 contradictions.

    """
  with_tool(() => { expect run_five(mails, lines) == CommandResult { stdout } })
}

test "a correction is shown only in the history that has its filing's notices" with scenarios {
  mails = [
    mail(101, 10, "ORDER: #102 and #103 are consolidated into #101."),
    mail(102, 20, "MEMO ENDORSEMENT: So ordered.", 2),
  ]
  lines: List<Text> = ["nysd | 20 | 2 | move #102 to #104", "nysd | 20 | 2 | sever #103"]
  stdout = """
    Group led by nysd 1:24-cv-00101
      Member 1:24-cv-00102
        joined at 10, left at 20: 1 entry while joined, 10
      Member 1:24-cv-00103
        joined at 10, left at 20: 1 entry while joined, 10
      Sequence 10, document 1
        consolidation: 1:24-cv-00102 joins 1:24-cv-00101
        consolidation: 1:24-cv-00103 joins 1:24-cv-00101
        filing: notice 1, mailed under 1:24-cv-00101
          | ORDER: 1:24-cv-102 and 1:24-cv-103 are consolidated into 1:24-cv-101.
      Sequence 20, document 2: see the history of 1:24-cv-00104
        reassignment: 1:24-cv-00102 leaves 1:24-cv-00101 and joins 1:24-cv-00104
        severance: 1:24-cv-00103 leaves 1:24-cv-00101

    Group led by nysd 1:24-cv-00104
      Member 1:24-cv-00102
        joined at 20, still joined: 1 entry while joined, 20
      Sequence 20, document 2
        reassignment: 1:24-cv-00102 leaves 1:24-cv-00101 and joins 1:24-cv-00104
        severance: 1:24-cv-00103 leaves 1:24-cv-00101
        correction, line 1: nysd | 20 | 2 | move 1:24-cv-102 to 1:24-cv-104
        correction, line 2: nysd | 20 | 2 | sever 1:24-cv-103
        filing: notice 2, mailed under 1:24-cv-00102
          | MEMO ENDORSEMENT: So ordered.

    2 notices: 2 filings, 0 duplicates, 0 contradictions.

    """
  with_tool(() => { expect run_five(mails, lines) == CommandResult { stdout } })
}

test "if one correction is impossible, neither the others nor the wording takes effect"
    with scenarios {
  mails = [101, 104].map(docket => mail(docket, 10, "ORDER: #104 is consolidated into #101."))
  lines: List<Text> = ["nysd | 10 | 1 | join #102 to #101", "nysd | 10 | 1 | sever #103"]
  stdout = """
    Contradictions
      Sequence 10, document 1, in nysd
        reason: 1:24-cv-00103 wasn't joined to a lead then
        correction, line 1: nysd | 10 | 1 | join 1:24-cv-102 to 1:24-cv-101
        correction, line 2: nysd | 10 | 1 | sever 1:24-cv-103
        contradiction: notice 1, mailed under 1:24-cv-00101
          | ORDER: 1:24-cv-104 is consolidated into 1:24-cv-101.
        contradiction: notice 2, mailed under 1:24-cv-00104

    2 notices: 0 filings, 0 duplicates, 2 contradictions.

    """
  with_tool(() => {
    expect run_five(mails, lines) == CommandResult { exit_code: 1, stdout }
  })
}

test "corrections that match no filing do nothing, and are listed" with scenarios {
  mails = [mail(101, 10, "ORDER: #102 is consolidated into #101.")]
  lines: List<Text> = [
    "nysd | 10 | 1-1 | nothing",
    "cand | 10 | 1 | sever #102",
    "nysd | 9 | 1 | join #103 to #101 | not mailed yet",
  ]
  stdout = """
    Group led by nysd 1:24-cv-00101
      Member 1:24-cv-00102
        joined at 10, still joined: 1 entry while joined, 10
      Sequence 10, document 1
        consolidation: 1:24-cv-00102 joins 1:24-cv-00101
        filing: notice 1, mailed under 1:24-cv-00101
          | ORDER: 1:24-cv-102 is consolidated into 1:24-cv-101.

    Corrections that match no filing
      correction, line 1: nysd | 10 | 1-1 | nothing
      correction, line 2: cand | 10 | 1 | sever 1:24-cv-102
      correction, line 3: nysd | 9 | 1 | join 1:24-cv-103 to 1:24-cv-101 | not mailed yet

    1 notice: 1 filing, 0 duplicates, 0 contradictions.

    """
  with_tool(() => {
    expect run_five(mails, lines) == CommandResult { exit_code: 1, stdout }
  })
}

test "a file of corrections that can't be used is refused" with scenarios {
  lines: List<Text> = [
    "nysd | 10 | 1 | join #102 to #101",
    "nysd | 10 | 1 | join #130 to #101",
    "nysd | 10 | 1 | merge #103",
  ]
  with_tool(() => {
    expect run_five([mail(101, 10, "MEMO ENDORSEMENT: So ordered.")], lines)
      == refusal("fixes: line 2: 1:24-cv-00130 isn't on the docket list for nysd")
    expect run_command("empty dockets --corrections x") == refusal("x: no such file or folder")
  })
}

test "a withdrawn filing stays withdrawn, unless it stands" with scenarios {
  mails = [
    mail(101, 10, "ORDER: #102 is joined with #101. ENTERED IN ERROR."),
    mail(101, 11, "ORDER: #103 is consolidated into #101. Document 9 was filed in error.", 2),
    mail(101, 12, "ORDER: #103 is severed. ENTERED IN ERROR.", 3),
    mail(101, 13, "ORDER: #104 is joined with #101. Document 8 was filed in error.", 4),
  ]
  lines: List<Text> = [
    "nysd | 10 | 1 | join #102 to #101",
    "nysd | 11 | 2 | stands",
    "nysd | 12 | 3 | nothing",
    "nysd | 13 | 4 | join #104 to #101",
    "nysd | 13 | 4 | stands",
  ]
  stdout = """
    Group led by nysd 1:24-cv-00101
      Member 1:24-cv-00103
        joined at 11, still joined: 3 entries while joined, 11 to 13
      Member 1:24-cv-00104
        joined at 13, still joined: 1 entry while joined, 13
      Sequence 10, document 1
        correction, line 1: nysd | 10 | 1 | join 1:24-cv-102 to 1:24-cv-101
        filing: notice 1, mailed under 1:24-cv-00101
          CHECK: it may have been entered in error, so its order isn't shown
          | ORDER: 1:24-cv-102 is joined with 1:24-cv-101. ENTERED IN ERROR.
      Sequence 11, document 2
        consolidation: 1:24-cv-00103 joins 1:24-cv-00101
        correction, line 2: nysd | 11 | 2 | stands
        filing: notice 2, mailed under 1:24-cv-00101
          | ORDER: 1:24-cv-103 is consolidated into 1:24-cv-101. Document 9 was filed in error.
      Sequence 12, document 3
        correction, line 3: nysd | 12 | 3 | nothing
        filing: notice 3, mailed under 1:24-cv-00101
          | ORDER: 1:24-cv-103 is severed. ENTERED IN ERROR.
      Sequence 13, document 4
        consolidation: 1:24-cv-00104 joins 1:24-cv-00101
        correction, line 4: nysd | 13 | 4 | join 1:24-cv-104 to 1:24-cv-101
        correction, line 5: nysd | 13 | 4 | stands
        filing: notice 4, mailed under 1:24-cv-00101
          | ORDER: 1:24-cv-104 is joined with 1:24-cv-101. Document 8 was filed in error.

    4 notices: 4 filings, 0 duplicates, 0 contradictions.
    1 line is marked CHECK.

    """
  with_tool(() => { expect run_five(mails, lines) == CommandResult { stdout } })
}

// Returns the marks of filing 10, which has these actions, with a bar between them.
fn marks_after(mails: [Text], actions: Str) -> Text {
  lines = actions.split(',').map(action => "nysd | 10 | 1 | {action}")
  marks(run_five(mails, lines).stdout).join("|").replace(unclear_order, "unclear")
}

test "a correction clears the marks for a filing's wording or its stamp, and no others"
    with scenarios {
  unclear = "Case is severed once the fee is paid."
  doubtful = "#101 is consolidated with #102."
  stamp = "Filed in error."
  (text, row, actions, expected) = each(
    (unclear, unclear, "nothing", ""),
    (unclear, unclear, "sever #103", ""),
    (unclear, unclear, "stands", "unclear"),
    (doubtful, doubtful, "sever #103", ""),
    (doubtful, stamp, "stands", "only the order of the words makes 1:24-cv-00102 the lead"),
    ("ORDER.", unclear, "nothing", "its docket sheet says: {unclear}"),
    (unclear, stamp, "nothing", ""),
    (unclear, stamp, "stands", "unclear"),
    (unclear, stamp, "nothing,stands", ""),
    (unclear, stamp, "sever #103", "its docket sheet says: {stamp}|withdrawn"),
    ("ORDER.", stamp, "assign #101 to Lee", "its docket sheet says: {stamp}|withdrawn"),
    ("ORDER.", stamp, "stands,assign #101 to Lee", ""),
  )
  with_tool(() => {
    expect marks_after([with_rows(mail(101, 10, text), "10,1,{row}")], actions) == expected
  })
}

test "a corrected filing's copies are marked if they're outside the corrected group"
    with scenarios {
  mails = [101, 102, 103].map(docket => mail(docket, 10, "#102 is consolidated into #101."))
  with_tool(() => {
    expect marks_after(mails, "join #103 to #101") == "1:24-cv-00102 wasn't in this group then"
  })
}

test "a filing that stands is shown just as it would be if its stamp were other words"
    with scenarios {
  order = "ORDER: #102 is consolidated into #101"
  text = each(
    "",
    "ORDER.",
    order,
    "{order}, STAMP as a new action.",
    "{order} once the fee is paid. No. 9 was STAMP.",
  )
  rows = each(
    "10,1,No. 9 was STAMP.,",
    "10,1,{order}. No. 9 was STAMP.,",
    "10,1,{order} if Acme consents. No. 9 was STAMP.,",
    "10,1,{order},No. 9 was STAMP",
    "10,1,ORDER.,#103 is consolidated into #101. No. 9 was STAMP",
    "10,1,ORDER: #102 is,No. 9 was STAMP\n,,consolidated into #101.,",
  )
  message = with_rows(mail(101, 10, text), rows).replace(",Docket Text", ",Docket Text,Remarks")
  line = "nysd | 10 | 1 | stands"
  with_tool(() => {
    stamped = run_five([message.replace("STAMP", "filed in error")], [line])
    plain = run_five([message.replace("STAMP", "filed in xxxxx")])
    shown = stamped.stdout.replace("    correction, line 1: {line}\n", "").replace("error", "xxxxx")
    expect CommandResult { ..stamped, stdout: shown } == plain
  })
}

test "the report of a long corrected mailbox matches a plain model, in any order of the corrections" (
  seed: u32,
  clerk: u32,
) with scenarios {
  mails = drawn.mailbox(seed)
  fixes = drawn.fixes(mails, clerk)
  with_tool(() => {
    for written in [fixes, fixes.reversed()] {
      expect_report(mails, written, model.facts(mails, written))
    }
  })
}

const marked_mailbox: [u8] = embed "../examples/marked.mbox"
const example_corrections: [u8] = embed "../examples/corrections.txt"

test "the README's example of a correction" with scenarios {
  marked = """
    On its own: nysd 1:24-cv-00101 (Alder v. Acme)
      Sequence 110, document 5
        filing: notice 1, mailed under 1:24-cv-00101
          CHECK: it may order a consolidation, severance or reassignment that isn't shown
          | ORDER: (1) 1:24-cv-102 is consolidated into 1:24-cv-101; (2) the trial is put off.
        duplicate of notice 1: notice 2, mailed under 1:24-cv-00102
          CHECK: it may order a consolidation, severance or reassignment that isn't shown
          CHECK: 1:24-cv-00102 wasn't in this group then

    2 notices: 1 filing, 1 duplicate, 0 contradictions.
    3 lines are marked CHECK.

    """
  corrected = """
    Group led by nysd 1:24-cv-00101 (Alder v. Acme)
      Member 1:24-cv-00102 (Birch v. Acme)
        joined at 110, still joined: 1 entry while joined, 110
      Sequence 110, document 5
        consolidation: 1:24-cv-00102 joins 1:24-cv-00101
        correction, line 2: nysd | 110 | 5 | join 1:24-cv-102 to 1:24-cv-101 | clause 1
        filing: notice 1, mailed under 1:24-cv-00101
          | ORDER: (1) 1:24-cv-102 is consolidated into 1:24-cv-101; (2) the trial is put off.
        duplicate of notice 1: notice 2, mailed under 1:24-cv-00102

    2 notices: 1 filing, 1 duplicate, 0 contradictions.

    """
  with_tool(() => {
    write_file("notices", marked_mailbox)
    write_file("known", example_dockets)
    write_file("fixes", example_corrections)
    expect run_command("notices known") == CommandResult { stdout: marked }
    expect run_command("notices known --corrections fixes") == CommandResult { stdout: corrected }
  })
}

// Gives a mail a Date header.
fn dated(date: Str, message: Str) -> Text {
  (headers, body) = message.cut_text("\n\n")
  "{headers}\nDate: {date}\n\n{body else ""}"
}

fn on_march(day: Int, message: Str) -> Text { dated("{day} Mar 2024 10:00:00 -0500", message) }

test "a notice that's mailed again with other words replaces the earlier one" with scenarios {
  mails = [
    mail(101, 10, "ORDER: #102 and #103 are consolidated into #101."),
    on_march(4, mail(101, 20, "ORDER: #102 is severed.", 2)),
    on_march(5, mail(101, 20, "ORDER: #103 is severed. Modified on 3/5/2024.", 2)),
  ]
  stdout = """
    Group led by nysd 1:24-cv-00101
      Member 1:24-cv-00102
        joined at 10, still joined: 2 entries while joined, 10 to 20
      Member 1:24-cv-00103
        joined at 10, left at 20: 1 entry while joined, 10
      Sequence 10, document 1
        consolidation: 1:24-cv-00102 joins 1:24-cv-00101
        consolidation: 1:24-cv-00103 joins 1:24-cv-00101
        filing: notice 1, mailed under 1:24-cv-00101
          | ORDER: 1:24-cv-102 and 1:24-cv-103 are consolidated into 1:24-cv-101.
      Sequence 20, document 2
        severance: 1:24-cv-00103 leaves 1:24-cv-00101
        filing: notice 3, mailed under 1:24-cv-00101 on 2024-03-05
          | ORDER: 1:24-cv-103 is severed. Modified on 3/5/2024.
        duplicate of notice 3: notice 2, mailed under 1:24-cv-00101 on 2024-03-04
          CHECK: a later notice replaces it
          | ORDER: 1:24-cv-102 is severed.

    3 notices: 2 filings, 1 duplicate, 0 contradictions.
    1 line is marked CHECK.

    """
  with_tool(() => { expect run_five(mails) == CommandResult { stdout } })
}

test "a mistyped lead is replaced, by the days and dockets that the report shows" with scenarios {
  mistyped = mail(101, 10, "ORDER: #102 is consolidated into #110.")
  mended = mail(101, 10, "ORDER: #102 is consolidated into #101.")
  mails = [
    on_march(5, mended.replace("1:24-cv-101", "1:24-cv-102")),
    dated("Mon, 4 Mar 2024 23:30:00 -0800", mistyped),
    dated("Tue, 5 Mar 2024 00:30:00 -0500", mended.replace("1:24-cv-101", "24-cv-101")),
    on_march(4, mistyped.replace("1:24-cv-101", "1:2024-CV-102-ABC")),
  ]
  stdout = """
    Group led by nysd 1:24-cv-00101
      Member 1:24-cv-00102
        joined at 10, still joined: 1 entry while joined, 10
      Sequence 10, document 1
        consolidation: 1:24-cv-00102 joins 1:24-cv-00101
        filing: notice 3, mailed under 1:24-cv-00101 on 2024-03-05
          | ORDER: 1:24-cv-102 is consolidated into 1:24-cv-101.
        duplicate of notice 3: notice 1, mailed under 1:24-cv-00102 on 2024-03-05
        duplicate of notice 3: notice 2, mailed under 1:24-cv-00101 on 2024-03-04
          CHECK: a later notice replaces it
          | ORDER: 1:24-cv-102 is consolidated into 1:24-cv-110.
        duplicate of notice 3: notice 4, mailed under 1:24-cv-00102 on 2024-03-04
          CHECK: a later notice replaces it
          | ORDER: 1:24-cv-102 is consolidated into 1:24-cv-110.

    4 notices: 1 filing, 3 duplicates, 0 contradictions.
    2 lines are marked CHECK.

    """
  with_tool(() => { expect run_five(mails) == CommandResult { stdout } })
}

test "the same day or text, no text, no date or another docket replaces no notice" with scenarios {
  mails = [
    on_march(4, mail(101, 10, "ORDER: #102 is consolidated into #101.")),
    dated("4 Mar 2024 16:00:00 -0500", mail(101, 10, "ORDER: #103 is consolidated into #101.")),
    on_march(4, mail(101, 20, "ANSWER.", 2)),
    on_march(5, mail(101, 20, "ANSWER.", 2)),
    on_march(6, mail(101, 20, "", 2)),
    mail(101, 30, "LETTER.", 3),
    on_march(5, mail(101, 30, "LETTER to the Court.", 3)),
    dated("soon", mail(101, 30, "LETTER from Acme.", 3)),
    on_march(6, mail(102, 30, "LETTER from Birch.", 3)),
  ]
  stdout = """
    Group led by nysd 1:24-cv-00101
      Member 1:24-cv-00102
        joined at 10, still joined: 3 entries while joined, 10 to 30
      Member 1:24-cv-00103
        joined at 10, still joined: 3 entries while joined, 10 to 30
      Sequence 10, document 1
        consolidation: 1:24-cv-00102 joins 1:24-cv-00101
        consolidation: 1:24-cv-00103 joins 1:24-cv-00101
        filing: notice 1, mailed under 1:24-cv-00101 on 2024-03-04
          | ORDER: 1:24-cv-102 is consolidated into 1:24-cv-101.
        duplicate of notice 1: notice 2, mailed under 1:24-cv-00101 on 2024-03-04
          | ORDER: 1:24-cv-103 is consolidated into 1:24-cv-101.
      Sequence 20, document 2
        filing: notice 3, mailed under 1:24-cv-00101 on 2024-03-04
          | ANSWER.
        duplicate of notice 3: notice 4, mailed under 1:24-cv-00101 on 2024-03-05
        duplicate of notice 3: notice 5, mailed under 1:24-cv-00101 on 2024-03-06
      Sequence 30, document 3
        filing: notice 6, mailed under 1:24-cv-00101
          | LETTER.
        duplicate of notice 6: notice 7, mailed under 1:24-cv-00101 on 2024-03-05
          | LETTER to the Court.
        duplicate of notice 6: notice 8, mailed under 1:24-cv-00101
          | LETTER from Acme.
        duplicate of notice 6: notice 9, mailed under 1:24-cv-00102 on 2024-03-06
          | LETTER from Birch.

    9 notices: 3 filings, 6 duplicates, 0 contradictions.

    """
  with_tool(() => { expect run_five(mails) == CommandResult { stdout } })
}

test "a replaced order and its marks are gone, though the new wording orders nothing"
    with scenarios {
  mails = [
    on_march(4, mail(101, 10, "ORDER: (1) #103 is consolidated into #101.")),
    on_march(
      5,
      mail(101, 10, "ORDER: #101 is consolidated with #102. Case reassigned to Judge Lee."),
    ),
    on_march(6, mail(101, 10, "ORDER: The trial is put off.")),
  ]
  stdout = """
    On its own: nysd 1:24-cv-00101
      Sequence 10, document 1
        filing: notice 3, mailed under 1:24-cv-00101 on 2024-03-06
          | ORDER: The trial is put off.
        duplicate of notice 3: notice 1, mailed under 1:24-cv-00101 on 2024-03-04
          CHECK: a later notice replaces it
          | ORDER: (1) 1:24-cv-103 is consolidated into 1:24-cv-101.
        duplicate of notice 3: notice 2, mailed under 1:24-cv-00101 on 2024-03-05
          CHECK: a later notice replaces it
          | ORDER: 1:24-cv-101 is consolidated with 1:24-cv-102. Case reassigned to Judge Lee.

    3 notices: 1 filing, 2 duplicates, 0 contradictions.
    2 lines are marked CHECK.

    """
  with_tool(() => { expect run_five(mails) == CommandResult { stdout } })
}

test "the old wording doesn't come back if the new one is impossible" with scenarios {
  mails = [
    on_march(4, mail(101, 10, "ORDER: #102 is consolidated into #101.")),
    on_march(5, mail(101, 10, "ORDER: #102 is severed.")),
  ]
  stdout = """
    Contradictions
      Sequence 10, document 1, in nysd
        reason: 1:24-cv-00102 wasn't joined to a lead then
        contradiction: notice 1, mailed under 1:24-cv-00101 on 2024-03-04
          CHECK: a later notice replaces it
          | ORDER: 1:24-cv-102 is consolidated into 1:24-cv-101.
        contradiction: notice 2, mailed under 1:24-cv-00101 on 2024-03-05
          | ORDER: 1:24-cv-102 is severed.

    2 notices: 0 filings, 0 duplicates, 2 contradictions.
    1 line is marked CHECK.

    """
  with_tool(() => {
    expect run_five(mails) == CommandResult { exit_code: 1, stdout }
  })
}

test "a correction outweighs both wordings, and a replaced notice keeps its one mark"
    with scenarios {
  mails = [
    on_march(4, mail(101, 10, "ORDER on motion.")),
    on_march(4, mail(103, 10, "ORDER on motion.")),
    on_march(5, mail(101, 10, "ORDER: #103 is consolidated into #101.")),
    on_march(5, mail(103, 10, "ORDER: #103 is consolidated into #101.")),
  ]
  stdout = """
    Group led by nysd 1:24-cv-00101
      Member 1:24-cv-00102
        joined at 10, still joined: 1 entry while joined, 10
      Sequence 10, document 1
        consolidation: 1:24-cv-00102 joins 1:24-cv-00101
        correction, line 1: nysd | 10 | 1 | join 1:24-cv-102 to 1:24-cv-101
        filing: notice 3, mailed under 1:24-cv-00101 on 2024-03-05
          | ORDER: 1:24-cv-103 is consolidated into 1:24-cv-101.
        duplicate of notice 3: notice 1, mailed under 1:24-cv-00101 on 2024-03-04
          CHECK: a later notice replaces it
          | ORDER on motion.
        duplicate of notice 3: notice 2, mailed under 1:24-cv-00103 on 2024-03-04
          CHECK: a later notice replaces it
          | ORDER on motion.
        duplicate of notice 3: notice 4, mailed under 1:24-cv-00103 on 2024-03-05
          CHECK: 1:24-cv-00103 wasn't in this group then

    4 notices: 1 filing, 3 duplicates, 0 contradictions.
    3 lines are marked CHECK.

    """
  with_tool(() => {
    expect run_five(mails, ["nysd | 10 | 1 | join #102 to #101"]) == CommandResult { stdout }
  })
}

test "a replaced notice's stamp still withdraws the filing, unless it stands" with scenarios {
  first = each(
    mail(101, 10, "ORDER. ENTERED IN ERROR."),
    with_rows(mail(101, 10, "ORDER."), "10,1,Filed in error."),
  )
  mails = [on_march(4, first), on_march(5, mail(101, 10, "ORDER: #102 is consolidated into #101."))]
  with_tool(() => {
    for run in [run_five(mails), run_five(mails, ["nysd | 10 | 1 | join #103 to #101"])] {
      expect not run.stdout.contains("joins")
      expect marks(run.stdout) == ["withdrawn", "a later notice replaces it"]
    }

    report = run_five(mails, ["nysd | 10 | 1 | stands"]).stdout
    expect report.contains("1:24-cv-00102 joins 1:24-cv-00101")
    expect marks(report) == ["a later notice replaces it"]
  })
}

test "a replaced notice's docket sheet orders nothing, and isn't marked" with scenarios {
  rows = each("10,1,ORDER: #103 is consolidated into #101.", "10,1,Case severed.", "99,9,ANSWER.")
  mails = [
    on_march(4, with_rows(mail(101, 10, "ORDER."), rows)),
    on_march(5, mail(101, 10, "ORDER: #102 is consolidated into #101.")),
  ]
  with_tool(() => {
    run = run_five(mails)
    expect run.exit_code == 0 and marks(run.stdout) == ["a later notice replaces it"]
    expect run.stdout.count("joins") == 1 and run.stdout.contains("1:24-cv-00102 joins")
  })
}

test "a notice with no text of its own is compared by the row that's shown for it" with scenarios {
  (rows, count) = each(("10,1,ANSWER.", 0), ("10,1,\n,,ANSWER.", 0), ("10,1,LETTER.", 1))
  mails = [on_march(4, mail(101, 10, "ANSWER.")), on_march(5, with_rows(mail(101, 10, ""), rows))]
  with_tool(() => { expect marks(run_five(mails).stdout).size == count })
}

test "a replaced notice doesn't stand for a filing whose copies all went astray" with scenarios {
  mails = [
    on_march(4, mail(105, 10, "ORDER.")),
    on_march(5, mail(105, 10, "ORDER: #102 is consolidated into #101.")),
  ]
  with_tool(() => {
    report = run_five(mails).stdout
    expect report.contains("filing: notice 2,")
    expect marks(report)
      == ["1:24-cv-00105 wasn't in this group then", "a later notice replaces it"]
  })
}

test "a member's copy that wasn't mailed again still counts, with the old wording" with scenarios {
  mails = [
    on_march(4, mail(101, 10, "ORDER: #102 is consolidated into #101.")),
    on_march(4, mail(102, 10, "ORDER: #102 is consolidated into #101.")),
    on_march(5, mail(101, 10, "ORDER: #103 is consolidated into #101.")),
  ]
  with_tool(() => {
    report = run_five(mails).stdout
    expect report.contains("1:24-cv-00102 joins") and report.contains("1:24-cv-00103 joins")
    expect marks(report) == ["a later notice replaces it"]
  })
}

test "a stamp that's mailed later withdraws the filing, and replaces the order" with scenarios {
  order = "ORDER: #102 is consolidated into #101."
  (text, count) = each(("{order} ENTERED IN ERROR.", 1), ("ENTERED IN ERROR.", 0))
  with_tool(() => {
    report = run_five([on_march(4, mail(101, 10, order)), on_march(5, mail(101, 10, text))]).stdout
    expect not report.contains("joins")
    expect marks(report) == List<Text>.filled(count, "withdrawn") + ["a later notice replaces it"]
  })
}

test "the report of a long mailbox with mended notices matches a plain model, in any order" (
  seed: u32,
  clerk: u32?,
) with scenarios {
  mails = drawn.remailed(seed)
  fixes = clerk.map(it => drawn.fixes(mails, it)) else []
  expected = model.facts(mails, fixes)
  with_tool(() => {
    for sent in [mails, mails.reversed()] { expect_report(sent, fixes, expected) }
  })
}

// Returns a report's lines, without its quotes, its counts and the notices that aren't read.
fn without_unread(report: Str) -> List<Text> {
  var lines = List<Text>()
  for line in report.lines() {
    if line == "  Not readable as a notice" or line.contains(" notices: ") { break }
    if line == "      CHECK: a later notice replaces it" {
      _ = lines.pop()
    } else if not line.is_empty() and line != "Contradictions" and not line.starts_with("      |") {
      lines.push(line)
    }
  }

  lines
}

test "with no stamp, filings are shown as if their replaced notices had never been mailed" (
  seed: u32,
) with scenarios {
  mails = drawn.remailed(seed).filter(mail => mail.pages().all(page => page.stamp is none))
  lunch = "From ann@example.org Mon Mar  4 10:00:00 2024\n\nLunch?\n\n"  // It keeps the numbering.
  others = mails.map(it => if model.is_replaced(it, mails) { lunch } else { it.message() })
  with_tool(() => {
    whole = run_with(drawn.docket_list(), mails.map(it => it.message()).join(""))
    expect without_unread(whole.stdout)
      == without_unread(run_with(drawn.docket_list(), others.join("")).stdout)
  })
}

test "a contradiction's notices are quoted if they differ from the first, even if it's replaced"
    with scenarios {
  mails = [
    on_march(4, mail(101, 10, "ORDER.")),
    on_march(5, mail(101, 10, "ORDER: #102 is severed.")),
    on_march(4, mail(102, 10, "ORDER.")),
    on_march(5, mail(102, 10, "ORDER: #102 is severed.")),
  ]
  stdout = """
    Contradictions
      Sequence 10, document 1, in nysd
        reason: 1:24-cv-00102 wasn't joined to a lead then
        contradiction: notice 1, mailed under 1:24-cv-00101 on 2024-03-04
          CHECK: a later notice replaces it
          | ORDER.
        contradiction: notice 2, mailed under 1:24-cv-00101 on 2024-03-05
          | ORDER: 1:24-cv-102 is severed.
        contradiction: notice 3, mailed under 1:24-cv-00102 on 2024-03-04
          CHECK: a later notice replaces it
        contradiction: notice 4, mailed under 1:24-cv-00102 on 2024-03-05
          | ORDER: 1:24-cv-102 is severed.

    4 notices: 0 filings, 0 duplicates, 4 contradictions.
    2 lines are marked CHECK.

    """
  with_tool(() => {
    expect run_five(mails) == CommandResult { exit_code: 1, stdout }
  })
}

test "a case that goes to another case's judge joins no group, and leaves none" with scenarios {
  orders = [
    order("ORDER: #102 and #103 are consolidated into #101.", [101]),
    order("ORDER: #104 is reassigned as related to #101.", [104]),
    order("ORDER: #102 is reassigned to the judge handling #105.", [101]),
    order("ANSWER to complaint.", [104]),
    order("ORDER: #103 is reassigned from #101 to the new lead case, #105.", [101]),
  ]
  stdout = """
    Group led by nysd 1:24-cv-00101
      Member 1:24-cv-00102
        joined at 10, still joined: 3 entries while joined, 10 to 50
      Member 1:24-cv-00103
        joined at 10, left at 50: 2 entries while joined, 10 to 30
      Sequence 10, document 1
        consolidation: 1:24-cv-00102 joins 1:24-cv-00101
        consolidation: 1:24-cv-00103 joins 1:24-cv-00101
        filing: notice 1, mailed under 1:24-cv-00101
          | ORDER: 1:24-cv-102 and 1:24-cv-103 are consolidated into 1:24-cv-101.
      Sequence 30, document 3
        filing: notice 3, mailed under 1:24-cv-00101
          CHECK: it may order a consolidation, severance or reassignment that isn't shown
          | ORDER: 1:24-cv-102 is reassigned to the judge handling 1:24-cv-105.
      Sequence 50, document 5: see the history of 1:24-cv-00105
        reassignment: 1:24-cv-00103 leaves 1:24-cv-00101 and joins 1:24-cv-00105

    Group led by nysd 1:24-cv-00105
      Member 1:24-cv-00103
        joined at 50, still joined: 1 entry while joined, 50
      Sequence 50, document 5
        reassignment: 1:24-cv-00103 leaves 1:24-cv-00101 and joins 1:24-cv-00105
        filing: notice 5, mailed under 1:24-cv-00101
          | ORDER: 1:24-cv-103 is reassigned from 1:24-cv-101 to the new lead case, 1:24-cv-105.

    On its own: nysd 1:24-cv-00104
      Sequence 20, document 2
        filing: notice 2, mailed under 1:24-cv-00104
          CHECK: it may order a consolidation, severance or reassignment that isn't shown
          | ORDER: 1:24-cv-104 is reassigned as related to 1:24-cv-101.
      Sequence 40, document 4
        filing: notice 4, mailed under 1:24-cv-00104
          | ANSWER to complaint.

    5 notices: 5 filings, 0 duplicates, 0 contradictions.
    2 lines are marked CHECK.

    """
  with_tool(() => { expect run_orders(orders) == CommandResult { stdout } })
}

test "a condition after an abbreviation is left to the clerk" with scenarios {
  orders = [
    order("ORDER: #102 and #103 are consolidated into #101.", [101]),
    order("ORDER: #102 is severed effective Mar. 15 unless Acme objects.", [101]),
    order(
      "ORDER: #104 is consolidated into #101 (In re Acme Sec. Litig.) unless a party objects.",
      [101],
    ),
    order("ORDER: #102 is severed at Mr. Birch's request if he pays the fee.", [101]),
  ]
  stdout = """
    Group led by nysd 1:24-cv-00101
      Member 1:24-cv-00102
        joined at 10, still joined: 4 entries while joined, 10 to 40
      Member 1:24-cv-00103
        joined at 10, still joined: 4 entries while joined, 10 to 40
      Sequence 10, document 1
        consolidation: 1:24-cv-00102 joins 1:24-cv-00101
        consolidation: 1:24-cv-00103 joins 1:24-cv-00101
        filing: notice 1, mailed under 1:24-cv-00101
          | ORDER: 1:24-cv-102 and 1:24-cv-103 are consolidated into 1:24-cv-101.
      Sequence 20, document 2
        filing: notice 2, mailed under 1:24-cv-00101
          CHECK: it may order a consolidation, severance or reassignment that isn't shown
          | ORDER: 1:24-cv-102 is severed effective Mar. 15 unless Acme objects.
      Sequence 30, document 3
        filing: notice 3, mailed under 1:24-cv-00101
          CHECK: it may order a consolidation, severance or reassignment that isn't shown
          | ORDER: 1:24-cv-104 is consolidated into 1:24-cv-101 (In re Acme Sec. Litig.) unless a
          | party objects.
      Sequence 40, document 4
        filing: notice 4, mailed under 1:24-cv-00101
          CHECK: it may order a consolidation, severance or reassignment that isn't shown
          | ORDER: 1:24-cv-102 is severed at Mr. Birch's request if he pays the fee.

    4 notices: 4 filings, 0 duplicates, 0 contradictions.
    3 lines are marked CHECK.

    """
  with_tool(() => { expect run_orders(orders) == CommandResult { stdout } })
}

test "a list goes on after an abbreviation, or a full stop in brackets" with scenarios {
  orders = [
    order("ORDER: #102 and #103 are consolidated into #101.", [101]),
    order("ORDER severing #102 (Birch v. Acme Pharm. Corp.) and #103.", [101]),
    order(
      "ORDER: #104 (Dale v. Acme Indus. Corp.) and #105 are consolidated into #101. Trial is stayed if Acme appeals.",
      [101],
    ),
  ]
  stdout = """
    Group led by nysd 1:24-cv-00101
      Member 1:24-cv-00102
        joined at 10, left at 20: 1 entry while joined, 10
      Member 1:24-cv-00103
        joined at 10, left at 20: 1 entry while joined, 10
      Member 1:24-cv-00104
        joined at 30, still joined: 1 entry while joined, 30
      Member 1:24-cv-00105
        joined at 30, still joined: 1 entry while joined, 30
      Sequence 10, document 1
        consolidation: 1:24-cv-00102 joins 1:24-cv-00101
        consolidation: 1:24-cv-00103 joins 1:24-cv-00101
        filing: notice 1, mailed under 1:24-cv-00101
          | ORDER: 1:24-cv-102 and 1:24-cv-103 are consolidated into 1:24-cv-101.
      Sequence 20, document 2
        severance: 1:24-cv-00102 leaves 1:24-cv-00101
        severance: 1:24-cv-00103 leaves 1:24-cv-00101
        filing: notice 2, mailed under 1:24-cv-00101
          | ORDER severing 1:24-cv-102 (Birch v. Acme Pharm. Corp.) and 1:24-cv-103.
      Sequence 30, document 3
        consolidation: 1:24-cv-00104 joins 1:24-cv-00101
        consolidation: 1:24-cv-00105 joins 1:24-cv-00101
        filing: notice 3, mailed under 1:24-cv-00101
          | ORDER: 1:24-cv-104 (Dale v. Acme Indus. Corp.) and 1:24-cv-105 are consolidated into
          | 1:24-cv-101. Trial is stayed if Acme appeals.

    3 notices: 3 filings, 0 duplicates, 0 contradictions.

    """
  with_tool(() => { expect run_orders(orders) == CommandResult { stdout } })
}

// Makes a mail's docket sheet a text file whose columns are separated by bars.
fn with_barred_rows(message: Str, rows: [Str]) -> Text {
  with_rows(message, rows.join("\n"))
    .replace("text/csv", "text/plain\nContent-Disposition: attachment; filename=docket.txt")
    .replace("Sequence,Document,Docket Text", "Sequence | Document | Docket Text")
}

test "a stamp on the next line of a row withdraws the filing" with scenarios {
  mails = [
    mail(101, 10, "ORDER: #102 and #103 are consolidated into #101."),
    with_barred_rows(mail(101, 20, "ORDER: #102 is severed.", 2), [
      "20       | 2        | ORDER: #102 is severed.",
      "                      ENTERED IN ERROR",
    ]),
  ]
  stdout = """
    Group led by nysd 1:24-cv-00101
      Member 1:24-cv-00102
        joined at 10, still joined: 2 entries while joined, 10 to 20
      Member 1:24-cv-00103
        joined at 10, still joined: 2 entries while joined, 10 to 20
      Sequence 10, document 1
        consolidation: 1:24-cv-00102 joins 1:24-cv-00101
        consolidation: 1:24-cv-00103 joins 1:24-cv-00101
        filing: notice 1, mailed under 1:24-cv-00101
          | ORDER: 1:24-cv-102 and 1:24-cv-103 are consolidated into 1:24-cv-101.
      Sequence 20, document 2
        filing: notice 2, mailed under 1:24-cv-00101
          CHECK: its docket sheet says: ORDER: 1:24-cv-102 is severed. ENTERED IN ERROR
          CHECK: it may have been entered in error, so its order isn't shown
          | ORDER: 1:24-cv-102 is severed.

    2 notices: 2 filings, 0 duplicates, 0 contradictions.
    2 lines are marked CHECK.

    """
  with_tool(() => { expect run_five(mails) == CommandResult { stdout } })
}

test "a condition or a list goes on in the next lines of a row, until the row ends" with scenarios {
  mails = [
    mail(101, 10, "ORDER: #102 and #103 are consolidated into #101."),
    with_rows(
      mail(101, 20, "", 2),
      "20,2,ORDER: #102 is severed\nif the fee is paid, and not before.\n\nPage 1 of 1",
    ),
    with_barred_rows(mail(101, 30, "", 3), [
      "30       | 3        | ORDER severing",
      "                      #102",
      "and #103.",
      "----------",
      "Entries that were filed in error are shown in red.",
    ]),
  ]
  stdout = """
    Group led by nysd 1:24-cv-00101
      Member 1:24-cv-00102
        joined at 10, left at 30: 2 entries while joined, 10 to 20
      Member 1:24-cv-00103
        joined at 10, left at 30: 2 entries while joined, 10 to 20
      Sequence 10, document 1
        consolidation: 1:24-cv-00102 joins 1:24-cv-00101
        consolidation: 1:24-cv-00103 joins 1:24-cv-00101
        filing: notice 1, mailed under 1:24-cv-00101
          | ORDER: 1:24-cv-102 and 1:24-cv-103 are consolidated into 1:24-cv-101.
      Sequence 20, document 2
        filing: notice 2, mailed under 1:24-cv-00101
          CHECK: it may order a consolidation, severance or reassignment that isn't shown
          | ORDER: 1:24-cv-102 is severed if the fee is paid, and not before.
      Sequence 30, document 3
        severance: 1:24-cv-00102 leaves 1:24-cv-00101
        severance: 1:24-cv-00103 leaves 1:24-cv-00101
        filing: notice 3, mailed under 1:24-cv-00101
          | ORDER severing 1:24-cv-102 and 1:24-cv-103.

    3 notices: 3 filings, 0 duplicates, 0 contradictions.
    1 line is marked CHECK.

    """
  with_tool(() => { expect run_five(mails) == CommandResult { stdout } })
}

test "a first sentence that isn't understood is marked, unless the rest carries it out"
    with scenarios {
  orders = [
    order("ORDER: #102 and #103 are consolidated into #101.", [101]),
    order("ORDER granting motion to sever. Case reassigned to Judge Lee.", [101]),
    order("ORDER: Birch v. Acme is severed. #104 is consolidated into #101.", [101]),
    order("ORDER granting motion to sever. #103 is deconsolidated.", [101]),
  ]
  stdout = """
    Group led by nysd 1:24-cv-00101
      Member 1:24-cv-00102
        joined at 10, still joined: 4 entries while joined, 10 to 40
      Member 1:24-cv-00103
        joined at 10, left at 40: 3 entries while joined, 10 to 30
      Member 1:24-cv-00104
        joined at 30, still joined: 2 entries while joined, 30 to 40
      Sequence 10, document 1
        consolidation: 1:24-cv-00102 joins 1:24-cv-00101
        consolidation: 1:24-cv-00103 joins 1:24-cv-00101
        filing: notice 1, mailed under 1:24-cv-00101
          | ORDER: 1:24-cv-102 and 1:24-cv-103 are consolidated into 1:24-cv-101.
      Sequence 20, document 2
        reassignment: to Judge Lee
        filing: notice 2, mailed under 1:24-cv-00101
          CHECK: it may order a consolidation, severance or reassignment that isn't shown
          | ORDER granting motion to sever. Case reassigned to Judge Lee.
      Sequence 30, document 3
        consolidation: 1:24-cv-00104 joins 1:24-cv-00101
        filing: notice 3, mailed under 1:24-cv-00101
          CHECK: it may order a consolidation, severance or reassignment that isn't shown
          | ORDER: Birch v. Acme is severed. 1:24-cv-104 is consolidated into 1:24-cv-101.
      Sequence 40, document 4
        severance: 1:24-cv-00103 leaves 1:24-cv-00101
        filing: notice 4, mailed under 1:24-cv-00101
          | ORDER granting motion to sever. 1:24-cv-103 is deconsolidated.

    4 notices: 4 filings, 0 duplicates, 0 contradictions.
    2 lines are marked CHECK.

    """
  with_tool(() => { expect run_orders(orders) == CommandResult { stdout } })
}

test "the first of two judges is the new one, unless other words stand before the name"
    with scenarios {
  orders = [
    order("ORDER: #102 and #103 are consolidated into #101.", [101]),
    order(
      "Case reassigned to Judge Ann Lee and referred to Magistrate Judge Bo Kim for all pretrial proceedings.",
      [101],
    ),
    order("ORDER: #102 is reassigned to Judge Lee due to Judge Kim's recusal.", [101]),
    order("ORDER: This case is reassigned due to Judge Kim's recusal to Judge Lee.", [101]),
  ]
  stdout = """
    Group led by nysd 1:24-cv-00101
      Member 1:24-cv-00102
        joined at 10, still joined: 4 entries while joined, 10 to 40
      Member 1:24-cv-00103
        joined at 10, still joined: 4 entries while joined, 10 to 40
      Sequence 10, document 1
        consolidation: 1:24-cv-00102 joins 1:24-cv-00101
        consolidation: 1:24-cv-00103 joins 1:24-cv-00101
        filing: notice 1, mailed under 1:24-cv-00101
          | ORDER: 1:24-cv-102 and 1:24-cv-103 are consolidated into 1:24-cv-101.
      Sequence 20, document 2
        reassignment: to Judge Ann Lee
        filing: notice 2, mailed under 1:24-cv-00101
          | Case reassigned to Judge Ann Lee and referred to Magistrate Judge Bo Kim for all
          | pretrial proceedings.
      Sequence 30, document 3
        reassignment: 1:24-cv-00102 to Judge Lee
        filing: notice 3, mailed under 1:24-cv-00101
          | ORDER: 1:24-cv-102 is reassigned to Judge Lee due to Judge Kim's recusal.
      Sequence 40, document 4
        filing: notice 4, mailed under 1:24-cv-00101
          CHECK: it may order a consolidation, severance or reassignment that isn't shown
          | ORDER: This case is reassigned due to Judge Kim's recusal to Judge Lee.

    4 notices: 4 filings, 0 duplicates, 0 contradictions.
    1 line is marked CHECK.

    """
  with_tool(() => { expect run_orders(orders) == CommandResult { stdout } })
}
