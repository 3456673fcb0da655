// Runs the real main on a simulated machine, and reads its report back.
import mail/shorthand { in_full }
import server/scenarios { CommandResult, run_command, write_file }
import ../main
import ./mailing { mail }

pub const docket_list = "nysd | 1:24-cv-1 | Alder v. Acme\nnysd | 1:24-cv-2\nnysd | 1:24-cv-3\n"

pub fn with_tool(scene: fn()) {
  scenarios.run(
    main.main,
    autostart: false,
    files: [("dockets", docket_list), ("empty", "")],
    scene,
  )
}

pub fn run_on(mails: [Text]) -> CommandResult { run_command("- dockets", input: mails.join("")) }

// Runs the command on these files. The mailbox is its standard input.
pub fn run_with(dockets: Str, mailbox: Str, corrections: Text? = none) -> CommandResult {
  write_file("known", dockets)
  fixes = corrections else return run_command("- known", input: mailbox)
  write_file("fixes", fixes)
  run_command("- known --corrections fixes", input: mailbox)
}

// Runs the command on mail in which #101 stands for 1:24-cv-101, and with a file of corrections if
// its lines are given. Dockets 101 to 105 are listed for nysd, and 102 for cand.
pub fn run_five(mails: [Text], corrections: List<Text>? = none) -> CommandResult {
  nysd = List.filled_by(5, at => "nysd | #{101 + at}\n").join("")
  run_with(
    in_full("{nysd}cand | #102"),
    in_full(mails.join("")),
    corrections.map(lines => in_full(lines.join("\n"))),
  )
}

// A filing's text, in which #101 stands for 1:24-cv-101, and the dockets that it's mailed under.
pub data Order { text: Text, mailed_under: List<Int> }

pub fn order(text: Str, mailed_under: [Int]) -> Order { Order { text, mailed_under } }

// The orders get the sequence numbers 10, 20 and so on.
pub fn run_orders(orders: [Order]) -> CommandResult {
  var mails = ""
  for at, next in orders {
    for docket in next.mailed_under { mails.add(mail(docket, (at + 1) * 10, next.text, at + 1)) }
  }

  run_five([mails])
}

pub fn refusal(message: Str) -> CommandResult {
  CommandResult { exit_code: 2, stderr: "lineage: {message}\n" }
}

pub fn leading_number(text: Str) -> Int {
  text.cut(',').0.to_int() else panic("expected a number at the start of {text}")
}

// Returns the report's marks, with "withdrawn" for the one that a withdrawn order gets.
pub fn marks(report: Str) -> List<Text> {
  report.replace("it may have been entered in error, so its order isn't shown", "withdrawn")
    .lines()
    .filter_map(line => copy line.trim().strip_prefix("CHECK: "))
}

pub type Listed = Int where 101 <= it <= 105

// The dockets that a filing is mailed under, in the order of the mail and perhaps more than once.
pub type Copies = List<Listed> where 1 <= it.size <= 6

// What the report shows of the last order.
pub data Outcome { changes: List<Text> = [], checks: Int = 0, is_contradiction: Bool = false }

// Before the order, 101 leads 102 and 103, and 104 and 105 are on their own.
pub fn outcome_of(text: Str, copies: Copies) -> Outcome {
  run = run_orders([order("#102 and #103 are consolidated into #101.", [101]), order(text, copies)])
  var changes = Set<Text>(), is_last = false
  for line in run.stdout.lines() {
    if line.starts_with("  Sequence ") { is_last = line.starts_with("  Sequence 20") }
    (kind, some(change)) = line.trim().cut_text(": ") else continue
    if is_last and ["consolidation", "severance", "reassignment"].any(it => it == kind) {
      changes.add(change.replace("1:24-cv-00", ""))
    }
  }

  Outcome {
    changes: changes.keys().sorted(),
    checks: run.stdout.count("CHECK: it may order"),
    is_contradiction: run.exit_code == 1,
  }
}
