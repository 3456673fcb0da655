// Compares the reports of long, drawn mailboxes with the plain model in history/model.tests.
import history/drawn
import history/model
import server/scenarios
import ./running { leading_number, run_with, with_tool }

// Reads a report back into the model's facts. A docket is known by its last digit.
fn facts_in(report: Str) -> List<Text> {
  var facts = List<Text>(), group = ""
  for block in report.replace("\n    ", " ").lines() {
    if (block.strip_prefix("Group led by ") else block.strip_prefix("On its own: "))
        is some(heading) {
      group = "{heading.first_bytes(4)} {heading.last_bytes(1)}"
    }

    if block.strip_prefix("  Member 1:24-cv-0000") is some(rest) {
      facts.push("{group} leads {rest.first_bytes(1)}, {rest[2..].cut_text(" entr").0}")
    }

    lines =
      block.split_text("correction, line ").list()[1..].map(it => leading_number(it.cut(':').0))
    if block.starts_with("  correction") { facts.push("line {lines[0]} matches no filing") }
    if not block.starts_with("  Sequence ") or block.contains("see the history") { continue }
    unclear = block.count("CHECK: it may order")
    withdrawn = block.count("CHECK: it may have been entered in error")
    copies = block.count(", mailed under")
    replaced = block.count("CHECK: a later notice replaces it")
    counts = "{replaced} replaced, {unclear} unclear, {withdrawn} withdrawn"
    notices = "{copies} notices, {counts}, lines {lines}"
    filing = block.words().list()[..4].join(" ").trim_suffix(",")
    facts.push(match block.cut_text("{filing}, in ").1 {
      some(rest) => "{rest.first_bytes(4)} refuses {filing}: {notices}"
      none => "{group} has {filing}: {notices}"
    })
  }

  facts.sorted()
}

// Returns the numbers of the notices that are marked as replaced, sorted.
fn replaced_in(report: Str) -> List<Int> {
  entries = report.split_text(": notice ").list()[1..]
  entries
    .filter(it => it.contains("a later notice replaces it"))
    .map(it => leading_number(it))
    .sorted()
}

// Runs the command, with a file of corrections if there are `fixes`, and expects the report to
// have just the model's facts.
fn expect_report(mails: [drawn.Mail], fixes: List<drawn.Fix>?, expected: [Text]) {
  run = run_with(
    drawn.docket_list(),
    mails.map(it => it.message()).join(""),
    fixes.map(all => all.map(fix => fix.line()).join("\n")),
  )
  facts = facts_in(run.stdout)

  // The first of these only makes a failure short.
  expect facts.filter(it => not expected.has(it)) == expected.filter(it => not facts.has(it))
  expect facts == expected

  numbers = List.filled_by(mails.size, at => at + 1)
  expect replaced_in(run.stdout) == numbers.filter(it => model.is_replaced(mails[it - 1], mails))
  expect run.stdout.count("correction, line") == (fixes?.size else 0)
  is_faulty = expected.any(fact => fact.contains("refuses") or fact.contains("no filing"))
  expect run.exit_code == if is_faulty { 1 } else { 0 }
}

test "the report of a long mailbox from two courts matches a plain model, in any order" (seed: u32)
    with scenarios {
  mails = drawn.mailbox(seed)
  expected = model.facts(mails)
  with_tool(() => {
    for sent in [mails, mails.reversed()] { expect_report(sent, none, expected) }
  })
}

test "the report of a long corrected mailbox matches a plain model, in any order of the corrections" (
  seed: u32,
  clerk: u32,
) with scenarios {
  mails = drawn.mailbox(seed)
  fixes = drawn.fixes(mails, clerk)
  with_tool(() => {
    for written in [fixes, fixes.reversed()] {
      expect_report(mails, written, model.facts(mails, written))
    }
  })
}

test "the report of a long mailbox with mended notices matches a plain model, in any order" (
  seed: u32,
  clerk: u32?,
) with scenarios {
  mails = drawn.remailed(seed)
  fixes = clerk.map(it => drawn.fixes(mails, it)) else []
  expected = model.facts(mails, fixes)
  with_tool(() => {
    for sent in [mails, mails.reversed()] { expect_report(sent, fixes, expected) }
  })
}
