const docket_list = """
  nysd | 1:24-cv-1
  nysd | 1:24-cv-2
  nysd | 1:24-cv-3
  nysd | 7:24-cv-3
  cand | 1:24-cv-4
  """

const one = "1:24-cv-00001"
const two = "1:24-cv-00002"

fn parse(text: Str) -> List<Correction> { parse_corrections(text, DocketList.parse(docket_list)) }

test "a line keeps its number and its whole text, and comments and blank lines are skipped" {
  line = "NYSD | 10 | 1-2 | nothing | see  A | B # C"
  key = FilingKey { court: "nysd", sequence: 10, document: [1, 2] }
  expect parse("\u{feff}# ours\r\n \r\n  # too\r\n\t{line} \r\n")
    == [Correction { line_number: 4, text: line, key, action: :nothing }]
}

test "a filing is named as a notice would name it" {
  line = each("d. mass|7|none|nothing", "D.  Mass | #007 | No document attached | nothing |")
  expect parse(line)[0].key == FilingKey { court: "d. mass", sequence: 7, document: [] }
}

test "an action may be in any capitals, and a docket in any of its forms" {
  (text, action) = each(
    ("join 1:24-cv-2 to 1:24-cv-1", Action.order(:consolidation(two, one))),
    ("JOIN  1:2024-CV-00002-ABC\tTO 24-cv-1.", Action.order(:consolidation(two, one))),
    ("Sever 24-cv-2", Action.order(:severance(two, none))),
    ("move 1:24-cv-2 To 1:24-cv-1", Action.order(:new_lead(two, none, one))),
    ("Assign 24-cv-2 TO  Zoë  to McKay, J.", Action.order(:new_judge(two, "Zoë  to McKay, J."))),
    ("NOTHING", Action.nothing),
    ("Stands", Action.stands),
  )
  expect parse("nysd | 10 | 1 | {text} | a note")[0].action == action
}

fn expect_refusal(line: Str, expected: Str) {
  _ = parse("nysd | 9 | 1 | nothing\n{line}\nbad too") catch BadLine { line_number, problem } {
    expect line_number == 2 and problem == expected
    return
  }

  panic("{line} was accepted")
}

test "a missing or malformed field is refused" {
  expect_refusal(
    each("nysd", "nysd | 10 | nothing", "| 10 | 1 | nothing", "nysd | 10 | | nothing", "a|1|1||b"),
    "expected COURT | SEQUENCE | DOCUMENT | ACTION | NOTE",
  )
  number = each("ten", "-1", "1 2", "99999999999999999999")
  expect_refusal(
    "nysd | {number} | 1 | nothing",
    "its filing sequence number can't be read: {number}",
  )
  expect_refusal("nysd | 10 | {number} | nothing", "its document number can't be read: {number}")
}

test "an action with other words, or more or fewer, is refused" {
  action = each(
    "merge 1:24-cv-2",
    "nothing at all",
    "stands corrected",
    "sever",
    "sever 1:24-cv-2 from 1:24-cv-1",
    "sever 1:24-cv-2, 1:24-cv-3",
    "join 1:24-cv-2 into 1:24-cv-1",
    "join 1:24-cv-2 and 1:24-cv-3 to 1:24-cv-1",
    "move 1:24-cv-2 to 1:24-cv-1 if Acme consents",
    "assign 1:24-cv-2 to",
    "assign to Judge Lee",
  )
  expect_refusal("nysd | 10 | 1 | {action}", "expected {actions}")
}

test "a docket has to be one that's listed for the court" {
  action = each("sever @", "join @ to 1:24-cv-1", "move 1:24-cv-1 to @", "assign @ to Judge Lee")
  (docket, problem) = each(
    ("1:24-cv-4", "1:24-cv-00004 isn't on the docket list for nysd"),
    ("24-cv-3", "24-cv-00003 isn't on the docket list for nysd"),
    ("1:24-cv-2-3", "1:24-cv-00002-3 isn't on the docket list for nysd"),
    ("birch", "its docket number can't be read: birch"),
  )
  expect_refusal("nysd | 10 | 1 | {action.replace("@", docket)}", problem)
}

test "a docket can't be joined or moved to itself, however it's spelled" {
  verb = each("join", "move")
  expect_refusal("nysd | 10 | 1 | {verb} 24-cv-1 to 1:24-CV-01", "it {verb}s {one} to itself")
}

test "a filing can't order both nothing and something" {
  order = "nysd | 10 | 1 | {each("sever 1:24-cv-2", "assign 1:24-cv-2 to Judge Lee")}"
  (first, last) = each((order, "NYSD|010|1|nothing"), ("NYSD|010|1|nothing", order))
  others = "nysd | 10 | 2 | nothing\ncand | 10 | 1 | nothing\nnysd | 11 | 1 | sever 1:24-cv-2"
  expect parse("{first}\n{others}\n{first}").size == 5
  expect parse("nysd | 10 | 1 | stands\n{first}\nnysd | 10 | 1 | stands").size == 3
  expect parse("{first}\n{others}\n{last}\nbad too") fails BadLine { line_number: 5, .. }
}

test "no action crashes the reading" (verb: u8, rest: Text) {
  start = ["join", "sever", "move 24-cv-1 to", "assign", "assign 24-cv-1 to", ""][verb % 6]
  _ = parse("nysd | 10 | 1 | {start} {rest}") catch _ { return }
}
