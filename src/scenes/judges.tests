// Who the new judge is, and which dockets that judge is shown with.
import mail/shorthand { Choice, pick }
import server/scenarios { CommandResult }
import ./running { Copies, Order, order, run_orders, with_tool }

// Returns the lines for a new judge that an order gets, in order, and then a "?" for each mark.
fn judge_lines(text: Str, copies: Copies = [101]) -> List<Text> {
  run = run_orders([order("#102 and #103 are consolidated into #101.", [101]), order(text, copies)])
  expect run.exit_code == 0
  lines = run.stdout.replace("1:24-cv-00", "")
    .lines()
    .filter_map(line => { copy line.strip_prefix("    reassignment: ") })

  lines.filter(line => line.contains("Judge")) + List.filled(run.stdout.count("CHECK: it may"), "?")
}

// A sentence that gives some dockets to Judge Lee. 106 and 107 aren't listed, and 100 stands for
// "this case".
type Reassigned = Int where 100 <= it <= 107

data Reassignment {
  first: Reassigned,
  more: [Reassigned?; 3],
  frame: Choice,
  spelling: Choice,
  mark: Choice,
}

fn Reassignment.dockets(self) -> List<Reassigned> {
  Set.of([@first] + @more.filter_map(it => it)).keys()
}

fn Reassignment.items(self) -> List<Text> {
  spelling = pick("#@|Case No. #@-ABC|Birch v. Acme, #@|#@ (Cole v. Acme, Inc.)", @spelling)
  @dockets().map(it => if it == 100 { "this case" } else { spelling.replace("@", "{it}") })
}

fn Reassignment.text(self, items: [Text]) -> Text {
  frames = """
    ORDER: LIST BE reassigned to Judge Lee|ORDER reassigning LIST to Judge Lee|
    ORDER: Owing to a conflict, LIST BE hereby reassigned from Judge Kim to Judge Lee|
    ORDER REASSIGNING CASES: LIST shall be reassigned to Judge Lee for all further proceedings|
    ORDER granting motion to reassign LIST to Judge Lee|ORDER: #105 is stayed. LIST BE reassigned to Judge Lee
    """

  // In "this case, A", A would be this case's number.
  mark = if @dockets().has(100) { " and" } else { pick(",|;|, and", @mark) }
  pick(frames, @frame)
    .replace("BE", if items.size == 1 { "is" } else { "are" })
    .replace("LIST", items.join("{mark} "))
}

test "each docket that gets a new judge has its own line, in the order written" with scenarios {
  orders = [
    order("ORDER: #102 and #103 are consolidated into #101.", [101]),
    order("ORDER: #103 and #102 are reassigned to Judge Lee.", [101, 102]),
    order("ORDER: #102 is severed from #101 and reassigned to Judge Kim.", [101]),
    order("ORDER: This case is reassigned to Judge Roe.", [101]),
  ]
  stdout = """
    Group led by nysd 1:24-cv-00101
      Member 1:24-cv-00102
        joined at 10, left at 30: 2 entries while joined, 10 to 20
      Member 1:24-cv-00103
        joined at 10, still joined: 4 entries while joined, 10 to 40
      Sequence 10, document 1
        consolidation: 1:24-cv-00102 joins 1:24-cv-00101
        consolidation: 1:24-cv-00103 joins 1:24-cv-00101
        filing: notice 1, mailed under 1:24-cv-00101
          | ORDER: 1:24-cv-102 and 1:24-cv-103 are consolidated into 1:24-cv-101.
      Sequence 20, document 2
        reassignment: 1:24-cv-00103 to Judge Lee
        reassignment: 1:24-cv-00102 to Judge Lee
        filing: notice 2, mailed under 1:24-cv-00101
          | ORDER: 1:24-cv-103 and 1:24-cv-102 are reassigned to Judge Lee.
        duplicate of notice 2: notice 3, mailed under 1:24-cv-00102
      Sequence 30, document 3
        severance: 1:24-cv-00102 leaves 1:24-cv-00101
        reassignment: 1:24-cv-00102 to Judge Kim
        filing: notice 4, mailed under 1:24-cv-00101
          | ORDER: 1:24-cv-102 is severed from 1:24-cv-101 and reassigned to Judge Kim.
      Sequence 40, document 4
        reassignment: to Judge Roe
        filing: notice 5, mailed under 1:24-cv-00101
          | ORDER: This case is reassigned to Judge Roe.

    5 notices: 4 filings, 1 duplicate, 0 contradictions.

    """
  with_tool(() => { expect run_orders(orders) == CommandResult { stdout } })
}

test "a new judge's docket needn't be in the group or listed, but a range is left to the clerk"
    with scenarios {
  orders = [
    order("ORDER reassigning #104 to Judge Lee.", [101]),
    order("ORDER: #999 is reassigned to Judge Kim.", [101]),
    order("ORDER: #102 through #104 are reassigned to Judge Roe.", [101]),
  ]
  stdout = """
    On its own: nysd 1:24-cv-00101
      Sequence 10, document 1
        reassignment: 1:24-cv-00104 to Judge Lee
        filing: notice 1, mailed under 1:24-cv-00101
          | ORDER reassigning 1:24-cv-104 to Judge Lee.
      Sequence 20, document 2
        reassignment: 1:24-cv-00999 to Judge Kim
        filing: notice 2, mailed under 1:24-cv-00101
          | ORDER: 1:24-cv-999 is reassigned to Judge Kim.
      Sequence 30, document 3
        filing: notice 3, mailed under 1:24-cv-00101
          CHECK: it may order a consolidation, severance or reassignment that isn't shown
          | ORDER: 1:24-cv-102 through 1:24-cv-104 are reassigned to Judge Roe.

    3 notices: 3 filings, 0 duplicates, 0 contradictions.
    1 line is marked CHECK.

    """
  with_tool(() => { expect run_orders(orders) == CommandResult { stdout } })
}

test "a new judge is shown once for each docket that's reassigned, and for no other" (
  sentence: Reassignment,
  copies: Copies,
) with scenarios {
  expected =
    sentence.dockets().map(it => if it == 100 { "to Judge Lee" } else { "{it} to Judge Lee" })
  with_tool(() => {
    expect judge_lines(sentence.text(sentence.items()), copies) == expected
  })
}

test "no new judge is shown if a docket's number isn't written in full" (
  sentence: Reassignment,
  form: Choice,
  is_alone: Bool,
) with scenarios {
  forms =
    "-109|24cv109|24 Civ. 109|Case No. 109|#108 through #109|#108-109|1:24\u{2011}cv\u{2011}109"
  others = if is_alone { List<Text>() } else { sentence.items() }
  with_tool(() => {
    expect judge_lines(sentence.text(others + [pick(forms, form)])) == ["?"]
  })
}

test "a new judge goes to the dockets of its own verb" with scenarios {
  (text, expected) = each(
    ("ORDER severing #102 and reassigning it to Judge Lee.", "102 to Judge Lee"),
    ("ORDER severing #102 and reassigning lead case #101 to Judge Lee.", "101 to Judge Lee"),
    ("ORDER: #102 is reassigned (lead case #101) to Judge Lee.", "102 to Judge Lee"),
    ("ORDER: #104 is consolidated into #101 and reassigned to Judge Lee.", "104 to Judge Lee"),
    ("ORDER (#101): #102 is reassigned to Judge Lee.", "102 to Judge Lee"),
    ("ORDER: This case, #102, is reassigned to Judge Lee.", "102 to Judge Lee"),
    (
      "ORDER: #103 is reassigned to Judge Lee; #102 is reassigned to Judge Kim.",
      "103 to Judge Lee|102 to Judge Kim",
    ),
    ("ORDER reassigning from Judge Kim #102 to Judge Lee.", "?"),
    ("ORDER: #102 and the Cole action are reassigned to Judge Lee.", "?"),
    ("ORDER: 103 and this case are reassigned to Judge Lee.", "?"),
    ("ORDER reassigning this case and 103 to Judge Lee.", "?"),
    ("ORDER reassigning 103 to Judge Lee. #102 is severed.", "?"),
  )
  with_tool(() => { expect judge_lines(text).join("|") == expected })
}

test "a new judge for this case, or for no docket, is shown with no number" with scenarios {
  text = each(
    "ORDER: Reassigned to Judge Lee.",
    "ORDER: This case and all related cases are reassigned to Judge Lee.",
    "ORDER: Pursuant to General Order 14, this case is reassigned to Judge Lee.",
    "ORDER: Case reassigned to Judge Lee pursuant to 636(c) on 3/4/2024.",
    "ORDER: This case is consolidated with #104 and reassigned to Judge Lee. #101 is the lead case.",
  )
  with_tool(() => { expect judge_lines(text) == ["to Judge Lee"] })
}

test "a docket that a sentence only speaks of gets no new judge" with scenarios {
  (text, expected) = each(
    ("ORDER: #102 having settled, this case is reassigned to Judge Lee.", "to Judge Lee"),
    ("ORDER in lead case #101: Case reassigned to Judge Lee.", "to Judge Lee"),
    ("ORDER: #102 having settled, the remaining cases are reassigned to Judge Lee.", "?"),
    ("ORDER: The Court dismisses #102, and #103 is reassigned to Judge Lee.", "?"),
    ("ORDER: Judge Kim keeping #104 for trial, #102 and #103 are reassigned to Judge Lee.", "?"),
    ("ORDER: #104, now closed, Birch v. Acme, #102 and #103 are reassigned to Judge Lee.", "?"),
    ("ORDER: #102 (lead case #101) is reassigned to Judge Lee.", "?"),
    ("ORDER reassigning #102 (lead case #101) to Judge Lee.", "?"),
    ("ORDER reassigning all cases other than #102 to Judge Lee.", "?"),
  )
  with_tool(() => { expect judge_lines(text) == [expected] })
}

test "other words before a list never add their docket to it" (
  sentence: Reassignment,
  aside: Choice,
) with scenarios {
  asides = """
    #109 having settled,|In lead case #109,|Although #109 stays with Judge Kim,|
    Now that Birch v. Acme, #109, stands dismissed,|Judge Kim keeping #109 for trial,
    """
  items = sentence.items()
  with_tool(() => {
    text = sentence.text(["{pick(asides, aside)} {items[0]}"] + items[1..])
    (lines, whole) = (judge_lines(text), judge_lines(sentence.text(items)))

    // A semicolon may be taken to end a clause that's marked, and then the rest is a statement.
    expect lines == ["?"] or lines == whole or text.has(';') and lines == whole[1..] + ["?"]
  })
}

test "a docket that gets a new judge may be described, and may follow an opening" with scenarios {
  (text, expected) = each(
    ("#102 (the Birch action), #103 (the Cole action) and related case #104 are", "102 103 104"),
    ("#101 (lead case), #102 and the later-filed #103 are", "101 102 103"),
    ("Lead case #101 and member case #102, now before Judge Kim, are", "101 102"),
    ("The later-filed cases #102, #103 and #104 are", "102 103 104"),
    ("#102, as well as #103, is", "102 103"),
    ("Judge Kim having recused, #102 currently before her is", "102"),
    ("Pursuant to 28 U.S.C. § 455, #102 is", "102"),
    ("Effective March 4, 2024, #102 and #103 are", "102 103"),
  )
  with_tool(() => {
    expect judge_lines("ORDER: {text} reassigned to Judge Lee.")
      == expected.words().map(docket => "{docket} to Judge Lee")
  })
}

test "the first of two judges is the new one, unless other words stand before the name"
    with scenarios {
  orders = [
    order("ORDER: #102 and #103 are consolidated into #101.", [101]),
    order(
      "Case reassigned to Judge Ann Lee and referred to Magistrate Judge Bo Kim for all pretrial proceedings.",
      [101],
    ),
    order("ORDER: #102 is reassigned to Judge Lee due to Judge Kim's recusal.", [101]),
    order("ORDER: This case is reassigned due to Judge Kim's recusal to Judge Lee.", [101]),
  ]
  stdout = """
    Group led by nysd 1:24-cv-00101
      Member 1:24-cv-00102
        joined at 10, still joined: 4 entries while joined, 10 to 40
      Member 1:24-cv-00103
        joined at 10, still joined: 4 entries while joined, 10 to 40
      Sequence 10, document 1
        consolidation: 1:24-cv-00102 joins 1:24-cv-00101
        consolidation: 1:24-cv-00103 joins 1:24-cv-00101
        filing: notice 1, mailed under 1:24-cv-00101
          | ORDER: 1:24-cv-102 and 1:24-cv-103 are consolidated into 1:24-cv-101.
      Sequence 20, document 2
        reassignment: to Judge Ann Lee
        filing: notice 2, mailed under 1:24-cv-00101
          | Case reassigned to Judge Ann Lee and referred to Magistrate Judge Bo Kim for all
          | pretrial proceedings.
      Sequence 30, document 3
        reassignment: 1:24-cv-00102 to Judge Lee
        filing: notice 3, mailed under 1:24-cv-00101
          | ORDER: 1:24-cv-102 is reassigned to Judge Lee due to Judge Kim's recusal.
      Sequence 40, document 4
        filing: notice 4, mailed under 1:24-cv-00101
          CHECK: it may order a consolidation, severance or reassignment that isn't shown
          | ORDER: This case is reassigned due to Judge Kim's recusal to Judge Lee.

    4 notices: 4 filings, 0 duplicates, 0 contradictions.
    1 line is marked CHECK.

    """
  with_tool(() => { expect run_orders(orders) == CommandResult { stdout } })
}
