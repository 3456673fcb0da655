// Which docket leads, and when the clerk is told that it's a guess.
import server/scenarios { CommandResult }
import ./mailing { mail }
import ./running {
  Outcome, docket_list, order, outcome_of, run_on, run_orders, run_with, with_tool,
}

// The years span a century's end, and the serial numbers differ in length.
type Pick = Int where 0 <= it <= 4
data Number { year: Pick, serial: Pick, is_criminal: Bool }

fn Number.filed(self) -> (Int, Int) {
  ([1998, 1999, 2000, 2023, 2024][@year], [9, 10, 101, 99_999, 100_000][@serial])
}

fn Number.text(self, office: Int) -> Text {
  (year, serial) = @filed()
  "{office}:{(year % 100).zero_pad(2)}-{if @is_criminal { "cr" } else { "cv" }}-{serial.zero_pad(5)}"
}

// $A and $B join $L. Each wording has the dockets that it's mailed under.
table Joining | wording: Str                                      | copies: Str              | is_named: Bool {
  bare        | "$A and $B are consolidated with $L."             | "$A"                     | false
  active      | "ORDER consolidating $A and $B with $L."          | "$L $B $A"               | false
  this_member | "This case is consolidated with $L."              | "$B $L $A"               | false
  this_lead   | "$A and $B are consolidated with this action."    | "$A $L $B"               | false
  unread      | "$A and $B are consolidated with $L. File in $L." | "$L $L"                  | false
  requested   | "$A and $B are consolidated with $L. Acme asks that $L be the lead." | "$L"  | false
  into        | "$A and $B are consolidated into $L."             | "$A $L"                  | true
  with_lead   | "This case is consolidated with lead case $L."    | "$A $B $L"               | true
  named_after | "$A and $B are consolidated with $L. $L is deemed the lead case." | "$L $A"  | true
  named_first | "$L is consolidated with $A and $B. $L shall serve as the lead case." | "$B" | true
}

// Returns the last three digits of each lead that's marked, in the order of the report.
fn doubtful_leads(report: Str) -> List<Text> {
  report.lines().filter_map(line => {
    lead = try line.trim().strip_prefix("CHECK: only the order of the words makes ")
    copy lead.trim_suffix(" the lead").last_bytes(3)
  })
}

test "a docket that shall serve as the lead case leads, and its member can be severed"
    with scenarios {
  orders = [
    order("ORDER: #101 is consolidated with #102. #101 shall serve as the lead case.", [101, 102]),
    order("ANSWER to complaint.", [101, 102]),
    order("ORDER: #102 is severed from #101.", [101, 102]),
  ]
  stdout = """
    Group led by nysd 1:24-cv-00101
      Member 1:24-cv-00102
        joined at 10, left at 30: 2 entries while joined, 10 to 20
      Sequence 10, document 1
        consolidation: 1:24-cv-00102 joins 1:24-cv-00101
        filing: notice 1, mailed under 1:24-cv-00101
          | ORDER: 1:24-cv-101 is consolidated with 1:24-cv-102. 1:24-cv-101 shall serve as the lead
          | case.
        duplicate of notice 1: notice 2, mailed under 1:24-cv-00102
      Sequence 20, document 2
        filing: notice 3, mailed under 1:24-cv-00101
          | ANSWER to complaint.
        duplicate of notice 3: notice 4, mailed under 1:24-cv-00102
      Sequence 30, document 3
        severance: 1:24-cv-00102 leaves 1:24-cv-00101
        filing: notice 5, mailed under 1:24-cv-00101
          | ORDER: 1:24-cv-102 is severed from 1:24-cv-101.
        duplicate of notice 5: notice 6, mailed under 1:24-cv-00102

    6 notices: 3 filings, 3 duplicates, 0 contradictions.

    """
  with_tool(() => { expect run_orders(orders) == CommandResult { stdout } })
}

test "this case leads if it will be the lead case" with scenarios {
  orders = [
    order("ORDER: This case is consolidated with #102 and #103. This case will be the lead case.", [
      103, 101, 102,
    ]),
  ]
  stdout = """
    Group led by nysd 1:24-cv-00101
      Member 1:24-cv-00102
        joined at 10, still joined: 1 entry while joined, 10
      Member 1:24-cv-00103
        joined at 10, still joined: 1 entry while joined, 10
      Sequence 10, document 1
        consolidation: 1:24-cv-00102 joins 1:24-cv-00101
        consolidation: 1:24-cv-00103 joins 1:24-cv-00101
        filing: notice 2, mailed under 1:24-cv-00101
          | ORDER: This case is consolidated with 1:24-cv-102 and 1:24-cv-103. This case will be the
          | lead case.
        duplicate of notice 2: notice 1, mailed under 1:24-cv-00103
        duplicate of notice 2: notice 3, mailed under 1:24-cv-00102

    3 notices: 1 filing, 2 duplicates, 0 contradictions.

    """
  with_tool(() => { expect run_orders(orders) == CommandResult { stdout } })
}

test "the lead case may be deemed so, or come after the verb" with scenarios {
  orders = [
    order("ORDER: #101 and #102 are consolidated. The lead case will be #101.", [101]),
    order("ORDER: #103 is consolidated with #104. #104 is deemed the lead case.", [104]),
  ]
  stdout = """
    Group led by nysd 1:24-cv-00101
      Member 1:24-cv-00102
        joined at 10, still joined: 1 entry while joined, 10
      Sequence 10, document 1
        consolidation: 1:24-cv-00102 joins 1:24-cv-00101
        filing: notice 1, mailed under 1:24-cv-00101
          | ORDER: 1:24-cv-101 and 1:24-cv-102 are consolidated. The lead case will be 1:24-cv-101.

    Group led by nysd 1:24-cv-00104
      Member 1:24-cv-00103
        joined at 20, still joined: 1 entry while joined, 20
      Sequence 20, document 2
        consolidation: 1:24-cv-00103 joins 1:24-cv-00104
        filing: notice 2, mailed under 1:24-cv-00104
          | ORDER: 1:24-cv-103 is consolidated with 1:24-cv-104. 1:24-cv-104 is deemed the lead
          | case.

    2 notices: 2 filings, 0 duplicates, 0 contradictions.

    """
  with_tool(() => { expect run_orders(orders) == CommandResult { stdout } })
}

test "a docket that will lead on a condition doesn't, and the clerk is told" with scenarios {
  orders = [
    order("ORDER: #102 is consolidated with #101. #102 will be the lead case if Acme consents.", [
      101,
    ]),
  ]
  stdout = """
    Group led by nysd 1:24-cv-00101
      Member 1:24-cv-00102
        joined at 10, still joined: 1 entry while joined, 10
      Sequence 10, document 1
        consolidation: 1:24-cv-00102 joins 1:24-cv-00101
        filing: notice 1, mailed under 1:24-cv-00101
          CHECK: it may order a consolidation, severance or reassignment that isn't shown
          | ORDER: 1:24-cv-102 is consolidated with 1:24-cv-101. 1:24-cv-102 will be the lead case
          | if Acme consents.

    1 notice: 1 filing, 0 duplicates, 0 contradictions.
    1 line is marked CHECK.

    """
  with_tool(() => { expect run_orders(orders) == CommandResult { stdout } })
}

test "a request after the verb doesn't choose the lead" with scenarios {
  text = "ORDER: #105 is consolidated with #104, and Acme asks that #105 be the lead case."
  with_tool(() => { expect outcome_of(text, [104]) == Outcome { checks: 1 } })
}

test "a later case that leads only by the order of the words is marked on every copy"
    with scenarios {
  orders = [
    order("ORDER: This case is consolidated with #102. All future filings shall be made in #101.", [
      101, 102,
    ]),
  ]
  stdout = """
    Group led by nysd 1:24-cv-00102
      Member 1:24-cv-00101
        joined at 10, still joined: 1 entry while joined, 10
      Sequence 10, document 1
        consolidation: 1:24-cv-00101 joins 1:24-cv-00102
        filing: notice 2, mailed under 1:24-cv-00102
          CHECK: only the order of the words makes 1:24-cv-00102 the lead
          | ORDER: This case is consolidated with 1:24-cv-102. All future filings shall be made in
          | 1:24-cv-101.
        duplicate of notice 2: notice 1, mailed under 1:24-cv-00101
          CHECK: only the order of the words makes 1:24-cv-00102 the lead

    2 notices: 1 filing, 1 duplicate, 0 contradictions.
    2 lines are marked CHECK.

    """
  with_tool(() => { expect run_orders(orders) == CommandResult { stdout } })
}

test "a lead that's earlier, or that's named, isn't marked" with scenarios {
  mails = [
    mail(900, 10, "ORDER: 1:24-cv-101 is consolidated with 1:23-cv-900.")
      .replace("1:24-cv-900", "1:23-cv-900"),
    mail(103, 20, "ORDER: 1:24-cv-102 is consolidated into 1:24-cv-103.", 2),
    mail(105, 30, "ORDER: 1:24-cv-104 is consolidated with lead case 1:24-cv-105.", 3),
  ]
  stdout = """
    Group led by nysd 1:23-cv-00900
      Member 1:24-cv-00101
        joined at 10, still joined: 1 entry while joined, 10
      Sequence 10, document 1
        consolidation: 1:24-cv-00101 joins 1:23-cv-00900
        filing: notice 1, mailed under 1:23-cv-00900
          | ORDER: 1:24-cv-101 is consolidated with 1:23-cv-900.

    Group led by nysd 1:24-cv-00103
      Member 1:24-cv-00102
        joined at 20, still joined: 1 entry while joined, 20
      Sequence 20, document 2
        consolidation: 1:24-cv-00102 joins 1:24-cv-00103
        filing: notice 2, mailed under 1:24-cv-00103
          | ORDER: 1:24-cv-102 is consolidated into 1:24-cv-103.

    Group led by nysd 1:24-cv-00105
      Member 1:24-cv-00104
        joined at 30, still joined: 1 entry while joined, 30
      Sequence 30, document 3
        consolidation: 1:24-cv-00104 joins 1:24-cv-00105
        filing: notice 3, mailed under 1:24-cv-00105
          | ORDER: 1:24-cv-104 is consolidated with lead case 1:24-cv-105.

    3 notices: 3 filings, 0 duplicates, 0 contradictions.

    """
  dockets = List.filled_by(5, at => "nysd | 1:24-cv-{101 + at}\n").join("") + "nysd | 1:23-cv-900"
  with_tool(() => {
    expect run_with(dockets, mails.join("")) == CommandResult { stdout }
  })
}

test "every copy is marked exactly where the order of the words puts a case under a later one" (
  a: Number,
  b: Number,
  lead: Number,
  joining: Joining,
) with scenarios {
  numbers = [("$A", a.text(1)), ("$B", b.text(3)), ("$L", lead.text(2))]
  copies = joining.copies.words().list()
  var mails =
    copies.map(docket => mail(0, 10, joining.wording).replace("1:24-cv-0", docket)).join("")
  for (name, number) in numbers { mails = mails.replace(name, number) }

  is_doubtful = not joining.is_named and [a, b].any(member => member.filed() < lead.filed())
  mark = "\n      CHECK: only the order of the words makes {lead.text(2)} the lead\n"
  with_tool(() => {
    run = run_with(numbers.map(((_, number)) => "nysd | {number}\n").join(""), mails)
    expect run.exit_code == 0 and run.stdout.starts_with("Group led by nysd {lead.text(2)}\n")
    expect run.stdout.count("still joined") == 2
    expect run.stdout.count(mark) == if is_doubtful { copies.size } else { 0 }
    expect run.stdout.count("CHECK:") == run.stdout.count(mark)
  })
}

test "each consolidation in an order is judged by its own words" with scenarios {
  (text, marked) = each(
    ("#104 is consolidated with #105. #102 is consolidated with #103.", "103 105"),
    ("ORDER consolidating #104 with #105 and consolidating #102 into #103.", "105"),
    ("#102 is consolidated with #103. #102 is consolidated into #103.", ""),
    ("#102 is consolidated with #103. #101 is consolidated into #103.", "103"),
    ("#102 is consolidated with #103. #103 will be the lead case if Acme consents.", "103"),
    ("#104 is severed from lead case #105. #102 is consolidated with #105.", "105"),
    ("#104 is severed from #105. #102 is consolidated with lead case #105.", ""),
    ("#102 is consolidated with #103 once the fee is paid.", ""),
  )
  with_tool(() => {
    run = run_orders([order("#104 is consolidated into #105.", [105]), order(text, [102])])
    expect run.exit_code == 0 and doubtful_leads(run.stdout).join(" ") == marked
  })
}

test "a copy that says nothing is marked too, as is a contradiction" with scenarios {
  with_tool(() => {
    order_text = "1:24-cv-1 is consolidated with 1:24-cv-2."
    expect doubtful_leads(run_on([mail(1, 10, "ORDER."), mail(2, 10, order_text)]).stdout)
      == ["002", "002"]

    run = run_on([mail(2, 10, "Case consolidated into 1:24-cv-1."), mail(1, 20, order_text)])
    expect run.exit_code == 1 and doubtful_leads(run.stdout) == ["002"]
  })
}

test "only federal numbers are compared" with scenarios {
  (member, lead) = each(("a1", "b2"), ("a1", "1:24-cv-2"), ("1:24-cv-1", "b2"))
  with_tool(() => {
    dockets = "{docket_list}nysd | a1\nnysd | b2\n"
    run = run_with(dockets, mail(1, 10, "{member} is consolidated with {lead}."))
    expect run.stdout.contains("still joined") and doubtful_leads(run.stdout).is_empty()
  })
}
