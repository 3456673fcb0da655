// Where each notice and each filing is printed, and why one is a contradiction.
import server/scenarios { CommandResult }
import ./mailing { mail }
import ./running { leading_number, order, run_on, run_orders, run_with, with_tool }

// Docket 4 isn't listed, and a document of 0 stands for mail that isn't a notice.
type Small = Int where 1 <= it <= 4
type Sequence = Int where 1 <= it <= 9
type Document = Int where 0 <= it <= 2
type Act = plain | join(Small) | leave | move(Small)
data Mail { docket: Small, sequence: Sequence, document: Document, act: Act }

fn Mail.text(self) -> Text {
  if @document == 0 {
    return "From ann@example.org Mon Mar  4 10:00:00 2024\n\nLunch?\n\n"
  }

  wording: Text = match @act {
    :plain => "ANSWER"
    :join(lead) => "Case consolidated into 1:24-cv-{lead}."
    :leave => "Case severed."
    :move(lead) => "Case reassigned to 1:24-cv-{lead}."
  }

  mail(@docket, @sequence, wording, @document)
}

test "each notice is a filing, a duplicate or a contradiction" with scenarios {
  mails = [
    mail(1, 20, "ANSWER"),
    mail(1, 10, "COMPLAINT"),
    mail(1, 20, "ANSWER"),
    mail(9, 20, "ANSWER by Acme"),
    mail(1, 20, "LETTER", document: 2),
    mail(9, 30, "LETTER"),
    "From ann@example.org Mon Mar  4 10:00:00 2024\nSubject: Lunch?\n\nNoon.\n",
  ]
  stdout = """
    On its own: nysd 1:24-cv-00001 (Alder v. Acme)
      Sequence 10, document 1
        filing: notice 2, mailed under 1:24-cv-00001
          | COMPLAINT
      Sequence 20, document 1
        filing: notice 1, mailed under 1:24-cv-00001
          | ANSWER
        duplicate of notice 1: notice 3, mailed under 1:24-cv-00001
        duplicate of notice 1: notice 4, mailed under 1:24-cv-00009
          CHECK: 1:24-cv-00009 isn't on the docket list
          | ANSWER by Acme

    Contradictions
      Sequence 20, document 2, in nysd
        reason: the history of 1:24-cv-00001 already has that sequence number, with document 1
        contradiction: notice 5, mailed under 1:24-cv-00001
          | LETTER
      Sequence 30, document 1, in nysd
        reason: it wasn't mailed under any docket on the docket list
        contradiction: notice 6, mailed under 1:24-cv-00009
          | LETTER
      Not readable as a notice
        reason: it gives no docket number
        contradiction: notice 7
          | Lunch?

    7 notices: 2 filings, 2 duplicates, 3 contradictions.
    1 line is marked CHECK.

    """
  with_tool(() => {
    expect run_on(mails) == CommandResult { exit_code: 1, stdout }
  })
}

test "the printed report has each notice once, under its own filing, in order" (mailbox: List<Mail>)
    with scenarios {
  with_tool(() => {
    outcome = run_on(mailbox.map(it => it.text()))
    var numbers = List<Int>(), heading = "", original = 0, last_sequence = 0
    var filings = Set<Text>(), is_history = true
    for line in outcome.stdout.lines() {
      if line == "Contradictions" { is_history = false }
      if line.is_empty() { last_sequence = 0 }
      if line.strip_prefix("  Sequence ") is some(rest) {
        expect not is_history or leading_number(rest) > last_sequence
        last_sequence = leading_number(rest)
        heading = rest.trim_suffix(", in nysd")
      }

      (role, some(rest)) = line.trim().cut_text(": notice ") else continue
      number = leading_number(rest)
      numbers.push(number)
      sent = mailbox[number - 1]
      expect sent.document == 0 or heading == "{sent.sequence}, document {sent.document}"
      if role == "filing" {
        expect is_history and not filings.has(heading)
        filings.add(heading)
        original = number
      } else if is_history {
        expect role == "duplicate of notice {original}"
      } else {
        expect role == "contradiction" and (sent.document == 0 or not filings.has(heading))
      }
    }

    expect numbers.sorted() == List.filled_by(mailbox.size, at => at + 1)
    expect outcome.exit_code == if is_history { 0 } else { 1 }
  })
}

test "a docket that's reassigned to another lead shows in both groups" with scenarios {
  mails = [
    mail(3, 10, "Case consolidated into 1:24-cv-1."),
    mail(3, 20, "Case reassigned to lead case 1:24-cv-2."),
    mail(2, 30, "ORDER OF SEVERANCE."),
    mail(1, 30, "ORDER OF SEVERANCE."),
  ]
  stdout = """
    Group led by nysd 1:24-cv-00001 (Alder v. Acme)
      Member 1:24-cv-00003
        joined at 10, left at 20: 1 entry while joined, 10
      Sequence 10, document 1
        consolidation: 1:24-cv-00003 joins 1:24-cv-00001
        filing: notice 1, mailed under 1:24-cv-00003
          | Case consolidated into 1:24-cv-1.
      Sequence 20, document 1: see the history of 1:24-cv-00002
        reassignment: 1:24-cv-00003 leaves 1:24-cv-00001 and joins 1:24-cv-00002
      Sequence 30, document 1: see the history of 1:24-cv-00002

    Group led by nysd 1:24-cv-00002
      Member 1:24-cv-00003
        joined at 20, still joined: 2 entries while joined, 20 to 30
      Sequence 20, document 1
        reassignment: 1:24-cv-00003 leaves 1:24-cv-00001 and joins 1:24-cv-00002
        filing: notice 2, mailed under 1:24-cv-00003
          | Case reassigned to lead case 1:24-cv-2.
      Sequence 30, document 1
        filing: notice 3, mailed under 1:24-cv-00002
          CHECK: it may order a consolidation, severance or reassignment that isn't shown
          | ORDER OF SEVERANCE.
        duplicate of notice 3: notice 4, mailed under 1:24-cv-00001
          CHECK: it may order a consolidation, severance or reassignment that isn't shown
          CHECK: 1:24-cv-00001 wasn't in this group then

    4 notices: 3 filings, 1 duplicate, 0 contradictions.
    3 lines are marked CHECK.

    """
  with_tool(() => { expect run_on(mails) == CommandResult { stdout } })
}

test "an order that adds to two groups is printed whole under the first" with scenarios {
  orders = [
    order("#105 is consolidated into #101.", [101]),
    order("#104 is consolidated into #103. #102 is consolidated into #101.", [103]),
  ]
  stdout = """
    Group led by nysd 1:24-cv-00101
      Member 1:24-cv-00105
        joined at 10, still joined: 2 entries while joined, 10 to 20
      Member 1:24-cv-00102
        joined at 20, still joined: 1 entry while joined, 20
      Sequence 10, document 1
        consolidation: 1:24-cv-00105 joins 1:24-cv-00101
        filing: notice 1, mailed under 1:24-cv-00101
          | 1:24-cv-105 is consolidated into 1:24-cv-101.
      Sequence 20, document 2
        consolidation: 1:24-cv-00102 joins 1:24-cv-00101
        consolidation: 1:24-cv-00104 joins 1:24-cv-00103
        filing: notice 2, mailed under 1:24-cv-00103
          | 1:24-cv-104 is consolidated into 1:24-cv-103. 1:24-cv-102 is consolidated into
          | 1:24-cv-101.

    Group led by nysd 1:24-cv-00103
      Member 1:24-cv-00104
        joined at 20, still joined: 1 entry while joined, 20
      Sequence 20, document 2: see the history of 1:24-cv-00101
        consolidation: 1:24-cv-00104 joins 1:24-cv-00103

    2 notices: 2 filings, 0 duplicates, 0 contradictions.

    """
  with_tool(() => { expect run_orders(orders) == CommandResult { stdout } })
}

test "each impossible order is explained" with scenarios {
  (text, reason) = each(
    ("Case consolidated into 1:24-cv-9.", "it names 1:24-cv-00009, which isn't on the docket list"),
    ("Case consolidated into 1:24-cv-3.", "1:24-cv-00002 was already joined to 1:24-cv-00001"),
    (
      "Case severed from 1:24-cv-3.",
      "1:24-cv-00002 was joined to 1:24-cv-00001 then, not 1:24-cv-00003",
    ),
    (
      "1:24-cv-3 is consolidated into this case.",
      "1:24-cv-00002 can't lead while it's joined to 1:24-cv-00001",
    ),
    (
      "Case reassigned to 1:24-cv-3. Case consolidated into 1:24-cv-1.",
      "it gives 1:24-cv-00002 two leads",
    ),
  )
  with_tool(() => {
    outcome = run_on([mail(2, 10, "Case consolidated into 1:24-cv-1."), mail(2, 20, text)])
    expect outcome.exit_code == 1 and outcome.stdout.contains("reason: {reason}\n")
  })
}

test "a contradiction keeps its remarks" with scenarios {
  with_tool(() => {
    expect run_on([mail(9, 1, "ORDER OF SEVERANCE.")]).stdout
      .contains("contradiction: notice 1, mailed under 1:24-cv-00009\n      CHECK: it may order")
  })
}

test "each copy of a contradiction is counted, and is quoted if it differs" with scenarios {
  mails = [mail(1, 10, "ORDER."), mail(2, 10, "Case severed."), mail(3, 10, "ORDER.")]
  stdout = """
    Contradictions
      Sequence 10, document 1, in nysd
        reason: 1:24-cv-00002 wasn't joined to a lead then
        contradiction: notice 1, mailed under 1:24-cv-00001
          | ORDER.
        contradiction: notice 2, mailed under 1:24-cv-00002
          | Case severed.
        contradiction: notice 3, mailed under 1:24-cv-00003

    3 notices: 0 filings, 0 duplicates, 3 contradictions.

    """
  with_tool(() => {
    expect run_on(mails) == CommandResult { exit_code: 1, stdout }
  })
}

test "impossible orders leave the history as it was" with scenarios {
  orders = [
    order("ORDER: #102 is consolidated into #101.", [101]),
    order("ORDER: #102 is consolidated into #103.", [101]),
    order("ORDER: #102 is severed from #103.", [101]),
    order("ORDER: #104 is consolidated into #102.", [101]),
    order("ORDER: #104 is reassigned to #101. #104 is reassigned to #103.", [101]),
    order("ORDER: #104 and #109 are consolidated into #101.", [101]),
  ]
  stdout = """
    Group led by nysd 1:24-cv-00101
      Member 1:24-cv-00102
        joined at 10, still joined: 1 entry while joined, 10
      Sequence 10, document 1
        consolidation: 1:24-cv-00102 joins 1:24-cv-00101
        filing: notice 1, mailed under 1:24-cv-00101
          | ORDER: 1:24-cv-102 is consolidated into 1:24-cv-101.

    Contradictions
      Sequence 20, document 2, in nysd
        reason: 1:24-cv-00102 was already joined to 1:24-cv-00101
        contradiction: notice 2, mailed under 1:24-cv-00101
          | ORDER: 1:24-cv-102 is consolidated into 1:24-cv-103.
      Sequence 30, document 3, in nysd
        reason: 1:24-cv-00102 was joined to 1:24-cv-00101 then, not 1:24-cv-00103
        contradiction: notice 3, mailed under 1:24-cv-00101
          | ORDER: 1:24-cv-102 is severed from 1:24-cv-103.
      Sequence 40, document 4, in nysd
        reason: 1:24-cv-00102 can't lead while it's joined to 1:24-cv-00101
        contradiction: notice 4, mailed under 1:24-cv-00101
          | ORDER: 1:24-cv-104 is consolidated into 1:24-cv-102.
      Sequence 50, document 5, in nysd
        reason: it gives 1:24-cv-00104 two leads
        contradiction: notice 5, mailed under 1:24-cv-00101
          | ORDER: 1:24-cv-104 is reassigned to 1:24-cv-101. 1:24-cv-104 is reassigned to
          | 1:24-cv-103.
      Sequence 60, document 6, in nysd
        reason: it names 1:24-cv-00109, which isn't on the docket list
        contradiction: notice 6, mailed under 1:24-cv-00101
          | ORDER: 1:24-cv-104 and 1:24-cv-109 are consolidated into 1:24-cv-101.

    6 notices: 1 filing, 0 duplicates, 5 contradictions.

    """
  with_tool(() => {
    expect run_orders(orders) == CommandResult { exit_code: 1, stdout }
  })
}

test "the lower document keeps a sequence number, and another court may use it too" with scenarios {
  mails = [
    mail(101, 20, "LETTER", 3),
    mail(101, 20, "ANSWER", 2),
    mail(109, 20, "ANSWER", 2),
    mail(109, 30, "REPLY", 4),
    mail(101, 20, "COMPLAINT", 2).replace("nysd", "cand"),
    "From ecf Mon Mar  4 10:00:00 2024\nFrom: ann@firm.example\nSubject: Lunch?\n\nNoon.\n",
  ]
  stdout = """
    On its own: cand 1:24-cv-00101
      Sequence 20, document 2
        filing: notice 5, mailed under 1:24-cv-00101
          | COMPLAINT

    On its own: nysd 1:24-cv-00101
      Sequence 20, document 2
        filing: notice 2, mailed under 1:24-cv-00101
          | ANSWER
        duplicate of notice 2: notice 3, mailed under 1:24-cv-00109
          CHECK: 1:24-cv-00109 isn't on the docket list

    Contradictions
      Sequence 20, document 3, in nysd
        reason: the history of 1:24-cv-00101 already has that sequence number, with document 2
        contradiction: notice 1, mailed under 1:24-cv-00101
          | LETTER
      Sequence 30, document 4, in nysd
        reason: it wasn't mailed under any docket on the docket list
        contradiction: notice 4, mailed under 1:24-cv-00109
          | REPLY
      Not readable as a notice
        reason: it gives no docket number
        contradiction: notice 6
          | Lunch?

    6 notices: 2 filings, 1 duplicate, 3 contradictions.
    1 line is marked CHECK.

    """
  with_tool(() => {
    expect run_with("nysd | 1:24-cv-101\ncand | 1:24-cv-101", mails.join(""))
      == CommandResult { exit_code: 1, stdout }
  })
}
