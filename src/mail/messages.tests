import codec
import random
import history/notices { Event, Statement, this_case }

fn read(mail: Str) -> Notice { read_notice(1, mail, DocketList.parse("nysd | 1:24-cv-1")) }

fn events(notice: Notice) -> List<Event> {
  notice.statements.flat_map(statement => statement.resolved())
}

const labelled = "Court: nysd\nCase Number: 1:24-cv-1\nSequence: 40\nDocument: 12\n"

test "a notice is read from its headers and its decoded text" {
  mail = """
    From: ECF <ecf_bounces@ecf.NYSD.uscourts.gov>
    Subject: =?utf-8?Q?Activity_in_Case_1:24-cv-00001-ABC?= Alder v. Acme
    Message-ID: <m1@example.org>
    Date: Mon, 4 Mar 2024 23:30:00 -0500
    X-Filing-Sequence: 40
    Content-Type: text/plain; charset=iso-8859-1
    Content-Transfer-Encoding: quoted-printable

    Document Number: 1=
    2
    Docket Text: ANSWER by Caf=E9 Ltd.
    """
  expect read(mail.replace("\n", each("\n", "\r\n"))) == Notice {
    number: 1,
    key: FilingKey { court: "nysd", sequence: 40, document: [12] },
    docket: "1:24-cv-00001",
    text: "ANSWER by Café Ltd.",
    message_id: "m1@example.org",
    mailed_on: time.Date.of(2024, 3, 4),
  }
}

test "the sender and the subject count only if nothing else gives the court and the docket" {
  notice = read("From: a@cand.uscourts.gov\nSubject: Activity in Case 3:20-cv-9\n\n{labelled}")
  expect notice.key.court == "nysd" and notice.docket == "1:24-cv-00001"
}

test "the headers and the text have to agree" {
  expect read("X-Case-Number: 1:2024-CV-00001\n\n{labelled}").docket == "1:24-cv-00001"
  expect read("X-Filing-Sequence: 41\n\n{labelled}") fails Flaw {
    message: "it gives more than one filing sequence number, of which one is 40",
  }
}

test "each of the four fields is needed" {
  label = each("Court", "Case Number", "Sequence", "Document")
  expect read("Subject: x\n\n{labelled.replace(label, "Other")}") fails Flaw { .. }
}

test "mail that's cut short or can't be decoded is a flaw" {
  cut_short = "Content-Type: multipart/mixed; boundary=b\n\n--b\n\n{labelled}"
  expect read("{cut_short}--b--\n").key.sequence == 40
  expect read(cut_short) fails Flaw { .. }
  expect read("Content-Transfer-Encoding: rot13\n\n{labelled}") fails Flaw { .. }
}

test "an HTML notice is read as its plain form is" {
  mail = """
    From: ecf_bounces@nysd.uscourts.gov
    Content-Type: text/html

    <html><head><title>Sequence: 1</title></head><body><!-- Document: 2 -->
    <table><tr><td><strong>Case&nbsp;Number:</strong></td>
    <td><a href="x">1:24-cv-00002-ABC</a></td></tr>
    <tr><td>Document Number:</td><td><a>12</a></td></tr></table>
    <pre>Filer: Acme
    Sequence: 40</pre>
    <p><strong>Docket Text:</strong><br><b>ORDER: This case is con<i>solidated</i> into
    24-cv-1 (Alder &amp; Co.).</b></p>
    <br><b>1:24-cv-00002 Notice has been electronically mailed to:</b> Ann
    """
  notice = read(mail)
  expect notice.key == FilingKey { court: "nysd", sequence: 40, document: [12] }
  expect notice.text == "ORDER: This case is consolidated into 24-cv-1 (Alder & Co.)."
  expect events(notice) == [:consolidation("1:24-cv-00002", "1:24-cv-00001")]
}

fn with_sheet(text: Str, body: Str, headers: Str = "Content-Type: text/csv") -> Text {
  "Content-Type: multipart/mixed; boundary=b\n\n--b\n\n{text}\n--b\n{headers}\n\n{body}\n--b--\n"
}

const sheet = """
  Court: nysd
  Case Number: 1:24-cv-2
  Sequence,Document,Docket Text
  30,11,Case severed.
  40,12,Case consolidated into 1:24-cv-1.
  """

test "the docket sheet gives what the notice leaves out" {
  (body, headers) = each(
    (sheet, "Content-Type: text/csv"),
    (sheet, "Content-Type: text/plain; name=Docket.txt"),
    (
      codec.base64(sheet),
      "Content-Type: application/octet-stream; name=docket.csv\nContent-Transfer-Encoding: base64",
    ),
  )
  expect read(with_sheet(each("Document: 12", "Sequence: 40"), body, headers)) == Notice {
    number: 1,
    key: FilingKey { court: "nysd", sequence: 40, document: [12] },
    docket: "1:24-cv-00002",
    text: "Case consolidated into 1:24-cv-1.",
    statements: [
      Statement {
        mailed_under: "1:24-cv-00002",
        events: [:consolidation(this_case, "1:24-cv-00001")],
      },
    ],
  }
}

test "an order that only the docket sheet has is about the sheet's docket, and is quoted" {
  notice = read(with_sheet("{labelled}Docket Text: ORDER.", sheet))
  expect notice.docket == "1:24-cv-00001"
  expect events(notice) == [:consolidation("1:24-cv-00002", "1:24-cv-00001")]
  expect notice.remarks == [:row_differs("Case consolidated into 1:24-cv-1.")]
}

test "a docket sheet that disagrees is a flaw" {
  expect read(with_sheet(labelled, sheet.replace("40,12", "40,13"))) fails Flaw {
    message: "its docket sheet gives another document number",
  }

  expect read(with_sheet(labelled, sheet.replace("nysd", "cand"))) fails Flaw {
    message: "its docket sheet gives another court",
  }
}

test "a docket sheet that's no help gets a remark, and other attachments are left alone" {
  unreadable = each(
    with_sheet(labelled, "%PDF", "Content-Type: application/pdf; name=docket.pdf"),
    with_sheet(labelled, "{sheet}\n50,13,\"unclosed"),
  )
  expect read(unreadable).remarks == [:unreadable_sheet]
  expect read(with_sheet(labelled, sheet.replace("40,12", "41,12"))).remarks == [:no_one_row]
  expect read(with_sheet(labelled, "%PDF", "Content-Type: application/pdf; name=order.pdf")).remarks
    .is_empty()
}

test "a number with no office means the listed docket, in a notice and in its docket sheet" {
  mail = with_sheet("{labelled}Docket Text: ORDER.", sheet).replace("Number: 1:24", "Number: 24")
  notice = read_notice(1, mail, DocketList.parse("nysd | 1:24-cv-1\nnysd | 1:24-cv-2"))
  expect notice.docket == "1:24-cv-00001"
  expect events(notice) == [:consolidation("1:24-cv-00002", "1:24-cv-00001")]
}

test "a condition that only the docket sheet has is left to the clerk, and is quoted" {
  text = "Case consolidated into 1:24-cv-1 once the fee is paid."
  notice = read(
    with_sheet(
      "{labelled}Docket Text: ORDER.",
      sheet.replace("Case consolidated into 1:24-cv-1.", text),
    )
  )
  expect events(notice).is_empty()
  expect notice.remarks == [:row_differs(text), :unclear_order]
}

type Digit = Int where 1 <= it <= 2
data Sent { docket: Digit, sequence: Digit, document: Digit }

fn Sent.message(self, is_in_headers: Bool) -> Text {
  values = "A: 1:24-cv-{@docket}\nB: {@sequence}\nC: {@document}\n"
  (a, b, c) = if is_in_headers {
    ("X-Case-Number", "X-Filing-Sequence", "X-Document-Number")
  } else {
    ("\nCase Number", "Sequence", "Document")
  }

  "X-Court: nysd\n{values.replace("C:", "{c}:").replace("B:", "{b}:").replace("A:", "{a}:")}\n"
}

test "a message with two notices is a flaw, unless they're the same" (
  first: Sent,
  second: Sent,
  is_in_headers: Bool,
) {
  text =
    "Docket Text: ANSWER\n{each("", "--\n", "Notice has been electronically mailed to: Ann\n")}"
  mail = [first, second].map(sent => sent.message(is_in_headers) + text).join("\n")
  expect (read(mail).key.sequence catch _ { 0 }) == if first == second { first.sequence } else { 0 }
}

const delsp = "Content-Type: text/plain; format=flowed; delsp=yes"

// Breaks the lines anywhere, and indents those that RFC 3676 requires a mailer to.
fn flowed(text: Str, seed: u32) -> Text {
  var rng = random.new(seed), sent = ""
  for line in text.lines() {
    var piece = ""
    for letter in line.chars {
      if piece.is_empty() and letter is ' ' | '>' { sent.push(' ') }
      piece.push_char(letter)
      if rng.chance(0.15) { sent.add("{replace(edit piece, "")} \n") }
    }

    sent.add("{piece}\n")
  }

  sent
}

test "flowed mail reads the same wherever its lines are split" (seed: u32, is_base64: Bool) {
  text = """
    {labelled}Docket Text: ORDER: Café v. Acme, 1:24-cv-2, is consolidated into 1:24-cv-1.
    Damages > $5. Entered in error.
    """
  body = flowed(text, seed).replace("\n", each("\n", "\r\n"))
  mail = if is_base64 {
    "{delsp}\nContent-Transfer-Encoding: base64\n\n{codec.base64(body)}"
  } else {
    "{delsp}\n\n{body}"
  }

  expect read(mail) == read("\n{text}")
  expect read(with_sheet(labelled, flowed(sheet, seed), "{delsp}; name=docket.txt"))
    == read(with_sheet(labelled, sheet))
}

test "lines are rejoined only in plain text that's flowed and says delsp=yes" {
  (kind, text) = each(
    ("TEXT/Plain; DelSp=\"Yes\"; Format=Flowed", "ANSWER"),
    ("text/plain; format=flowed", "ANS WER"),
    ("text/plain; format=flowed; delsp=no", "ANS WER"),
    ("text/plain; delsp=yes", "ANS WER"),
  )
  expect read("Content-Type: {kind}\n\n{labelled}Docket Text: ANS \nWER").text == text
}

test "a signature in flowed mail isn't part of the docket text" {
  expect read("{delsp}\n\n{labelled}Docket Text: ANSWER{each("", " ")}\n-- \nAnn").text == "ANSWER"
}
