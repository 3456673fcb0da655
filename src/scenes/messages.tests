// Mail in other forms, and the docket sheets that come with it.
import codec
import server/scenarios { CommandResult }
import ./mailing { mail, named, with_barred_rows, with_file, with_rows }
import ./running { run_five, run_with, with_tool }

test "a word or a docket number that flowed mail splits is read whole" with scenarios {
  flowed = "uscourts.gov\nContent-Type: text/plain; format=flowed"
  mails = [
    mail(101, 10, "ORDER: #102 and 1:24- \ncv-103 are consoli \ndated into  \n#101.")
      .replace("uscourts.gov\n", "{flowed}; delsp=yes\n"),
    mail(101, 20, "ORDER: #103 is severed \nfrom #101.", 2).replace("uscourts.gov\n", "{flowed}\n"),
  ]
  stdout = """
    Group led by nysd 1:24-cv-00101
      Member 1:24-cv-00102
        joined at 10, still joined: 2 entries while joined, 10 to 20
      Member 1:24-cv-00103
        joined at 10, left at 20: 1 entry while joined, 10
      Sequence 10, document 1
        consolidation: 1:24-cv-00102 joins 1:24-cv-00101
        consolidation: 1:24-cv-00103 joins 1:24-cv-00101
        filing: notice 1, mailed under 1:24-cv-00101
          | ORDER: 1:24-cv-102 and 1:24-cv-103 are consolidated into 1:24-cv-101.
      Sequence 20, document 2
        severance: 1:24-cv-00103 leaves 1:24-cv-00101
        filing: notice 2, mailed under 1:24-cv-00101
          | ORDER: 1:24-cv-103 is severed from 1:24-cv-101.

    2 notices: 2 filings, 0 duplicates, 0 contradictions.

    """
  with_tool(() => { expect run_five(mails) == CommandResult { stdout } })
}

test "a condition or a list goes on in the next lines of a row, until the row ends" with scenarios {
  mails = [
    mail(101, 10, "ORDER: #102 and #103 are consolidated into #101."),
    with_rows(
      mail(101, 20, "", 2),
      "20,2,ORDER: #102 is severed\nif the fee is paid, and not before.\n\nPage 1 of 1",
    ),
    with_barred_rows(mail(101, 30, "", 3), [
      "30       | 3        | ORDER severing",
      "                      #102",
      "and #103.",
      "----------",
      "Entries that were filed in error are shown in red.",
    ]),
  ]
  stdout = """
    Group led by nysd 1:24-cv-00101
      Member 1:24-cv-00102
        joined at 10, left at 30: 2 entries while joined, 10 to 20
      Member 1:24-cv-00103
        joined at 10, left at 30: 2 entries while joined, 10 to 20
      Sequence 10, document 1
        consolidation: 1:24-cv-00102 joins 1:24-cv-00101
        consolidation: 1:24-cv-00103 joins 1:24-cv-00101
        filing: notice 1, mailed under 1:24-cv-00101
          | ORDER: 1:24-cv-102 and 1:24-cv-103 are consolidated into 1:24-cv-101.
      Sequence 20, document 2
        filing: notice 2, mailed under 1:24-cv-00101
          CHECK: it may order a consolidation, severance or reassignment that isn't shown
          | ORDER: 1:24-cv-102 is severed if the fee is paid, and not before.
      Sequence 30, document 3
        severance: 1:24-cv-00102 leaves 1:24-cv-00101
        severance: 1:24-cv-00103 leaves 1:24-cv-00101
        filing: notice 3, mailed under 1:24-cv-00101
          | ORDER severing 1:24-cv-102 and 1:24-cv-103.

    3 notices: 3 filings, 0 duplicates, 0 contradictions.
    1 line is marked CHECK.

    """
  with_tool(() => { expect run_five(mails) == CommandResult { stdout } })
}

test "a notice in encoded HTML and one with its fields in the headers are one filing"
    with scenarios {
  page = """
    <html><body><table><tr><td>Filing Sequence Number:</td><td>10</td></tr>
    <tr><td>Document Number:</td><td>12-1</td></tr></table>
    <p><b>Docket Text:</b><br>ORDER: 1:24-cv-102 is consolidated into 1:24-cv-101.</p>
    <p>Notice has been electronically mailed to: counsel in 1:24-cv-103</p></body></html>
    """
  mailbox = """
    From ecf Mon Mar  4 10:00:00 2024
    From: ecf@ecf.nysd.uscourts.gov
    Subject: Activity in Case 1:24-cv-00102-ABC Birch v. Acme
    Message-ID: <a1@mail.example>
    Date: Mon, 4 Mar 2024 10:00:00 -0500
    Content-Type: text/html; charset=utf-8
    Content-Transfer-Encoding: base64

    {codec.base64(page)}

    From ecf Mon Mar  4 10:00:00 2024
    From: clerk@firm.example
    X-Court: NYSD
    X-Case-Number: 24-cv-101
    X-Filing-Sequence: 10
    X-Document-Number: 12-1
    Content-Type: text/plain; charset=utf-8
    Content-Transfer-Encoding: quoted-printable

    Docket Text: ORDER: 1:24-cv-102 is consoli=
    dated into 1:24-cv-101.

    """
  dockets = """
    # known dockets
    nysd | 1:24-cv-101 | Alder v. Acme
    nysd | 1:24-cv-102 | Birch v. Acme
    nysd | 1:24-cv-103
    """
  stdout = """
    Group led by nysd 1:24-cv-00101 (Alder v. Acme)
      Member 1:24-cv-00102 (Birch v. Acme)
        joined at 10, still joined: 1 entry while joined, 10
      Sequence 10, document 12-1
        consolidation: 1:24-cv-00102 joins 1:24-cv-00101
        filing: notice 2, mailed under 1:24-cv-00101
          | ORDER: 1:24-cv-102 is consolidated into 1:24-cv-101.
        duplicate of notice 2: notice 1 <a1@mail.example>, mailed under 1:24-cv-00102 on 2024-03-04

    2 notices: 1 filing, 1 duplicate, 0 contradictions.

    """
  with_tool(() => {
    expect run_with(dockets, mailbox) == CommandResult { stdout }
  })
}

test "a docket sheet may fill in a notice, be no help, or contradict it" with scenarios {
  mails = [
    with_file(
      mail(101, 10, "").replace("Filing Sequence Number: 10\n", ""),
      named("text/plain", "docket.txt"),
      "Sequence\tDocument\tDocket Text\n9\t7\tMOTION\n10\t1\tORDER: #102 is consolidated into #101.",
    ),
    with_file(mail(101, 20, "ANSWER", 2), named("application/pdf", "docket.pdf"), "%PDF-1.4"),
    with_rows(
      mail(101, 30, "ORDER.", 3),
      "30,3,ORDER: #102 is severed.\n30,3,ORDER: The trial is put off.",
    ),
    with_file(
      mail(101, 40, "REPLY", 4).replace("Case Number", "Court: nysd\nCase Number"),
      "text/csv",
      "Court: cand\nSequence,Document,Docket Text\n40,4,REPLY",
    ),
  ]
  stdout = """
    Group led by nysd 1:24-cv-00101
      Member 1:24-cv-00102
        joined at 10, still joined: 3 entries while joined, 10 to 30
      Sequence 10, document 1
        consolidation: 1:24-cv-00102 joins 1:24-cv-00101
        filing: notice 1, mailed under 1:24-cv-00101
          | ORDER: 1:24-cv-102 is consolidated into 1:24-cv-101.
      Sequence 20, document 2
        filing: notice 2, mailed under 1:24-cv-00101
          CHECK: its docket sheet can't be read
          | ANSWER
      Sequence 30, document 3
        filing: notice 3, mailed under 1:24-cv-00101
          CHECK: its docket sheet has no one entry for this filing
          | ORDER.

    Contradictions
      Not readable as a notice
        reason: its docket sheet gives another court
        contradiction: notice 4

    4 notices: 3 filings, 0 duplicates, 1 contradiction.
    2 lines are marked CHECK.

    """
  with_tool(() => {
    expect run_five(mails) == CommandResult { exit_code: 1, stdout }
  })
}
