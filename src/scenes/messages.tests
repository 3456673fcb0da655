// Mail in other forms, and the docket sheets that come with it.
import server/scenarios { CommandResult }
import ./mailing { mail, with_barred_rows, with_rows }
import ./running { run_five, with_tool }

test "a word or a docket number that flowed mail splits is read whole" with scenarios {
  flowed = "uscourts.gov\nContent-Type: text/plain; format=flowed"
  mails = [
    mail(101, 10, "ORDER: #102 and 1:24- \ncv-103 are consoli \ndated into  \n#101.")
      .replace("uscourts.gov\n", "{flowed}; delsp=yes\n"),
    mail(101, 20, "ORDER: #103 is severed \nfrom #101.", 2).replace("uscourts.gov\n", "{flowed}\n"),
  ]
  stdout = """
    Group led by nysd 1:24-cv-00101
      Member 1:24-cv-00102
        joined at 10, still joined: 2 entries while joined, 10 to 20
      Member 1:24-cv-00103
        joined at 10, left at 20: 1 entry while joined, 10
      Sequence 10, document 1
        consolidation: 1:24-cv-00102 joins 1:24-cv-00101
        consolidation: 1:24-cv-00103 joins 1:24-cv-00101
        filing: notice 1, mailed under 1:24-cv-00101
          | ORDER: 1:24-cv-102 and 1:24-cv-103 are consolidated into 1:24-cv-101.
      Sequence 20, document 2
        severance: 1:24-cv-00103 leaves 1:24-cv-00101
        filing: notice 2, mailed under 1:24-cv-00101
          | ORDER: 1:24-cv-103 is severed from 1:24-cv-101.

    2 notices: 2 filings, 0 duplicates, 0 contradictions.

    """
  with_tool(() => { expect run_five(mails) == CommandResult { stdout } })
}

test "a condition or a list goes on in the next lines of a row, until the row ends" with scenarios {
  mails = [
    mail(101, 10, "ORDER: #102 and #103 are consolidated into #101."),
    with_rows(
      mail(101, 20, "", 2),
      "20,2,ORDER: #102 is severed\nif the fee is paid, and not before.\n\nPage 1 of 1",
    ),
    with_barred_rows(mail(101, 30, "", 3), [
      "30       | 3        | ORDER severing",
      "                      #102",
      "and #103.",
      "----------",
      "Entries that were filed in error are shown in red.",
    ]),
  ]
  stdout = """
    Group led by nysd 1:24-cv-00101
      Member 1:24-cv-00102
        joined at 10, left at 30: 2 entries while joined, 10 to 20
      Member 1:24-cv-00103
        joined at 10, left at 30: 2 entries while joined, 10 to 20
      Sequence 10, document 1
        consolidation: 1:24-cv-00102 joins 1:24-cv-00101
        consolidation: 1:24-cv-00103 joins 1:24-cv-00101
        filing: notice 1, mailed under 1:24-cv-00101
          | ORDER: 1:24-cv-102 and 1:24-cv-103 are consolidated into 1:24-cv-101.
      Sequence 20, document 2
        filing: notice 2, mailed under 1:24-cv-00101
          CHECK: it may order a consolidation, severance or reassignment that isn't shown
          | ORDER: 1:24-cv-102 is severed if the fee is paid, and not before.
      Sequence 30, document 3
        severance: 1:24-cv-00102 leaves 1:24-cv-00101
        severance: 1:24-cv-00103 leaves 1:24-cv-00101
        filing: notice 3, mailed under 1:24-cv-00101
          | ORDER severing 1:24-cv-102 and 1:24-cv-103.

    3 notices: 3 filings, 0 duplicates, 0 contradictions.
    1 line is marked CHECK.

    """
  with_tool(() => { expect run_five(mails) == CommandResult { stdout } })
}
