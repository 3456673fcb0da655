#!/bin/sh
# Runs the built program, $PROGRAM, on a large mailbox that's out of order. It starts in an empty
# folder.
set -eu

# 200 groups of 5 dockets. Each has 100 filings, which are mailed under all 5, newest first. The
# first filing consolidates the group.
awk 'BEGIN { for (d = 1; d <= 1000; d++) print "nysd | 1:24-cv-" d }' > dockets
awk 'BEGIN {
  for (document = 100; document >= 1; document--) for (d = 1; d <= 1000; d++) {
    lead = d - (d - 1) % 5
    print "From ecf@nysd.uscourts.gov Mon Mar  4 10:00:00 2024\nFrom: ecf@nysd.uscourts.gov\n"
    print "Case Number: 1:24-cv-" d "\nSequence: " (document * 1000 + lead) "\nDocument: " document
    if (document == 1) print "Docket Text: This case is consolidated into 1:24-cv-" lead ".\n"
    else print "Docket Text: ORDER on the schedule of the consolidated cases.\n"
  }
}' > mailbox

"$PROGRAM" mailbox dockets > report
[ "$(tail -n 1 report)" = "100,000 notices: 20,000 filings, 80,000 duplicates, 0 contradictions." ]
[ "$(grep -c '^Group led by' report)" = 200 ]
[ "$(grep -c 'still joined: 100 entries' report)" = 800 ]

cat mailbox | "$PROGRAM" - dockets | cmp - report

# Every filing is corrected, and the first one in each group now leaves out its last docket.
awk 'BEGIN {
  for (lead = 1; lead <= 1000; lead += 5) {
    for (d = lead + 1; d <= lead + 3; d++)
      print "nysd | " (1000 + lead) " | 1 | join 1:24-cv-" d " to 1:24-cv-" lead
    for (document = 2; document <= 100; document++)
      print "nysd | " (document * 1000 + lead) " | " document " | nothing"
  }
}' > corrections

"$PROGRAM" mailbox dockets --corrections corrections > corrected
[ "$(grep -c '^    correction, line' corrected)" = 20400 ]
[ "$(grep -c 'still joined: 100 entries' corrected)" = 600 ]
[ "$(tail -n 1 corrected)" = "20,000 lines are marked CHECK." ]

# One filing is mailed 100,000 times, on 28 days, and each time in other words. Only those of the
# last day name the right member.
awk 'BEGIN {
  for (n = 0; n < 100000; n++) {
    day = n % 28 + 1
    print "From ecf@nysd.uscourts.gov Mon Mar  4 10:00:00 2024\nFrom: ecf@nysd.uscourts.gov"
    print "Date: " day " Mar 2024 10:00:00 -0500\n\nCase Number: 1:24-cv-1\nSequence: 1\nDocument: 1"
    print "Docket Text: 1:24-cv-" (day + 1) " is consolidated into 1:24-cv-1. Version " n ".\n"
  }
}' > mended

"$PROGRAM" mended dockets > replaced
[ "$(grep '^  Member' replaced)" = "  Member 1:24-cv-00029" ]
[ "$(grep -c 'CHECK: a later notice replaces it' replaced)" = 96429 ]
grep -q '^100,000 notices: 1 filing, 99,999 duplicates, 0 contradictions.$' replaced

code=0
"$PROGRAM" missing dockets 2> error || code=$?
[ "$code" = 2 ]
grep -q 'no such file or folder' error
