# Reviews

Bugs 2, 3, 10, 13 and 15 below have since been fixed, and a stamp that's alone on a row's next line now
counts in any column. The other bugs are still open.

## 2027-01-07, at 6e40c04

**Tried,** all through the built program: about 150 wordings of orders; mended notices with stamps,
docket sheets, corrections and time zones; sheets in other layouts; HTML, CRLF, forwarded, repeated and
cut-off mail; and the report piped back in. 200,000 random notices caused no crash, and each was printed
once. Shuffling 40,000 of them changed no history. One order that lists 20,000 dockets takes 0.1 s.
60,000 orders over 60,000 dockets take 19 s, which grows with the square.

No bug was found in replacing notices, or in the rules for the history. All those below are in reading
the mail. **In each, the report has no CHECK and the exit code is 0.**

### Bugs, worst first

101 stands for 1:24-cv-101, and so on. Dockets 101 to 109 are listed for nysd, and sequence 10 has
joined 102 and 103 to 101. Each input is one more notice: sequence 20, document 2, mailed under 101
unless another docket is given.

**1. A docket that the order leaves out is moved.**

| Docket text | What the program did |
|-|-|
| `ORDER severing all cases other than 102.` | severs 102, and keeps 103 |
| `ORDER consolidating all cases other than 104 into 101.` | joins 104 |
| `ORDER: 104 is consolidated with lead case 101, and 105 proceeds separately.` | joins 104 and 105 |
| `ORDER: 104 is consolidated with lead case 101 and 105 dismissed.` | joins 104 and 105 |
| `ORDER severing 102 and 103 stays in the group.` | severs 102 and 103 |

Right: the docket that's left out doesn't move, or the sentence is left to the clerk. The history says
the opposite of the order, and README.md says that "a docket after the verb has to belong to it".

**2. The rest of a docket sheet's row is lost if its next line has no separators.** With this sheet, and
the same order in the notice, 102 is severed:

    Sequence | Document | Docket Text
    20       | 2        | ORDER: 102 is severed.
                          ENTERED IN ERROR

Right: the filing is withdrawn and marked. NOTES.md says that "a line with nothing but text continues
the row above it". Where the notice has no text of its own, `ORDER severing 102` with `and 103.` on the
next line severs only 102, against rule 7. In a CSV sheet, `20,2,ORDER: 102 is severed` with `if the fee
is paid.` on the next line severs 102, against rule 5. The report quotes only the first line, so the
clerk can't see what's missing.

**3. The wrong judge is shown if the sentence names a second one.**

| Docket text | What the program printed |
|-|-|
| `Case reassigned to Judge Ann Lee and referred to Magistrate Judge Bo Kim for all pretrial proceedings.` | `reassignment: to Magistrate Judge Bo Kim` |
| `ORDER: 102 is reassigned to Judge Lee and the motion is referred to Judge Kim.` | `reassignment: 1:24-cv-00102 to Judge Kim` |
| `Case reassigned to Judge Lee due to Judge Kim's recusal.` | `reassignment: to Judge Kim's` |

Right: Judge Lee, to whom each reassigns the case, or a CHECK. She gets no line at all.

**4. An order about one party or some claims severs the whole docket.** Each of these takes 102 out of
the group: `ORDER severing Defendant Smith (102).`, `ORDER severing certain claims (102).` and `ORDER
severing the third-party complaint (102).` Right: nothing moves, and it's marked. NOTES.md says so of a
sentence "about only some claims", and `ORDER severing the claims against Acme in 102.` gets that.

**5. A docket sheet's order or stamp is passed over, and the sheet isn't marked as unread.**
- The notice's text is `ORDER`. Its sheet has the columns `Sequence,Document,Description,Docket Text`
  and the row `20,2,Order,ORDER: 102 is severed.` Nothing is severed. Right: 102 leaves, since the sheet
  has the three columns that README.md asks for. It does leave if `Description` comes last.
- The notice says `ORDER: 102 is severed.` Its docket.csv has `Sequence;Document;Docket Text` and
  `20;2;ORDER: 102 is severed. ENTERED IN ERROR`. 102 is severed. The same happens if the columns are
  set apart by spaces. Right: those layouts needn't be read, but then the sheet is marked, as a PDF is.

**6. A party's paper is taken for the court's, and the court's for a party's.**
- `STIPULATION AND ORDER (proposed) submitted by Acme. 104 is consolidated into 101.` joins 104. Right:
  nothing moves. NOTES.md says that a proposed order has no events.
- `Application DENIED. 102 is severed. Signed by Judge Lee.` does nothing. Nor does `REPORT AND
  RECOMMENDATION ADOPTED. 104 is consolidated into 101. Signed by Judge Lee.` Right: the docket moves,
  or it's marked. NOTES.md leaves "an entry that may or may not be the court's" to the clerk.

**7. A line that resembles a label or the footer loses the order.**
- The notice has its docket only in `Subject: Activity in Case 105`. Its text is `ORDER: This case is
  consolidated into 101. All filings shall bear the caption`, with `Case No.: 101` on the next line. It's
  shown as mailed under 101, and 105 never joins. Right: 105 joins 101, or the notice is reported as
  giving two dockets.
- The text is three lines: `ORDER.`, `The following document(s) are stricken: [4].` and `102 is
  severed.` Nothing is severed, and only "ORDER." is quoted. Right: 102 leaves.
- `Description: Motion to sever` stands on the line before `Docket Text: ORDER: 102 is severed.` Nothing
  is severed. Right: 102 leaves, since events "come from what follows `Docket Text:`".

**8. "The lead bellwether" is taken for the lead case.** Mailed under 104, `ORDER: 105 is consolidated
with 104. 105 shall be the lead bellwether.` joins 104 to 105. Right: 104 leads, since no lead case is
named, or it's marked.

**9. A judge's name is cut short.** `Case reassigned to Judge Ángel Kelley.` prints `reassignment: to
Judge`. "Judge José Álvarez" becomes "Judge José", and "Judge Ann de la Cruz" becomes "Judge Ann".
Right: the whole name.

### Known gaps that could hurt, for the owner to decide

Each was tried, and does what README.md or NOTES.md says.

- **Mended on the same day, or under only some dockets.** "102 is severed" is mended to "103 is
  severed". Both leave. On the same day there's no mark at all. If 102's own copy wasn't mailed again,
  the lead's old copy is marked as replaced, so it looks mended, while 102 still leaves.
- **Any later text replaces an order.** A notice that says only "Modified on 3/5/2024." undoes the
  severance. A stranger's mail with the same four fields replaces the court's too, and stands for the
  filing. So now that notices are replaced, the unchecked sender can remove a real order, as well as
  add a false one. The only mark is the one that a true mending gets.
- **Time zones can reverse a mending.** A notice dated 5 Mar 01:00 +0000 replaces one that was sent two
  hours after it, on 4 Mar 22:00 -0500.
- **A correction outlives the wording that it was written for.** The clerk wrote `sever 102`, and the
  court then mends the order to sever 103. 102 leaves and 103 stays, with no mark on the new notice.
  Likewise, `stands` keeps an order in force when the court later adds a real stamp, with no mark for it.
- **A stamp that can't be seen.** If it's only in a replaced notice's sheet, the mended order is
  withdrawn, and the report quotes no stamp. This is the open question in NOTES.md.
- **An order that's taken back still counts, with no mark,** after "ORDER vacating [2]", or if its row is
  stamped in another filing's sheet. In HTML, `<s>102</s> 103 is severed` severs both.
- **Other wording, with no mark.** "104 is joined with 101" does nothing. "104 is consolidated into 101
  the day the fee is paid" joins it now. "105 is consolidated with 104. All future filings shall be made
  in 105" makes 104 the lead.

## 2027-01-07, a second look, at b1e8647

The code is as it was in the review above, so its bugs are still open. These are others, numbered on
from there, and set up in the same way: 102 and 103 are joined to 101, and each input is one more notice.

**Tried,** all through the built program: about 100 more wordings, chiefly with abbreviations, two verbs
or two sentences; sheets as spreadsheets and mail programs label and save them; one notice or sheet
inside another; mailboxes joined end to end; changes of lead; and odd corrections. Speed was fine. An
order that lists 1,000 named cases, mailed under all of them (38 MB), takes 12 s, and 2,000 notices with
a sheet of 2,000 rows each (192 MB) take 3 s.

Again, all the bugs are in reading the mail. **Unless it says otherwise, the report has no CHECK and the
exit code is 0.**

### Bugs, worst first

**10. A condition, or the rest of a list, is lost after a common abbreviation.**

| Docket text | What the program did |
|-|-|
| `ORDER: 102 is severed effective Mar. 15 unless Acme objects.` | severs 102 |
| `ORDER: 104 is consolidated into 101 (In re Acme Sec. Litig.) unless a party objects.` | joins 104 |
| `ORDER: 102 is severed at Mr. Birch's request if he pays the fee.` | severs 102 |
| `ORDER severing 102 (Birch v. Acme Pharm. Corp.) and 103.` | severs only 102 |

Right: the first three are left to the clerk, by rule 5 and README.md's "unless" or "if" anywhere in the
sentence. In the last, both move or neither, by rule 7. The answers are right with "March", "Securities
Litigation" and "Acme Corp."

**11. With two verbs, the first one's docket is moved by the second too.**

| Docket text | What the program did |
|-|-|
| `ORDER severing 102 and consolidating Dale v. Acme, 104, into 101.` | 104 joins, and 102 never leaves |
| `ORDER severing 102 and consolidating related case 104 into 105.` | 104 and 102 both join 105 |
| `ORDER reassigning 102 to Judge Lee and severing Cole v. Acme, 103.` | severs 103 and 102 |

Right: 102 is on its own after the first two, and stays joined after the third. README.md allows a case
name beside a docket. The answers are right without the name, or "related case".

**12. A motion is taken as granted when something else was.** Each of these moves the docket:
- `ORDER on Motion to Consolidate 104 with 101: Acme's request for an extension of time is GRANTED.`
- `ORDER: The motion to sever 102 having been withdrawn, the motion to stay is granted.`
- `Minute Entry: Motion to sever 102 taken under advisement, and leave to file a reply is granted.`

Right: nothing moves. By rule 5, a request never changes who is joined.

**13. A change of judge is shown as a consolidation.** `ORDER: 104 is reassigned as related to 101.` and
`ORDER: 104 is reassigned to the judge presiding over 101.` both print `consolidation: 104 joins 101`,
and 104's later filings go into the group's history. `ORDER: 102 is reassigned to the judge handling
105.` takes 102 out of its group. Right: nothing moves, and it's marked. None of them gives a new lead,
and NOTES.md says that "only a new lead changes who is joined".

**14. A docket that's only mentioned moves a whole group, or becomes the lead.**

| Docket text | What the program did | Right, or else a CHECK |
|-|-|-|
| `ORDER: 102 (lead case 101) is reassigned to lead case 105.` | 101, 102 and 103 join 105 | only 102 moves |
| `ORDER consolidating 104 (related to 105) with 101.` | 101 to 104 all join 105 | 104 joins 101 |
| `ORDER: 104 and 105 are consolidated with each other. Lead case 101 is stayed.` | both join 101 | neither joins 101 |
| `ORDER consolidating 104 with lead case 101 and 105 with 106.` | all three join 101 | only 104 joins 101 |

**15. A first sentence that isn't understood is dropped, if a later one is understood.**
- `ORDER: Birch v. Acme is severed. 104 is consolidated into 101.` joins 104, and shows nothing of the
  severance. With the sentences the other way round, it's marked.
- `ORDER: The member cases are deconsolidated. Case reassigned to Judge Lee.` shows only the new judge,
  and the members are "still joined". So does `ORDER granting motion to sever. Case reassigned to Judge
  Lee.`

Right: a CHECK, since README.md says that a sentence that's left to the clerk is marked.

**16. A CSV sheet is passed over, with its stamp.** The notice says `ORDER: 102 is severed.` Its
attachment sheet.csv has the usual columns, and `20,2,ORDER: 102 is severed. ENTERED IN ERROR`. If its
type is `application/vnd.ms-excel`, `application/octet-stream` or `text/plain`, as mail programs often
label a CSV file, 102 is severed. Right: the filing is withdrawn, as it is with `text/csv`. README.md
says that a docket sheet is "a CSV attachment".

**17. A second notice in a message is lost, if it has the same numbers.** One message has the notice
`ORDER: 102 is severed.`, its "Notice has been electronically mailed to" footer, and then the notice
again with `ENTERED IN ERROR`. 102 is severed, and the stamp is nowhere in the report. Or a mended notice,
`ORDER. 103 is severed.`, has the old `ORDER. 102 is severed.` below it, with its fields, after
"-----Original Message-----". The earlier mail is marked as replaced, which is the only CHECK, yet both
dockets leave. Right: NOTES.md makes "a message that holds two different notices" a contradiction.

**18. "This case" in a sheet moves the wrong docket.** A notice with no text is mailed under 103. Its
sheet is 102's, and has the row `20,2,ORDER: This case is severed.` 103 leaves, and 102 stays, if:
- the sheet's first line is quoted, as a spreadsheet saves `"Case Number: 102 Birch v. Acme, Inc."`,
- or the sheet gives 102 in a `Case Number` column,
- or the file has 103's sheet first, and then 102's under its own `Case Number:` line.

Right: 102 leaves, as it does with a plain first line, or the sheet is marked. NOTES.md says that there
"this case" means the sheet's docket.

**19. Other conditions that README.md lists are missed.** Each of these severs 102:
- `ORDER: 102 is severed from the group--unless Acme objects.`, and `… severed today—unless …`
- `ORDER: 102 is severed “subject to further order”.` With straight quotes, it's marked.
- `ORDER: 102 is severed if/when the fee is paid.`
- `ORDER: 102 shall be severed upon consent of Acme, which has 14 days to respond.`

Right: each is left to the clerk, by rule 5.

**20. The second of two dockets in the field is dropped.** With `Case Number: 104, 105` and `ORDER: This
case is consolidated into 101.`, only 104 joins. Right: it's a contradiction, as NOTES.md says of a
message that "gives two values" for a field, and as it is when they're on two lines.

**21. A sheet that's saved from a spreadsheet makes a sound notice a contradiction.** Its first line is
padded to the table's width, as `Court: nysd,,`. The order takes no effect, and the exit code is 1. The
reason is "its docket sheet gives another court", or, if the notice has no `Court:` line, that it wasn't
mailed under a listed docket. Right: the court is nysd, and the order counts. `Case Number: 102,,` is
read rightly.

### Gaps that could hurt, for the owner to decide

Each was tried, and has no mark. README.md or NOTES.md allows it, or can be read so.

- **A condition over numbered paragraphs.** "ORDER: If the fee is paid: 1. 104 is consolidated into 101."
  joins 104 now. With "(1)", it's marked.
- **An order that comes to nothing.** "104 is consolidated into 104", a likely slip, does nothing. Nor
  does "This case is consolidated into 101", or "severed from 101", if only 101's copy came. The clerk
  isn't told that some docket was meant to move.
- **A new judge on a condition.** "102 is reassigned to Judge Lee subject to her consent", or "once the
  fee is paid", is shown as done. With "if", it's marked.
- **A notice that's attached to another notice** is neither read nor reported. Nor is an order in a body
  with no `Docket Text:` line, where the headers give the fields.
- **A stamp on a sheet's next line, in another column,** as in `,,,ENTERED IN ERROR` under `Status`,
  doesn't count, so the order takes effect.
- **Mail that Thunderbird has marked as deleted,** but hasn't yet compacted away, still counts.
