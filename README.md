# lineage

When court cases are consolidated, the court mails each filing notice once for the lead docket, and
again for each member docket. `lineage` is a command for the clerk who has to work out from that mail
what happened. It reads a mailbox of notices, removes the copies, and prints each group's history in
filing order. The history shows when each member joined or left, what was filed meanwhile, and which
notices contradict it.

The notices are like the US federal courts' Notices of Electronic Filing, with a filing sequence number
added.

## Running it

You need the notices in an mbox file, and a list of the dockets that you know of, with a line such as
`nysd | 1:24-cv-00101 | Alder v. Acme` for each. From the top of this project, these commands build the
program and run it on an example of both:

    stet build -o tmp/lineage
    tmp/lineage examples/notices.mbox examples/dockets.txt

The report begins:

    Group led by nysd 1:24-cv-00101 (Alder v. Acme)
      Member 1:24-cv-00102 (Birch v. Acme)
        joined at 110, still joined: 4 entries while joined, 110 to 140
      Member 1:24-cv-00103 (Cole v. Acme)
        joined at 110, left at 140: 3 entries while joined, 110 to 131
      Sequence 110, document 5
        consolidation: 1:24-cv-00102 joins 1:24-cv-00101
        consolidation: 1:24-cv-00103 joins 1:24-cv-00101
        filing: notice 1, mailed under 1:24-cv-00101 on 2024-03-05
          | ORDER: Cases 1:24-cv-102 and 1:24-cv-103 are consolidated into lead case 1:24-cv-101.
        duplicate of notice 1: notice 2, mailed under 1:24-cv-00102 on 2024-03-05

Notices are numbered by their place in the mailbox, and a line that begins with a bar quotes one. A
notice that doesn't fit the history is listed near the end, under "Contradictions", with the reason.

The exit code is 1 if there are contradictions, as there are in the example, or if a correction matches
no filing. It's 2 if the mailbox, the docket list or the corrections can't be used, and 3 if the report
couldn't be written. Otherwise it's 0.

## What to do about a CHECK

A line marked `CHECK` asks you to read the notice above it by hand. The report's last line counts these
marks, and they don't change the exit code. If the history has a filing wrong, write what the filing
really orders in a file of corrections, and run the command again with that file.

| If the mark says | Then |
|-|-|
| it may order a consolidation, severance or reassignment that isn't shown | A sentence wasn't understood, so it did nothing. Read the order, and write corrections for all that it does, or `nothing`. |
| only the order of the words makes B the lead | The program guessed the lead. Write a `join` for each member, with the right lead. |
| it may have been entered in error, so its order isn't shown | Write `nothing` if the court withdrew the filing, or `stands` if those words are about something else. |
| a later notice replaces it | The court mailed other words later, and only those count. Correct the filing if they shouldn't. |
| its docket sheet says … | The attached sheet differs from the notice. See that the history agrees with both. |
| its docket sheet can't be read, or has no one entry for this filing | Read the sheet yourself, since an order or a stamp in it didn't count. |
| A wasn't in this group then | The copy was mailed under a docket outside the group, and is still counted as a copy. Look for an earlier order that was missed. |
| A isn't on the docket list | Add the docket to your list, if it belongs there. |

For example, this order is in numbered clauses, which the program doesn't understand:

    tmp/lineage examples/marked.mbox examples/dockets.txt

The report begins:

    On its own: nysd 1:24-cv-00101 (Alder v. Acme)
      Sequence 110, document 5
        filing: notice 1, mailed under 1:24-cv-00101
          CHECK: it may order a consolidation, severance or reassignment that isn't shown
          | ORDER: (1) 1:24-cv-102 is consolidated into 1:24-cv-101; (2) the trial is put off.
        duplicate of notice 1: notice 2, mailed under 1:24-cv-00102
          CHECK: it may order a consolidation, severance or reassignment that isn't shown
          CHECK: 1:24-cv-00102 wasn't in this group then

Read the order, and write what it means in a file, as examples/corrections.txt does. The line gives the
court, the sequence number, the document number, the action and a note:

    nysd | 110 | 5 | join 1:24-cv-102 to 1:24-cv-101 | clause 1

With that file, the docket is joined and the marks are gone:

    tmp/lineage examples/marked.mbox examples/dockets.txt --corrections examples/corrections.txt

The report now begins:

    Group led by nysd 1:24-cv-00101 (Alder v. Acme)
      Member 1:24-cv-00102 (Birch v. Acme)
        joined at 110, still joined: 1 entry while joined, 110
      Sequence 110, document 5
        consolidation: 1:24-cv-00102 joins 1:24-cv-00101
        correction, line 2: nysd | 110 | 5 | join 1:24-cv-102 to 1:24-cv-101 | clause 1
        filing: notice 1, mailed under 1:24-cv-00101
          | ORDER: (1) 1:24-cv-102 is consolidated into 1:24-cv-101; (2) the trial is put off.
        duplicate of notice 1: notice 2, mailed under 1:24-cv-00102

[Correcting what a filing orders](#correcting-what-a-filing-orders) lists all the actions. A report with
no `CHECK` can still be wrong, in the ways that are listed under [Known wrong
answers](#known-wrong-answers).

## What's proved, and what's only tested

What's proved holds for every input, and what's tested holds for the inputs that were tried. The proofs
cover the middle of the job, from the notices, dockets and corrections as they were read, to the
histories. What comes before and after that is only tested:

- **Reading.** Below, what a copy "says" is what the program recognised in it. Nothing proves that this
  is what the court wrote, or that every order and stamp was found.
- **Printing.** Below, a filing is "flagged" when the program decides that the clerk should look at it.
  Nothing proves that the flag reaches the report as a `CHECK` line.

### Proved

These are proved of notices and corrections:
- Each message that's counted is kept once, as a notice or as unreadable. That every message in the
  file is counted, and that none hides a second notice, is only tested.
- Notices are one filing exactly when their court, sequence number and document number agree.
- A court's filings are taken by sequence number, and then by document number. Each, with all its
  notices, goes once into the history or into the contradictions.
- A notice is replaced exactly by [the rule for mended notices](#a-notice-thats-mailed-again), whatever
  the order of the mail, and a filing always has one that isn't. That dockets and texts are compared as
  the report shows them is only tested.
- Each correction is kept once, in the file's order: with the filing that it names, or else as matching
  none.

These are proved of what a filing orders, where its "copies" are the notices that aren't replaced:
- What only a replaced notice orders never takes effect. If a copy under another docket still has the
  old wording, that copy counts.
- A filing is withdrawn if a stamp was found on any of its notices or rows, replaced or not, and no
  correction says that it stands. It then orders nothing, and changes nobody's lead.
- A withdrawn filing is flagged as entered in error exactly if it would otherwise order something, or be
  left to the clerk. That goes by its corrections if it has any, and else by its copies. It's flagged
  for no other doubt about its order.
- A filing that isn't withdrawn, and has a correction other than `stands`, orders just what its
  corrections say. Which marks its copies lose is only tested.
- Any other filing orders just what its copies say, by [the rules for "this
  case"](#whats-left-to-the-clerk). All that was recognised in a sentence with no "this case" counts. At
  most one member's copies sever "this case", and at most one member's reassign it to another lead.
- Such a filing is flagged if its copies leave it unclear which docket "this case" is. It's also flagged
  if a copy that doesn't count would move a docket by its number, and no copy that counts says the same.
  That it isn't flagged needlessly is only tested.
- The order of a filing's copies or corrections doesn't change what it orders. The order of its events
  doesn't change whether they're possible, or where a docket ends up. That's proved for one filing, and
  only tested over a whole mailbox.

These are proved of the history:
- Within a group's history, sequence numbers strictly increase. A docket is never joined to two leads
  at one sequence number.
- A filing goes into the history exactly when it's mailed under a listed docket, its order is possible
  given who is joined, and its sequence number is free in each group that it's mailed to or changes.
  Each of those groups gets one entry for it, and no other does.
- Its order puts each docket that it consolidates, severs or reassigns where it says, at the filing's
  sequence number. No other docket moves, unless its lead takes it along.
- A filing, corrected or not, never changes who was joined before its sequence number, or anything in
  another court. One that's a contradiction changes nothing but the list of contradictions.
- A lead is always in its members' court, and is never a member itself. A history has only its own
  court's filings.
- A group's entry is counted as filed while a member was joined exactly if it's within that member's
  range of sequence numbers.
- No filing can crash the code in src/history by an index that's out of range, or by failing the checks
  on rising sequence numbers and overlapping leads.

The rules that the code is proved to follow are in src/history/copy_rules.stet, order_rules.stet and
lineage_rules.stet, and the one for replacing is in notices.stet.

### Only tested

- All the reading of the mail is only tested: splitting the mailbox, rejoining flowed lines, reading the
  docket list, fields, dates and docket sheets, and recognising events in the wording. That includes
  which wording is left to the clerk, where a sentence or a docket sheet's row ends, whether a list is
  read whole, which docket is the lead, when a lead is marked as doubtful, that a change of judge moves
  no docket, who the new judge is, and which dockets that judge is shown with.
- So are reading the corrections, refusing a bad file, and reading a filing that stands as if it had no
  stamp.
- Tests alone check which of its groups a filing is printed under, which copy stands for it, which
  copies are marked as outside the group, and the reason that's given for a contradiction.
- They check that the printed report shows each notice and each correction once, under its own filing
  and in order.
- They check that the order of the mail doesn't change the history. Generated mailboxes from two courts,
  with lists of dockets, "this case", docket sheets, stamps and mended notices, go through the command
  in two orders, and their reports are compared with a plain model.
- They check that the report places and marks a filing with no stamp as if its replaced notices had
  never come.
- They check that over a whole mailbox, the order of the corrections doesn't change the history, and
  that taking one away changes neither who was joined earlier nor anything in another court.
- They check that no mail crashes the reading or the printing, whose indexes are checked at run time.

## Known wrong answers

The program is known to give these wrong answers. **Most of them have no `CHECK`,** and leave the exit
code at 0, so compare any order that matters with the history. They're exceptions to the rules that
follow. A correction can set right what a filing orders, so long as its notice was read.

In the examples, 101 stands for 1:24-cv-101, and so on. Dockets 102 and 103 are joined to 101.

**The wrong docket moves, or becomes the lead.**

- A docket that the order leaves out can be moved. "ORDER severing all cases other than 102" severs
  102, and "104 is consolidated with lead case 101, and 105 proceeds separately" joins 105 too.
- An order about one party or some claims can sever the whole docket, as "ORDER severing Defendant
  Smith (102)" does.
- One verb's docket can be moved by the next verb too. "ORDER severing 102 and consolidating related
  case 104 into 105" joins 102 to 105.
- A docket that's only mentioned can move, or become the lead. "102 (lead case 101) is reassigned to
  lead case 105" moves the whole group, and "ORDER consolidating 104 (related to 105) with 101" makes
  105 the lead.
- Other words can be taken to name the lead, as "105 shall be the lead bellwether" is. And the court's
  choice can be missed, so that 104 leads after "105 is consolidated with 104. All future filings shall
  be made in 105".

**Something takes effect that the court hasn't ordered, or has taken back.**

- A motion can be taken as granted when something else was. "ORDER: The motion to sever 102 having been
  withdrawn, the motion to stay is granted" severs 102.
- A party's paper can pass for the court's, as one headed "STIPULATION AND ORDER (proposed)" does.
- A listed word of condition is missed if a dash, a slash or a curly quotation mark touches it, as in
  "102 is severed today—unless Acme objects". "Upon consent of Acme" is never taken for a condition.
- A condition is missed if it's in other words, as in "the day the fee is paid", or if it stands over
  numbered paragraphs, as in "If the fee is paid: 1. 104 is consolidated into 101".
- A new judge is shown in spite of most conditions, as in "102 is reassigned to Judge Lee subject to
  her consent".
- An order still counts after a later "ORDER vacating" it, or if its stamp is only in another filing's
  docket sheet. Words that are struck through in HTML count too, so `<s>102</s> 103 is severed` severs
  both.

**An order is lost, or is shown only in part.**

- A verb with no "is" before it can be taken for an adjective, so "ORDER: 102 severed effective today"
  does nothing. Nor does an order with another verb, such as "104 is joined with 101".
- The court's entry can pass for a party's, so "Application DENIED. 102 is severed" does nothing.
- An order can come to nothing without the clerk being told. "104 is consolidated into 104" does, and
  so does "This case is consolidated into 101" if only 101's copy came.
- A judge's name is cut short at a word that doesn't begin with a capital from A to Z. "Judge José
  Álvarez" is shown as "Judge José".

**A message is misread.**

- A line that resembles a label or the footer can lose the order. That happens if a line of the docket
  text begins "The following document(s)", if `Description: Motion to sever` stands before it, or if it
  has the line `Case No.: 101` and only the subject gave the notice's docket.
- Only the first docket in a field such as `Case Number: 104, 105` is read.
- A second notice with the same numbers in one message isn't reported. After the first one's footer,
  it's lost, with any stamp. After "-----Original Message-----", its old wording counts too.
- A notice that's attached to another notice is neither read nor reported. Nor is an order in a message
  that has its fields in the headers, and no `Docket Text:` line.
- Mail that Thunderbird has marked as deleted still counts, until the folder is compacted.

**A docket sheet is misread.**

- A sheet is passed over, with its order or stamp, if semicolons or spaces separate its columns, or if
  a `Description` column comes before `Docket Text`. So is a file such as sheet.csv that the mail labels
  as anything but `text/csv`, as mail programs often do.
- A row's next line is lost if it has as many cells as the table. In a CSV sheet with three columns, "if
  the fee is paid, the bond is posted, and nobody objects" is such a line.
- "This case" in a row can move the wrong docket. That happens if the sheet's `Case Number:` line is in
  quotation marks, if the docket is given in a column, or if one file holds two dockets' sheets.
- A line that a spreadsheet has padded, such as `Court: nysd,,`, makes a sound notice a contradiction.
  This one is reported, and the exit code is 1.

**The wrong version of a mended order counts.** At most, these get the marks that a sound mending or a
true stamp would.

- If "102 is severed" is mended to "103 is severed" on the same day, or under only some of the dockets
  that it was mailed under, both leave.
- Any later text replaces an order, even "Modified on 3/5/2024", and even in a stranger's mail.
- Time zones can reverse a mending. A notice of 5 Mar 01:00 +0000 replaces one that was sent two hours
  after it, on 4 Mar 22:00 -0500.
- A correction outlives the wording that it was written for. `sever 102` still holds after the court
  mends the order to sever 103, and `stands` still holds after it adds a real stamp.
- A stamp that's only in a replaced notice's docket sheet withdraws the mended order, and the report
  doesn't quote that stamp.

## What it reads

**The docket list** has a line `COURT | DOCKET NUMBER | TITLE` for each docket. The title is optional,
and `#` begins a comment line. Write the court as the notices do.

**The mailbox** is an mbox file, or `-` for standard input. A notice is plain text or HTML, and needs
four fields:

| Line in its text | Or header | If neither is there |
|-|-|-|
| `Court:` | `X-Court` | the docket sheet, or `nysd` from a sender at nysd.uscourts.gov |
| `Case Number:` | `X-Case-Number` | a subject of `Activity in Case …`, or the docket sheet |
| `Filing Sequence Number:` | `X-Filing-Sequence` | the docket sheet's row for the document |
| `Document Number:` | `X-Document-Number` | the docket sheet's row for the sequence number |

The sender isn't checked. Anyone's mail counts if it has those fields, and can change the history.

In plain text with `format=flowed; delsp=yes`, a line that ends in a space runs on into the next,
without that space.

**A docket sheet** is an attachment that the mail labels as `text/csv`, or a text attachment with
"docket" in its name. It may begin with the same labelled lines. Its table has the columns `Sequence`,
`Document` and `Docket Text`, separated by commas, bars or tabs. A sheet in PDF or HTML isn't read, and
is marked `CHECK` if it has "docket" in its name. [Other sheets](#known-wrong-answers) can be passed
over with no mark.

**A row may go on for several lines,** and a stamp or a condition counts on any of them. A line with no
sequence number, and fewer cells than the table has columns, continues the text of the row above,
whatever its indent. A blank line, or one with no letter or digit, ends the row. So a footer straight
under a row is read as part of it.

A line that has all its cells is part of the row too, if it has no sequence number and just one cell is
filled. That cell continues the text if it's the first or under `Docket Text`, or if tabs separate the
table. Under another column, only a stamp counts.

**The limit of that rule** is that it goes by the cells. Any other line that has all its cells ends the
row and isn't read, with no mark. In a CSV sheet with three columns, that includes unquoted words with
two commas. And a line with a number where the sequence number goes, such as "15, 2024", begins a row.

## How an order is read

**Events** come from the docket text, and from the sheet's row. The docket text is what follows `Docket
Text:`, up to a line that looks like a label or the footer. These are the main forms, where A may be
"this case", or a list of dockets:

- A is consolidated into (or with) L. ORDER granting motion to consolidate A with L.
- A is severed (or deconsolidated, de-consolidated or unconsolidated) from L.
- A is reassigned from L to M. Case reassigned to Judge Lee.

**A new judge** gets a line for each docket that the sentence reassigns by number, in the order written:

    reassignment: 1:24-cv-00102 to Judge Lee

Nothing moves, so the docket needn't be listed, or in the group. "This case", or no docket at all,
gives `reassignment: to Judge Lee`. A range or a short form is left to the clerk. So is a sentence in
which a docket may belong to other words, as in "A having settled, the rest are reassigned" or "A (lead
case L) is reassigned". That goes by commas and a few words, so such a docket can still be named.

**Where two judges each follow a "to"** after the verb, the first is the new judge, as in "reassigned to
Judge Lee and referred to Magistrate Judge Kim". Between the verb and that name there may be only
[what may stand before a new lead](#whats-left-to-the-clerk). Otherwise the sentence is left to the
clerk, even if those words are "from Judge Roe".

**The limit of that rule** is that a judge is known by "Judge", "Hon.", "Honorable" or "Justice" among
the capitalised words after "to". If only one is found, that one is shown whatever stands before it. But
it's left to the clerk after "due to" or "owing to", or after a "referred to" that follows another "to".

**The lead** is the docket after "into", or the one that the order names, by its number or as "this
case":

- Lead case L. L is (or shall be, or will be) the lead case. The lead case is (or will be) L.
- L is (or will be) designated as the lead case. L is deemed the lead case.
- L shall (or will) serve as the lead case.

**If no lead is named** in those words, "A is consolidated with B" makes B the lead. The earliest case
usually leads, so if B is later than a docket that the sentence puts under it, every copy of the filing
is marked:

    CHECK: only the order of the words makes 1:24-cv-00102 the lead

Later means a later year, or the same year and a higher serial number. "Into B" and "with lead case B"
name the lead, so they get no mark. The mark doesn't change the exit code.

**The limit of that mark** is that it goes by the numbers, and only federal ones. If B is the earliest
case, or a number isn't federal, B leads with no mark, even where the order chose A in words that
aren't understood, such as "All future filings shall be made in A".

## What's left to the clerk

A sentence that's left to the clerk does nothing, and its notice is marked `CHECK`.

**A full stop ends no sentence** inside a pair of round brackets, before a comma, a semicolon, "and", "&"
or "v.", or after one of these abbreviations, in any capitals. The sentence is read as if the word were
written in full.

- Jan., Feb., Mar., Apr., Jun., Jul., Aug., Sep., Sept., Oct., Nov. and Dec.
- Mr., Mrs., Ms., Dr., Hon., Jr., Sr. and St.
- Al., Assn., Bros., Co., Corp., Dept., Inc., Ins., Litig., Ltd., Mfg., Nat., Pharm., Sec., Univ. and vs.
- Civ., Cr., Crim., Cv., Dkt., Doc., Fed., No. and Nos.
- A single letter, and a word with full stops inside it and no digit, such as S.D.N.Y.

**The limit of that rule** is that it goes by the list. Outside brackets, another abbreviation, such as
"Indus.", ends the sentence, and can hide a condition or the rest of a list. And a sentence that really
does end in a listed one, or inside brackets, is read as one with the next. That usually leaves both to
the clerk.

**A sentence changes who is joined only if all that stands before its verb is on this list:**

- The entry's heading, such as `ORDER`, `AMENDED SCHEDULING ORDER NO. 3`, `MEMORANDUM OPINION AND
  ORDER`, `NOTICE OF CONSOLIDATION` or `Minute Entry for proceedings held before Judge Lee:`.
- Dockets, and case names such as `Birch v. Acme, Inc.` or `In re Acme Litigation`.
- Linking words, such as "and", "as well as", "the", "these", "Case No.", "lead", "hereby", "is" and
  "shall be". An earlier verb may stand there too, with "for all purposes" or "for trial".
- These openings:
  - "IT IS ORDERED that", "ORDERED that", "The Court" and "The Court orders"
  - "Accordingly" and "Therefore"
  - "For the reasons stated" (above, below, herein or on the record) and "For the foregoing reasons"
  - "Pursuant to Rule 42(a)", or another rule, also as "Fed. R. Civ. P." or written out
  - "Granting the motion to", "The motion to … is granted" and "The motion is granted"
  - "Granting motion to stay, and", with any one word in place of "stay"

Any other such sentence is left to the clerk. So is one that has a word of condition, before or after
its verb, even in a sound order such as one that's "subject to further order". Those words are "until",
"once", "in the event", "if", "unless", "when", "upon", "provided", "subject to", "contingent", "on
condition" and "as soon (or long) as". They count only as words of their own, and not in "as provided"
or "upon consent". After a semicolon, an order counts if it follows another order, or is a statement of
its own, as in "Discovery is stayed; A is severed".

Some words leave an order to the clerk only if they come straight after its verb or a docket:
"after", "pending", "absent", "assuming", "barring", "whenever", "depending on", "as to", "with
respect to", "insofar as", "to the extent", "count", "claims", and an "entered in error" that
punctuation keeps from being a stamp.

**The limit of that rule** is that it reads one sentence, and what follows the verb only for listed
words. "A is consolidated into L the day the fee is paid" joins A, and so does an order that the next
sentence takes back without a stamp. Capitalised words beside a "v." can also pass for part of a case
name. And "the motion to sever A" can be taken as granted when a later motion in its sentence is.

**A first sentence that isn't understood is marked too,** though the later ones still count. It's passed
over only if it names no case, and later sentences carry out each kind of action in it, as in "ORDER
granting motion to sever. A is severed". The kinds are consolidating, reassigning, and severing or
deconsolidating. A case is named by its number in any form, as "this case", by a name such as `Birch v.
Acme`, or as "the Birch action". A semicolon may stand in place of the full stop.

**The limit of that rule** is that it compares only the kinds. "ORDER severing the remaining cases. A is
severed" severs just A, with no mark. And a number of three digits or more is taken for a case's if it
stands where one would, as in "motion to sever [112]".

**Only the verbs above are looked for.** An order in others, such as "A is joined with L", does nothing
and isn't marked. The same goes for a verb that's taken for an adjective, as in "A severed effective
today".

**A docket that other words cut off from the verb** leaves the sentence to the clerk, as in "severing A
and staying B" or "A is consolidated with L, and the Clerk shall send a copy to B". Words may still
describe a docket, as in "A (the Birch action) and B" or "into the earliest case, L". The rest of the
sentence may name the lead, or a docket that it has already named.

**The limit of that rule** is that it looks at the words before a docket, and can take them for a
description. So a docket that doesn't belong to the verb [can still move](#known-wrong-answers), as A
does in "severing all cases other than A".

**A reassignment gives a new lead only if all that stands between its verb and that lead is on this
list:**

- Dockets, with any judge's initials, and case names.
- Commas, colons, brackets, "and" and "as well as", and a semicolon within a list.
- "From", "to", "into" and "under".
- "The", "this", "these", "both", "it", "them", "new", "current", "former", "lead", "member" and "civil".
- "Case", "action", "docket", "matter", "No." and "number", their plurals, "Civ." and "Dkt."
- "Hereby", "now", "further" and "also", which are passed over anywhere.

Any other reassignment to a docket is left to the clerk, such as "A is reassigned as related to L" or
"to the judge handling L". So is "to the L judge". **The limit of that rule** is that other words after
the lead don't count, so "A is reassigned to L as a related case" moves A.

**A request, a refusal or a condition that's recognised names no lead.** A sentence that only names the
lead is held to the list of what may stand before a verb, up to the word "lead". After a verb, or before
"in lead case L", a request or a refusal is known only by words such as "asks that", "contends that",
"seeks", "declines to", or a "motion to designate" that isn't granted. If a lead is named after those,
their clause is left to the clerk.

**A list that's recognised moves whole or not at all.** Commas or semicolons may separate its dockets. A
sentence with a range (`1:24-cv-102 through 1:24-cv-104`) or a short form (`-103`, `24cv103`, `24 Civ.
104`) is left to the clerk. So is one that goes on with a case that has no number, such as "and the Birch
action" or "and all related cases". Other descriptions, such as "and MDL 2543", can pass unnoticed.

**"This case"** is the docket that a copy was mailed under, and the copies are weighed together:

- "This case is consolidated into L" joins each docket that it was mailed under.
- If this case is severed, or reassigned to another lead, and two or more members have a copy, the
  sentence is left to the clerk on every copy. If one member has a copy of a severance, it leaves.
- "This case is reassigned to lead case M" is left to the clerk on every copy if it would move both a
  member and its lead, each by its own copy. With "from L", just the member moves. Mailed under the
  lead alone, it moves the group.
- Where this case is the lead, as in "A is consolidated with this action", a copy doesn't count if
  the sentence names its docket, or if it's a member's and the lead has a copy too. If no copy
  counts, the sentence is left to the clerk on every copy.

## A filing that's entered in error

**A filing is withdrawn** if the docket text of any copy, even a replaced one, or its row in a docket
sheet that's read, has "entered in error" or "filed in error" anywhere, in any capitals. Those words are
called a stamp. The filing orders nothing, not even a new judge, whatever its other copies say, and is
placed as any filing with no order is. If a copy or a row has an order, or wording that would be left
to the clerk, every copy is marked:

    CHECK: it may have been entered in error, so its order isn't shown

That takes the place of the marks for an order that isn't shown and for a doubtful lead, and doesn't
change the exit code. Just before it, a stamped row that differs from its notice is quoted.

**The limit of that rule** is that it goes by those words, in that filing. Other words, struck-through
text and a later order that vacates it undo nothing. Nor does a row in a sheet that came with another
filing. An order that only says that something else was filed in error is withdrawn itself. The clerk
can undo an order with `nothing`, or keep a filing from being withdrawn with `stands`.

## A notice that's mailed again

When a court mends an entry, it mails the notice again with the same numbers. **A notice is replaced**
if another copy of its filing was mailed under the same docket, on a later day, with a docket text
that's different and isn't empty. Days, dockets and texts are compared as the report shows them, so the
hour doesn't matter. A notice with no readable date replaces none, and isn't replaced.

The filing is read, placed and marked as if the replaced notice, with its docket sheet, had never been
mailed. So the other rules here, for what copies order and how they're marked, leave it out. If the new
wording is impossible, or orders nothing, the old doesn't come back. Corrections outweigh both. The
replaced notice never stands for the filing. It's still listed and counted, among the duplicates or the
contradictions, with this one mark in place of any others:

    duplicate of notice 3: notice 2, mailed under 1:24-cv-00101 on 2024-03-04
      CHECK: a later notice replaces it
      | ORDER: 1:24-cv-102 is severed.

The mark doesn't change the exit code, and it stays if the filing is corrected.

**A stamp isn't replaced.** If the replaced notice or its sheet's row says "entered in error" or "filed
in error", the filing is still withdrawn, until the clerk says that it `stands`. That row isn't quoted,
so the stamp may be found only in the mail itself.

**The limits of the rule** are that it goes by the day, the docket and the text alone:

- If an entry is mended on the day that it was first mailed, both wordings count, with no mark. So do
  both rows, if only the docket sheet changes under a notice that has its own text.
- A copy under one docket never replaces one under another. If the mended notice came only under the
  lead, a member's old copy still orders what it says, with no mark.
- Any change of text replaces the whole notice, even if the later one only adds a remark, or leaves out
  the docket sheet that had the order.
- The day is the one in the `Date` header, which isn't checked. A notice that's misdated, or old
  wording that's sent on again later, can replace the right one.

The clerk can [correct](#correcting-what-a-filing-orders) each of those.

## Correcting what a filing orders

The file of corrections is named by `--corrections FILE`.

**Each line** is `COURT | SEQUENCE | DOCUMENT | ACTION | NOTE`. The first three name a filing as a
notice would, with `none` for no document. The note is optional, and `#` begins a comment line. The
action may be in any capitals. A and L are single docket numbers, in any form that a notice may use.

| Action | Means |
|-|-|
| `join A to L` | A is consolidated into L. |
| `sever A` | A is severed. |
| `move A to L` | A is reassigned to lead case L. |
| `assign A to NAME` | A has a new judge, with NAME as written. |
| `nothing` | The filing orders nothing, as when it's vacated or forged. |
| `stands` | Its "entered in error" or "filed in error" is about something else. |

**A filing's actions**, apart from `stands`, together replace all that its copies and rows order, even
a new judge. Later filings are judged by the corrected history. If any of it is impossible, none takes
effect, the wording doesn't come back, and the filing is a contradiction. Either way, its copies lose
the marks for an order that isn't shown and for a doubtful lead. Other marks stay where they apply.

**A withdrawn filing stays withdrawn**, since the stamp may have come after the correction. If its
corrections order something, they take no effect, and every copy gets the "entered in error" mark.
`nothing` clears that mark. With `stands`, the filing isn't withdrawn, so its other actions count. If
it has none, its wording counts, and is marked as if it had no stamp. `stands` covers every stamp on
the filing, even one that comes later.

**Each correction is shown once**, just before its filing's first notice. One that matches no filing
does nothing, and is listed under "Corrections that match no filing", before the counts.

**The file is refused**, with its first bad line, if a line has a missing or malformed field or an
unknown action, names a docket that isn't listed for that court, joins or moves a docket to itself, or
gives a filing both `nothing` and an action that orders something.

## Where the code is

src/main.stet reads the files and prints the report. It's the only code that does either.

| Folder | What it does | Where to begin |
|-|-|-|
| src/mail | Reads the mailbox and the corrections. | messages.stet reads one notice. |
| src/mail/wording | Recognises orders in a docket text. | src/mail/wording.stet gives the order of its steps, and doubts.stet lists why a sentence is left to the clerk. |
| src/history | Gathers notices into filings, and replays them. | lineage.stet places each filing, and stamps.stet decides which are withdrawn. |
| src/report | Writes the report. | marks.stet has each `CHECK`. |
| src/text | Has the helpers for text that the others share. | display.stet decides how mail is shown. |
| src/scenes | Tests the whole command, with a file for each kind of rule. | running.tests has the helpers that run it. |

A module's own tests are beside it, in a .tests file. A change has to pass `stet prove --thorough`, and
then `stet test --thorough --scripts`. NOTES.md has the rules that must always hold, and the smaller
ones that aren't given here.
