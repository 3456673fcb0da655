# Notes

## Open questions
- Should a docket sheet's line with no sequence number continue the row above even if it has as many
  cells as the table has columns? In a CSV sheet with three columns, "if the fee is paid, the bond is
  posted, and nobody objects" is such a line. But so is a repeated heading, or an entry with no number.
  The ticket says "fewer cells", so it ends the row and isn't read, unless just one cell is filled.

## Rules that must always hold
1. Two notices are one filing exactly when their court, filing sequence number and document number
   agree, whichever docket they were mailed under.
2. Within a group's history, sequence numbers strictly increase.
3. A member docket is never shown as joined to two lead dockets over overlapping sequence ranges.
4. Every notice ends up in exactly one place: as a filing, as a duplicate of a named filing, or in
   the contradictions list.
5. A request, a refusal or a condition never changes who is joined, and never chooses the lead.
   README.md gives the limit of what's recognised as one.
6. The order of the mail never changes who was joined when, or which filings a history has.
7. The dockets that one sentence lists all move, or none does and the clerk is told.
8. Where only the order of the words puts an earlier case under a later one, the clerk is told.
9. A withdrawn filing never changes who is joined, whichever copy has the stamp, and whatever its
   corrections order. Only `stands` keeps a stamped filing from being withdrawn. A later notice
   doesn't lift the stamp of one that it replaces.
10. A new judge for a numbered docket is never shown without that docket.
11. Every correction is shown exactly once: with its filing, or as matching none.
12. A correction never changes who was joined before its filing's sequence number, or anything in
    another court.
13. The order of the corrections never changes who was joined when.
14. What only a replaced notice orders never takes effect.
15. The order of the mail never decides which notices are replaced.
16. A change of judge never changes who is joined.
17. An abbreviation that README.md lists never hides a condition, or part of a list.
18. A stamp or a condition counts on any line of its row. README.md says which lines those are.

## Other rules
- Notices are like the US federal courts' Notices of Electronic Filing, with a filing sequence number
  added.
- A copy that was mailed outside its filing's group stays a duplicate, and is marked CHECK.
- If two filings have one sequence number in a group, the one with the lower document number keeps it.
  The other is a contradiction.
- A reassignment is to a new judge or to a new lead. Only a new lead changes who is joined.
- An order that moves a docket which isn't on the clerk's list, or names one as a lead, is a
  contradiction, all of it.
- Each word of condition that README.md lists counts after the verb too, even in a sound order, such
  as one that's "subject to further order".
- A listed abbreviation counts after a quotation mark, a dash or a slash too, as in "mid-Mar.", but not
  as the initials that end a docket's number.
- A member is joined from the order that joins it up to, but not including, the one that ends that.
- What's filed in a docket while it isn't a member goes in its own history, and contradicts nothing.
- A filing is printed once. Another group that it concerns has an entry that points to it, which uses
  up that sequence number there too.
- A filing that's mailed to several groups belongs to one that has members, or else once had, and
  then to the lowest docket number.
- An order that moves dockets belongs to the group that it adds to, or else the one that it takes
  from. If there are several, that's the one with the lowest docket number.
- The lead's copy stands for a filing, or else the first in the mailbox from a docket it concerns. A
  replaced notice never does.
- A filing that isn't withdrawn orders all that its copies say, where they count and aren't replaced,
  or else just what the clerk's corrections say. If any of that is impossible, none of it takes effect,
  and all its notices are contradictions.
- A notice with no docket text of its own is shown with its docket sheet's row, so that's the text by
  which it replaces another, or is replaced.
- A notice that's replaced still replaces earlier ones. If a wording is changed and then changed back,
  the first two notices are both replaced.
- Texts that differ only in their spacing, or in which control characters they have, look the same in
  the report, so neither replaces the other. A change of capitals is a change.
- A contradiction's first notice is quoted, and so is each that differs from it, even if the first is
  replaced.
- If one copy or row makes an order conditional, and another gives it plainly, the plain one counts,
  and the notice with the condition is marked. Only a stamp, a correction or a notice that replaces it
  outweighs a plain copy.
- A stamp counts in any cell of the filing's row, and is quoted after the row's text. A replaced notice
  has only its one mark, so its stamped row isn't quoted.
- A stamped row in a sheet that came with another filing doesn't count, and isn't marked. The clerk
  can use `nothing` there.
- If a sheet has two rows that could be the filing's, neither is used, even if it's stamped, and the
  notice is marked as having no one entry. The clerk can use `nothing` there too.
- A withdrawn filing is still a contradiction if its sequence number is taken, or it was mailed under
  no listed docket. It's marked there too.
- In a docket sheet, "this case" means the sheet's docket, which then counts as having a copy.
- In "this case, A, and B", A is this case's number. In "this case, A and B", it's another docket.
- This case is the lead in "A is severed from this case" too, so the same copies count for it.
- If one member has a copy of "This case is severed", no other copy counts for any of that sentence.
  If no member has, it's a contradiction, except that the lead's own "severed from L" does nothing.
- Wording that would be left to the clerk names no lead, and is marked CHECK if it speaks of another
  than the one chosen.
- A doubtful lead is marked once on each copy, after the mark for a sentence that's left to the clerk.
  It's marked in a contradiction too, and where the order only repeats a consolidation.
- The office and the kind of case don't make one docket later than another. The years 69 to 99 are
  taken for the 1900s.
- The mark for a doubtful lead compares only the dockets that the sentence itself joins, by number or
  as "this case", and not the members that a lead takes with it.
- "Into B" in one sentence names the lead for "A is consolidated with B" in another only if it's about
  A too.
- A member and its lead both move if their copies reassign "this case" to different leads.
- A docket in the heading, as in "ORDER (A): B is severed", doesn't move with the one that's named.
- "Consolidating A to B" is taken for a range if B is the higher number. That's left to the clerk, as
  is a list in which a case has a name but no number.
- A new judge is recognised whatever stands before the verb, since it doesn't change who is joined.
  But after a request or a refusal, such as "moved to have" or "declines to", it's left to the clerk.
- A reassignment with no "is", and other words before its "to", is left to the clerk, as in "Case
  reassigned at random to Judge Lee".
- A new judge is left to the clerk if a case has only a short form, even with no list, or if a list
  with a numbered docket has a case with no number. "This case and all related cases" gets the line
  with no docket.
- "This case and A", or "ORDER (A): This case", gives a new judge both lines: A's, and the one with no
  docket.
- A lead that joins another group takes its members with it.
- A consolidation can't take a member from another lead, or make a member a lead. A reassignment can.
- Repeating a consolidation changes nothing. Severing a docket that isn't a member is a contradiction.
- Only the court's entries have events. A motion, a proposed order or a denial has none.
- An entry that may or may not be the court's, such as a "LETTER ORDER" or a "Draft Order", is left to
  the clerk.
- A sentence that's negated, conditional, in the past tense or about only some claims does nothing,
  and is marked CHECK. Such marks don't change the exit code.
- A message is a contradiction if it's damaged, lacks a field, gives two values for one, or was mailed
  under no listed docket and isn't a copy of one that was. So is mail that isn't a notice, a
  notice that's forwarded as an attachment, and a message that holds two different notices.
- A mail server's own "FOLDER INTERNAL DATA" message isn't mail, and is the only one that's skipped.
- In flowed mail, the "-- " before a signature doesn't run on, and a space that begins a line is kept.
- Inside a docket text, a line such as "Court: A is severed" or "case: L" is more of the text.
- A docket sheet's line with too many cells has the separator in its text.
- A docket sheet's rows for other filings aren't used, so the history has only what was mailed.
- Federal docket numbers are compared without judges' initials, leading zeros or the century. One with
  no office, such as 24-cv-101, means the one listed docket that it fits. Case never matters.
- "No document attached" is a document number like any other, and comes before the rest.
- A correction's docket may end in punctuation, as in a notice's field, but no case name may follow it.
- A correction's note may have bars in it. A `#` after the start of a line begins no comment.
- A correction that's repeated is shown each time, and takes effect once.
- A message that isn't readable as a notice is no filing, so no correction matches it.
- A corrected filing keeps the mark that quotes a docket sheet's row. But a stamped row is quoted only
  with the "entered in error" mark, so `nothing` clears both.
- With `stands`, a stamped row is read and marked as any other row is, by its text alone. And the
  stamp's words hold no order back, even straight after it.
- A tab or another control character in a correction is shown as U+FFFD, as in the rest of the report.
