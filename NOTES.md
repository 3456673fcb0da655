# Notes

"Known exceptions" means that the program breaks the rule in some of the ways that README.md lists
under [Known wrong answers](README.md#known-wrong-answers). The rule still says what's right.

## Rules that must always hold
1. Two notices are one filing exactly when their court, filing sequence number and document number
   agree, whichever docket they were mailed under.
2. Within a group's history, sequence numbers strictly increase.
3. A member docket is never shown as joined to two lead dockets over overlapping sequence ranges.
4. Every notice ends up in exactly one place: as a filing, as a duplicate of a named filing, or in
   the contradictions list. README.md has known exceptions, for a notice inside another.
5. A request, a refusal or a condition never changes who is joined, and never chooses the lead. A
   condition counts on any line of its row, and no abbreviation that README.md lists hides it.
   README.md gives the limit of what's recognised as one, and known exceptions.
6. The order of the mail never changes who was joined when, which filings a history has, or which
   notices are replaced. The order of the corrections never changes who was joined when.
7. The dockets that one sentence lists all move, or none does and the clerk is told. No abbreviation
   that README.md lists hides part of a list. README.md has known exceptions.
8. Where only the order of the words puts an earlier case under a later one, the clerk is told.
   README.md has known exceptions.
9. A withdrawn filing never changes who is joined, whatever its corrections order. A stamp counts on
   any copy, even a replaced one, and on any line of the filing's row. Only `stands` keeps a stamped
   filing from being withdrawn. README.md has known exceptions, where a stamp isn't found.
10. What only a replaced notice orders never takes effect. README.md has a known exception, where the
    later mail quotes it.
11. A change of judge never changes who is joined, and a new judge for a numbered docket is never
    shown without that docket.
12. Every correction is shown exactly once: with its filing, or as matching none.
13. A correction never changes who was joined before its filing's sequence number, or anything in
    another court.

## Other rules
These are the ones that neither SPEC.md nor README.md gives.

### Messages and numbers
- A message is a contradiction if it's damaged, lacks a field, gives two values for one, or holds two
  different notices. So is mail that isn't a notice, and a notice that's forwarded as an attachment.
  README.md has known exceptions.
- A mail server's own "FOLDER INTERNAL DATA" message isn't mail, and is the only one that's skipped.
- In flowed mail, the "-- " before a signature doesn't run on, and a space that begins a line is kept.
- Inside a docket text, a line such as "Court: A is severed" or "case: L" is more of the text.
  README.md has known exceptions.
- Federal docket numbers are compared without judges' initials, leading zeros or the century. One with
  no office, such as 24-cv-101, means the one listed docket that it fits. Capitals never matter.
- "No document attached" is a document number like any other, and comes before the rest.

### Docket sheets
- Only the filing's own row is used, so the history has only what was mailed. If two rows could be the
  filing's, neither is used, even if it's stamped.
- A line with too many cells has the separator in its text.
- A notice with no docket text of its own is shown with its row, so that's the text by which it
  replaces another, or is replaced.
- A stamp in another cell is quoted after the row's text. A stamped row is quoted only with the
  "entered in error" mark, so `nothing` clears both, but a corrected filing keeps the mark that quotes
  any other row. With `stands`, the row is read and marked by its text alone.

### Wording
- Only the court's entries have events, so a motion, a proposed order or a denial has none. An entry
  that may or may not be the court's, such as a "LETTER ORDER" or a "Draft Order", is left to the clerk.
  README.md has known exceptions to both.
- A sentence that's negated, in the past tense or about only some claims is left to the clerk.
  README.md has known exceptions.
- A listed abbreviation counts after a quotation mark, a dash or a slash too, as in "mid-Mar.", but not
  as the initials that end a docket's number.
- A docket in the heading, as in "ORDER (A): B is severed", doesn't move with the one that's named.
- "Consolidating A to B" is taken for a range if B is the higher number. That's left to the clerk, as
  is a list in which a case has a name but no number.
- A reassignment with no "is", and other words before its "to", is left to the clerk, as in "Case
  reassigned at random to Judge Lee".
- If one copy or row makes an order conditional, and another gives it plainly, the plain one counts,
  and the notice with the condition is marked.
- With `stands`, the stamp's words hold no order back, even straight after it.

### "This case"
- In a docket sheet, it means the sheet's docket, which then counts as having a copy. README.md has
  known exceptions.
- In "this case, A, and B", A is this case's number. In "this case, A and B", it's another docket.
- This case is the lead in "A is severed from this case" too, so the same copies count for it.
- If one member has a copy of "This case is severed", no other copy counts for any of that sentence.
  If no member has, it's a contradiction, except that the lead's own "severed from L" does nothing.
- A member and its lead both move if their copies reassign "this case" to different leads.

### The lead
- Wording that would be left to the clerk names no lead, and is marked if it speaks of another than
  the one chosen.
- "Into B" in one sentence names the lead for "A is consolidated with B" in another only if it's about
  A too.
- The mark for a doubtful lead compares only the dockets that the sentence itself joins, and not the
  members that a lead takes with it. The office and the kind of case don't make one docket later than
  another, and the years 69 to 99 are taken for the 1900s.
- That mark comes once on each copy, after the one for a sentence that's left to the clerk. It's given
  in a contradiction too, and where the order only repeats a consolidation.

### A new judge
- A new judge is recognised whatever stands before the verb, except a request or a refusal, such as
  "moved to have" or "declines to", which leaves it to the clerk.
- A list that has a numbered docket and a case with no number is left to the clerk. "This case and all
  related cases" gets the line with no docket. "This case and A", or "ORDER (A): This case", gets both
  lines: A's, and the one with no docket.

### The history
- A member is joined from the order that joins it up to, but not including, the one that ends that.
  What's filed in a docket while it isn't a member goes in its own history, and contradicts nothing.
- A lead that joins another group takes its members with it. Repeating a consolidation changes nothing.
- An order is impossible if it moves a docket that isn't on the clerk's list, names one as a lead, or
  severs a docket that isn't a member. So is a consolidation that takes a member from another lead, or
  makes a member a lead, though a reassignment can do both. None of an impossible order takes effect,
  and all its notices are contradictions.
- If two filings have one sequence number in a group, the one with the lower document number keeps it.
  The other is a contradiction.
- A filing is printed once. Another group that it concerns has an entry that points to it, which uses
  up that sequence number there too.
- An order that moves dockets belongs to the group that it adds to, or else the one that it takes from.
  Any other filing belongs to a group that it was mailed to, and by preference one that has members, or
  else once had. A tie goes to the lowest docket number.
- The lead's copy stands for a filing, or else the first in the mailbox from a docket it concerns.
- A contradiction's first notice is quoted, even if it's replaced, and so is each that differs from it.
- The report shows a tab or another control character as U+FFFD.

### Mended notices
- A notice that's replaced still replaces earlier ones. If a wording is changed and then changed back,
  the first two notices are both replaced.
- Texts that differ only in their spacing, or in which control characters they have, look the same in
  the report, so neither replaces the other. A change of capitals is a change.

### Corrections
- A docket may end in punctuation, as in a notice's field, but no case name may follow it. A note may
  have bars in it, and a `#` after the start of a line begins no comment.
- A correction that's repeated is shown each time, and takes effect once.
- A message that isn't readable as a notice is no filing, so no correction matches it.
