# Notes

## Open questions
1. **What do the court's notices look like?** SPEC.md gives no sample. They're taken to be like the
   US federal courts' Notices of Electronic Filing, with a filing sequence number added. Try a real
   mailbox before relying on the result.
2. **Is a copy that was mailed outside its filing's group a contradiction?** For example, a severed
   member still gets the lead's notice. SPEC.md says that notices are one filing "whichever docket
   they were mailed under", so it stays a duplicate, with a remark for the clerk.
3. **Which of two filings keeps a sequence number that both have in one group?** The one with the
   lower document number does, so that the order of the mail doesn't decide. The other is a
   contradiction.
4. **Does "reassignment" mean a new judge or a new lead docket?** Both are recognised. Only a new
   lead changes who is joined.
5. **Should an order count if it names a docket that isn't on the clerk's list?** It may be a typing
   mistake, so the whole order is a contradiction until the docket is added to the list.
6. **Does "This case is reassigned to lead case M" move the whole group, if the lead and just one
   member have a copy?** It does, since the lead's copy counts and a lead takes its members with it.
   Only for a severance is the one member known to be meant. With "from L", just the member moves.
7. **Should more words after the verb count as a condition?** The owner named "until", "once" and "in
   the event". README.md adds others, such as "provided" and "subject to", to keep rule 5. They also
   send some sound orders to the clerk, such as one that's "subject to further order".

## Rules that must always hold
1. Two notices are one filing exactly when their court, filing sequence number and document number
   agree, whichever docket they were mailed under.
2. Within a group's history, sequence numbers strictly increase.
3. A member docket is never shown as joined to two lead dockets over overlapping sequence ranges.
4. Every notice ends up in exactly one place: as a filing, as a duplicate of a named filing, or in
   the contradictions list.
5. A request, a refusal or a condition never changes who is joined. README.md gives the limit of
   what's recognised as one.
6. The order of the mail never changes who was joined when, or which filings a history has.
7. The dockets that one sentence lists all move, or none does and the clerk is told.

## Other rules
- A member is joined from the order that joins it up to, but not including, the one that ends that.
- What's filed in a docket while it isn't a member goes in its own history, and contradicts nothing.
- A filing is printed once. Another group that it concerns has an entry that points to it, which uses
  up that sequence number there too.
- A filing that's mailed to several groups belongs to one that has members, or else once had, and
  then to the lowest docket number.
- The lead's copy stands for a filing, or else the first in the mailbox from a docket it concerns.
- A filing orders all that its copies say, where they count. If any of that is impossible, none of
  it takes effect, and all its notices are contradictions.
- In a docket sheet, "this case" means the sheet's docket, which then counts as having a copy.
- In "this case, A, and B", A is this case's number. In "this case, A and B", it's another docket.
- This case is the lead in "A is severed from this case" too, so the same copies count for it.
- If one member has a copy of "This case is severed", no other copy counts for any of that sentence.
  If no member has, it's a contradiction, except that the lead's own "severed from L" does nothing.
- "A is consolidated with B" makes B the lead, unless the order names another. Wording that would be
  left to the clerk names no lead, and is marked CHECK if it speaks of another than the one chosen.
- A docket in the heading, as in "ORDER (A): B is severed", doesn't move with the one that's named.
- "Consolidating A to B" is taken for a range if B is the higher number. That's left to the clerk, as
  is a list in which a case has a name but no number.
- A new judge is recognised whatever stands before the verb, since it doesn't change who is joined.
- A lead that joins another group takes its members with it.
- A consolidation can't take a member from another lead, or make a member a lead. A reassignment can.
- Repeating a consolidation changes nothing. Severing a docket that isn't a member is a contradiction.
- Only the court's entries have events. A motion, a proposed order or a denial has none.
- A sentence that's negated, conditional, in the past tense or about only some claims does nothing,
  and is marked CHECK. Such marks don't change the exit code.
- A message is a contradiction if it's damaged, lacks a field, gives two values for one, or was mailed
  under no listed docket and isn't a copy of one that was. So is mail that isn't a notice, and a
  notice that's forwarded as an attachment.
- A docket sheet's rows for other filings aren't used, so the history has only what was mailed.
- Federal docket numbers are compared without judges' initials, leading zeros or the century. One with
  no office, such as 24-cv-101, means the one listed docket that it fits. Case never matters.
- "No document attached" is a document number like any other, and comes before the rest.
