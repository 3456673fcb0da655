# Notes

## Open questions
1. **What do the court's notices look like?** SPEC.md gives no sample. They're taken to be like the
   US federal courts' Notices of Electronic Filing, with a filing sequence number added. Try a real
   mailbox before relying on the result.
2. **Is a copy that was mailed outside its filing's group a contradiction?** For example, a severed
   member still gets the lead's notice. SPEC.md says that notices are one filing "whichever docket
   they were mailed under", so it stays a duplicate, with a remark for the clerk.
3. **Which of two filings keeps a sequence number that both have in one group?** The one with the
   lower document number does, so that the order of the mail doesn't decide. The other is a
   contradiction.
4. **Does "reassignment" mean a new judge or a new lead docket?** Both are recognised. Only a new
   lead changes who is joined.
5. **Should an order count if it names a docket that isn't on the clerk's list?** It may be a typing
   mistake, so the whole order is a contradiction until the docket is added to the list.

## Rules that must always hold
1. Two notices are one filing exactly when their court, filing sequence number and document number
   agree, whichever docket they were mailed under.
2. Within a group's history, sequence numbers strictly increase.
3. A member docket is never shown as joined to two lead dockets over overlapping sequence ranges.
4. Every notice ends up in exactly one place: as a filing, as a duplicate of a named filing, or in
   the contradictions list.
5. Asking for a consolidation, or being refused one, never joins a docket.
6. The order of the mail never changes who was joined when, or which filings a history has.
