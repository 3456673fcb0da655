// Every reason why wording is left to the clerk. The report has one mark for them all.

// Why a clause isn't plain, which hedges.stet decides. Such a clause moves no docket and names no
// lead, but it may still name a new judge.
pub type Hedge =
  | condition        // "X is severed; this takes effect once the fee is paid"
  | reported         // "Acme seeks the following; X is severed"
  | run_on           // "Acme moved to have discovery stayed; and X severed"
  | caveat           // "X is severed as to Count III"
  | unknown_lead_in  // "Acme contends X is severed"
  | requested_lead   // "X is consolidated into Y, and Acme asks that Y be the lead"
  | indirect_lead    // "X is reassigned to the judge handling Y"

pub type Doubt =
  // wording.stet finds these in the entry as a whole.
  | unknown_author  // "Draft Order. X is severed"
  | granted_paper   // "LETTER asking to sever X. So ordered"
  | other_lead      // "X is consolidated with Y. X is the lead if Acme consents"
  // It finds these in one clause.
  | only_mentioned  // "ORDER OF SEVERANCE"
  | requested       // "The Court declines to order X severed"
  | doubtful_judge  // "X is reassigned due to Judge Kim's recusal"
  | hedged(Hedge)
  | unread_item        // "ORDER severing X through Y"
  | stray_docket       // "ORDER severing X and staying Y"
  | unread_number      // "ORDER reassigning 103 to Judge Lee"
  | unclear_subjects   // "X having settled, the rest are reassigned to Judge Lee"
  // statements.stet finds these, where a clause's tokens make no order.
  | negated            // "ORDER vacating the order, and severing X"
  | loose_docket       // "The claims in X are severed"
  | run_together       // "ORDER severing X, Y is reassigned to Z"
  | no_docket          // "The remaining cases are severed"
  | no_lead            // "X and Y are consolidated"
  | two_leads          // "X is consolidated with Y and Z"
  | wrong_preposition  // "X is severed into Y"
