import history/dockets { DocketList }
import ../wording { read_events }
import ./docket_numbers { Context }

fn doubts_in(text: Str) -> List<Doubt> {
  dockets = DocketList.parse("c|X1\nc|Y2\nc|Z3")
  read_events(text, Context { dockets, court: "c", mailed_under: "x1" }).doubts
}

test doubts_in {
  "ORDER: X1 is severed."                                       => []
  "ORDER OF SEVERANCE. X1 is severed."                          => []
  "ORDER: X1 is severed; this takes effect once the fee is paid." => [:hedged(:condition)]
  "ORDER: Acme seeks the following; X1 is severed."             => [:hedged(:reported)]
  "ORDER: Acme moved to have discovery stayed; and X1 severed." => [:hedged(:run_on)]
  "ORDER: X1 is severed as to Count III."                       => [:hedged(:caveat)]
  "ORDER: Acme contends X1 is severed."                         => [:hedged(:unknown_lead_in)]
  "X1 is consolidated into Y2, and Acme asks that Y2 be the lead." => [:hedged(:requested_lead)]
  "X1 is reassigned to the judge handling Y2."                  => [:hedged(:indirect_lead)]
  "Draft Order. X1 is severed."                                 => [:unknown_author]
  "LETTER asking to sever X1. So ordered."                      => [:granted_paper]
  "X1 is consolidated with Y2. X1 is the lead if Acme consents." => [:other_lead]
  "ORDER OF SEVERANCE."                                         => [:only_mentioned]
  "ORDER: The Court declines to order X1 severed."              => [:requested]
  "X1 is reassigned due to Judge Kim's recusal."                => [:doubtful_judge]
  "ORDER severing X1 through Y2."                               => [:unread_item]
  "ORDER severing X1 and staying Y2."                           => [:stray_docket]
  "ORDER reassigning 103 to Judge Lee."                         => [:unread_number]
  "X1 having settled, the rest are reassigned to Judge Lee."    => [:unclear_subjects]
  "ORDER vacating the order, and severing X1."                  => [:negated]
  "ORDER: The claims in X1 are severed."                        => [:loose_docket]
  "ORDER severing X1, Y2 is reassigned to Z3."                  => [:run_together]
  "ORDER: The remaining cases are severed."                     => [:no_docket]
  "X1 and Y2 are consolidated."                                 => [:no_lead]
  "X1 is consolidated with Y2 and Z3."                          => [:two_leads]
  "X1 is severed into Y2."                                      => [:wrong_preposition]
}

test "an order goes on after one whose lead is indirect, but not after one that's hedged otherwise" {
  expect doubts_in("X1 is reassigned as related to Z3; and Y2 is severed.")
    == [:hedged(:indirect_lead)]
  expect doubts_in("X1 is severed as to Count III; and Y2 is severed.")
    == [:hedged(:caveat), :hedged(:reported)]
}
