// A stamp is the words with which a court withdraws an entry. This decides what is one, and when
// the clerk's `stands` lifts it.
//
// That matters twice. A filing that stands is read as if its stamps were any other words, so the
// mail's reader is given `filings_that_stand`. Later, `is_withdrawn` decides whether it orders
// anything. The claim below keeps the two in step.
pub module

import ./corrections { Correction }
import ./notices { Filing, FilingKey, Notice }

pub const stamp_wordings: List<Text> = ["entered in error", "filed in error"]

pub fn has_stamp(text: Str) -> Bool {
  lower = text.lower_ascii()
  stamp_wordings.any(wording => lower.contains(wording))
}

pub fn is_stamped(notice: Notice) -> Bool {
  has_stamp(notice.text) or not notice.stamped_rows.is_empty()
}

// Whether one filing's corrections say that its stamps are about something else.
fn stands(corrections: [Correction]) -> Bool { corrections.any(it => it.action == :stands) }

pub fn filings_that_stand(corrections: [Correction]) -> Set<FilingKey> {
  claim every key: FilingKey {
    result.has(key) == stands(corrections.filter(it => it.key == key))
  }

  Set.of(corrections.filter(it => it.action == :stands).map(it => it.key))
}

// A later notice replaces an earlier one's wording, but doesn't lift its stamp.
pub fn is_withdrawn(filing: Filing) -> Bool {
  (filing.copies.any(it => is_stamped(it)) or filing.replaced.any(it => is_stamped(it)))
    and not stands(filing.corrections)
}
