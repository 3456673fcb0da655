// What a notice says, and the rule for when two notices are one filing.
pub module

import time

// Document 12 is [12], its first attachment is [12, 1], and an entry with no document is [].
pub type DocumentNumber = List<Int>

// Keys sort in filing order within each court.
pub data FilingKey { court: Text, sequence: Int, document: DocumentNumber }

pub FilingKey is Ordered

// What an order does. The dockets are numbers in the notice's own court.
pub type Event =
  | severance(member: Text, from: Text?)
  | consolidation(member: Text, lead: Text)
  | new_lead(member: Text, from: Text?, lead: Text)
  | new_judge(Text)

pub data Notice {
  number: Int,  // its position in the mailbox, from 1
  key: FilingKey,
  docket: Text,  // the docket that it was mailed under
  text: Text = "",
  events: List<Event> = [],
  remarks: List<Text> = [],  // what the clerk should check by hand
  message_id: Text? = none,
  mailed_on: time.Date? = none,
}

// A filing and all of its notices, in mailbox order.
pub data Filing { key: FilingKey, copies: List<Notice> }

// Gathers the notices into filings, in filing order.
pub fn collate(notices: [Notice]) -> List<Filing> {
  // A filing has exactly the notices with its key, and each key has exactly one filing.
  claim every filing in result {
    filing.copies.size > 0 and filing.copies == notices.filter(notice => notice.key == filing.key)
  }

  claim every notice in notices { result.any(filing => filing.key == notice.key) }
  claim result.all_distinct(filing => filing.key)

  groups = notices.group_by(notice => notice.key)
  var filings = groups.map((key, copies) => Filing { key, copies })
  filings.sort_by(filing => filing.key)
  filings
}

// Returns all that the copies say, since each may speak only of the docket it was mailed under.
pub fn Filing.events(self) -> List<Event> {
  Set.of(@copies.flat_map(notice => notice.events)).keys()
}
