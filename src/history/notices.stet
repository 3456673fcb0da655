// What a notice says, and the rule for when two notices are one filing.
pub module

import time
import ./corrections { Correction }
import ./replacements { Version, find_replaced }

// Document 12 is [12], its first attachment is [12, 1], and an entry with no document is [].
pub type DocumentNumber = List<Int>

// Keys sort in filing order within each court.
pub data FilingKey { court: Text, sequence: Int, document: DocumentNumber }

pub FilingKey is Ordered

// Whether a filing may be placed before another. The courts have nothing to do with each other.
pub spec fn FilingKey.precedes(self, other: FilingKey) -> Bool {
  @court != other.court
    or @sequence < other.sequence
    or @sequence == other.sequence and @document < other.document
}

// What an order does. The dockets are numbers in the notice's own court.
pub type Event =
  | severance(member: Text, from: Text?)
  | consolidation(member: Text, lead: Text)
  | new_lead(member: Text, from: Text?, lead: Text)
  | new_judge(docket: Text?, judge: Text)  // There's no docket unless its number is given.

// Returns the docket that moves.
pub fn Event.member(self) -> Text? {
  match self {
    :severance(member, _) | :consolidation(member, _) | :new_lead(member, _, _) => member
    :new_judge(_, _) => none
  }
}

// Returns the lead that the docket leaves and the one that it joins, where they're given.
pub fn Event.leads(self) -> List<Text> {
  claim every docket: Text { result.has(docket) == @has_lead(docket) }

  match self {
    :severance(_, some(lead)) | :consolidation(_, lead) | :new_lead(_, none, lead) => [lead]
    :new_lead(_, some(from), lead) => [from, lead]
    :severance(_, none) | :new_judge(_, _) => []
  }
}

pub spec fn Event.has_member(self, docket: Str) -> Bool {
  self is :severance(member, _) | :consolidation(member, _) | :new_lead(member, _, _)
    and member == docket
}

pub spec fn Event.has_lead(self, docket: Str) -> Bool {
  match self {
    :severance(_, from) => from == docket
    :consolidation(_, lead) => lead == docket
    :new_lead(_, from, lead) => from == docket or lead == docket
    :new_judge(_, _) => false
  }
}

// Stands for a docket in a statement's events. It has no digit, so it's no docket's number.
pub const this_case = "this case"

// What one sentence orders, on the copy or the docket sheet of one docket.
pub data Statement {
  mailed_under: Text,
  events: List<Event>,
  // The dockets that lead a consolidation only because they stand after "with".
  assumed_leads: List<Text> = [],
}

// Returns the events if "this case" is the docket that it was mailed under. That may be the lead,
// and a docket is never joined to itself, or taken from itself.
pub fn Statement.resolved(self) -> List<Event> {
  claim every event: Event { result.has(event) == @means(event) }

  @events.filter_map(event => @resolve(event))
}

pub spec fn Statement.means(self, event: Event) -> Bool { @events.any(it => @resolve(it) == event) }

// Whether "with" is all that makes a docket the lead, by its number or as "this case".
pub fn Statement.assumes(self, lead: Str) -> Bool { @assumed_leads.any(it => @number(it) == lead) }

fn Statement.number(self, docket: Str) -> Text {
  if docket == this_case { @mailed_under } else { docket }
}

// Whether one is "this case", and the other is its number.
fn Statement.are_one(self, a: Str, b: Str) -> Bool { a != b and @number(a) == @number(b) }

fn Statement.resolve(self, event: Event) -> Event? {
  claim if not event.has_member(this_case) and not event.has_lead(this_case) { result == event }

  // "This case" becomes the docket that it was mailed under, and no other docket changes.
  claim if result is some(resolved) {
    every docket: Text {
      resolved.has_member(docket)
          == (docket != this_case and event.has_member(docket)
            or docket == @mailed_under and event.has_member(this_case))
        and resolved.has_lead(docket)
          == (docket != this_case and event.has_lead(docket)
            or docket == @mailed_under and event.has_lead(this_case))
    }
  }

  // It's the same kind of event, and the lead that's joined isn't swapped with the one that's left.
  claim match (event, result) {
    (_, none) | (:severance(_, _), some(:severance(_, _))) => true
    (:consolidation(_, lead), some(:consolidation(_, to)))
      | (:new_lead(_, _, lead), some(:new_lead(_, _, to))) => to
        == if lead == this_case { @mailed_under } else { lead }
    else => result == event and event is :new_judge(_, _)
  }

  // An event is dropped exactly if "this case" makes a docket its own lead.
  claim (result is none)
    == (@mailed_under != this_case
      and (event.has_member(this_case) and event.has_lead(@mailed_under)
        or event.has_member(@mailed_under) and event.has_lead(this_case)))

  match event {
    :severance(member, some(from)) | :new_lead(member, some(from), _) if @are_one(member, from) =>
      none
    :consolidation(member, lead) | :new_lead(member, _, lead) if @are_one(member, lead) => none
    :severance(member, from) => :severance(@number(member), from.map(it => @number(it)))
    :consolidation(member, lead) => :consolidation(@number(member), @number(lead))
    :new_lead(member, from, lead) =>
      :new_lead(@number(member), from.map(it => @number(it)), @number(lead))
    :new_judge(_, _) => event
  }
}

// What the clerk should check by hand, as far as one notice shows it.
pub type Remark =
  | unreadable_sheet
  | no_one_row         // Its docket sheet has no row for the filing, or has several.
  | row_differs(Text)  // This row says something that the notice's own text doesn't.
  | unclear_order      // A sentence is left to the clerk.

pub data Notice {
  number: Int,  // its position in the mailbox, from 1
  key: FilingKey,
  docket: Text,  // the docket that it was mailed under
  text: Text = "",
  // Its docket sheets' rows that have a stamp, and differ from `text`.
  stamped_rows: List<Text> = [],
  statements: List<Statement> = [],
  remarks: List<Remark> = [],
  message_id: Text? = none,
  mailed_on: time.Date? = none,
}

// Whether it has an order, or wording that's left to the clerk.
pub fn Notice.may_order(self) -> Bool { not @statements.is_empty() or @remarks.has(:unclear_order) }

fn Notice.version(self) -> Version { Version.of(@docket, @mailed_on, @text) }

pub spec fn Notice.is_replaced_in(self, notices: [Notice]) -> Bool {
  @mailed_on is some(day) and any other in notices {
    other.key == @key
      and other.mailed_on is some(later)
      and later > day
      and other.version().docket == @version().docket
      and other.version().text != @version().text
      and other.version().text != ""
  }
}

// The order of the mail, which also numbers the notices, never decides which are replaced.
pub proof fn order_of_mail_is_ignored(notice: Notice, a: [Notice], b: [Notice]) {
  require a.all(it => b.any(other => it.is_same_mail(other)))
  require b.all(it => a.any(other => it.is_same_mail(other)))
  claim every other in b {
    if notice.is_same_mail(other) { notice.is_replaced_in(a) == other.is_replaced_in(b) }
  }
}

spec fn Notice.is_same_mail(self, other: Notice) -> Bool {
  self == Notice { ..other, number: @number }
}

// A filing, with its notices in mailbox order, and its corrections in the file's order.
pub data Filing {
  key: FilingKey,
  copies: List<Notice>,         // the notices that it's read from and placed by
  replaced: List<Notice> = [],  // the rest, which count only for their stamps
  corrections: List<Correction> = [],
}

fn Filing.set_aside_replaced(edit self) {
  proved require @copies.size > 0 and @copies.all(it => it.key == @key) and @replaced.is_empty()
  claim @is_split_from(old @copies)

  // Nearly every filing is mailed on one day, and then there's nothing to compare.
  if @copies.all(it => it.mailed_on == @copies[0].mailed_on) { return }

  notices = replace(edit @copies, [])
  is_replaced = find_replaced(notices.map(notice => notice.version()))
  prove every at, it in notices { is_replaced[at] == it.is_replaced_in(notices) }
  for at, notice in notices {
    invariant @copies == notices[..at].filter(it => not it.is_replaced_in(notices))
    invariant @replaced == notices[..at].filter(it => it.is_replaced_in(notices))

    if is_replaced[at] { @replaced.push(notice) } else { @copies.push(notice) }
  }
}

// Whether it has just these notices, with the replaced ones set apart and at least one left.
pub spec fn Filing.is_split_from(self, notices: [Notice]) -> Bool {
  @copies.size > 0
    and @copies == notices.filter(it => not it.is_replaced_in(notices))
    and @replaced == notices.filter(it => it.is_replaced_in(notices))
}

pub fn Filing.notice_count(self) -> Int { @copies.size + @replaced.size }

// Gathers the notices into filings, in filing order.
pub fn collate(notices: [Notice], corrections: [Correction] = []) -> List<Filing> {
  // A filing has exactly the notices with its key, and each key has exactly one filing.
  claim every filing in result {
    filing.is_split_from(notices.filter(notice => notice.key == filing.key))
  }

  claim every notice in notices { result.any(filing => filing.key == notice.key) }
  claim result.all_distinct(filing => filing.key)

  // It has exactly the corrections with its key too.
  claim every filing in result {
    filing.corrections == corrections.filter(correction => correction.key == filing.key)
  }

  // A court's filings come by sequence number, and those that share one by document number.
  claim every j in 0..result.size {
    every i in 0..j { result[i].key.precedes(result[j].key) }
  }

  groups = notices.group_by(notice => notice.key)
  var filings = groups.map((key, copies) => Filing { key, copies })
  filings.sort_by(filing => filing.key)
  prove every j in 0..filings.size {
    every i in 0..j { not (filings[j].key < filings[i].key) }
  }

  corrected = corrections.group_by(correction => correction.key)
  spec sorted = filings
  for at, edit filing in filings {
    invariant every i, it in filings {
      it.key == sorted[i].key
        and if i < at {
          it.is_split_from(sorted[i].copies)
        } else {
          it.copies == sorted[i].copies and it.replaced.is_empty()
        }
    }

    invariant every done in filings[..at] {
      done.corrections == corrections.filter(correction => correction.key == done.key)
    }

    filing.set_aside_replaced()
    filing.corrections = corrected.get(filing.key) else []
  }

  filings
}
