// Writes the histories and the contradictions as text for the clerk.
pub module

import history/copies { Ruling }
import history/corrections { Correction }
import history/dockets { DocketId, DocketList }
import history/lineage { Accepted, Lineage, Reason }
import history/notices { Filing, FilingKey, Notice }
import history/orders { Conflict }
import history/rosters { Move }
import history/timelines { Stay }
import mail/mailboxes { Mailbox, Unreadable }
import text/display { printable, quote_rows }
import ./marks { Mark, wording_marks }

type Report { dockets: read DocketList, lineage: read Lineage, text: Text = "", checks: Int = 0 }

pub fn render(dockets: DocketList, mailbox: Mailbox, lineage: Lineage) -> Text {
  var report = Report { dockets, lineage }
  report.add_histories()
  report.add_contradictions(mailbox.unreadable)
  report.add_unmatched()
  report.add_summary(mailbox)
  take report.text
}

// All output goes through here, so that mail can't forge a line or control the terminal.
fn Report.line(edit self, depth: Int, line: Str) {
  @text.add("  ".repeat(depth))
  @text.add(printable(line))
  @text.push('\n')
}

fn Report.check(edit self, mark: Mark) {
  @line(3, "CHECK: {mark.words()}")
  @checks += 1
}

fn Report.number(self, docket: DocketId) -> Text { @dockets.all[docket].number }

fn Report.caption(self, docket: DocketId) -> Text {
  title = @dockets.all[docket].title
  if title.is_empty() { @number(docket) } else { "{@number(docket)} ({title})" }
}

fn Report.add_histories(edit self) {
  var members = List.filled(@dockets.all.size, List<(DocketId, Stay)>())
  for member, memberships in @lineage.roster.memberships {
    for stay in memberships.stays { members[stay.lead].push((member, stay)) }
  }

  for lead in 0..members.size {
    if members[lead].is_empty() { continue }
    @line(0, "Group led by {@dockets.all[lead].court} {@caption(lead)}")
    for (member, stay) in members[lead].sorted_by(((_, stay)) => stay.joined) {
      @add_stay(member, stay)
    }

    @add_filings(lead)
  }

  for docket in 0..members.size {
    entries = @lineage.histories[docket].entries
    has_filings = entries.any(entry => @lineage.accepted[entry.filing].placement.home == docket)
    if members[docket].is_empty() and has_filings {
      @line(0, "On its own: {@dockets.all[docket].court} {@caption(docket)}")
      @add_filings(docket)
    }
  }
}

fn Report.add_stay(edit self, member: DocketId, stay: Stay) {
  end = if stay.left is some(left) { "left at {left}" } else { "still joined" }
  entries = @lineage.histories[stay.lead].during(stay)  // The first is the order that joined it.
  (first, last) = (entries[0].sequence, entries[entries.size - 1].sequence)
  range = if first == last { "{first}" } else { "{first} to {last}" }
  during = "{entries.size.with_noun("entry", "entries")} while joined, {range}"
  @line(1, "Member {@caption(member)}")
  @line(2, "joined at {stay.joined}, {end}: {during}")
}

fn Report.add_filings(edit self, group: DocketId) {
  for entry in @lineage.histories[group].entries {
    accepted = @lineage.accepted[entry.filing]
    home = accepted.placement.home
    is_home = home == group
    heading = "Sequence {entry.sequence}, {document(accepted.filing.key)}"
    @line(1, if is_home { heading } else { "{heading}: see the history of {@number(home)}" })
    for move in accepted.placement.moves {
      if is_home or move.from == group or move.to == group { @line(2, @describe_move(move)) }
    }

    if is_home { @add_filing(accepted) }
  }

  @line(0, "")
}

fn Report.describe_move(self, move: Move) -> Text {
  (docket, from, to) = (@number(move.docket), @number(move.from), @number(move.to))
  if move.from == move.docket {
    "consolidation: {docket} joins {to}"
  } else if move.to == move.docket {
    "severance: {docket} leaves {from}"
  } else {
    "reassignment: {docket} leaves {from} and joins {to}"
  }
}

fn Report.add_filing(edit self, accepted: Accepted) {
  (filing, placement) = (accepted.filing, accepted.placement)
  for event in accepted.ruling.events {
    :new_judge(docket, judge) = event else continue
    @line(2, "reassignment: {docket.map(number => "{number} ") else ""}to {judge}")
  }

  @add_corrections(2, filing.corrections)
  original = filing.copies[placement.original]
  @add_copy("filing", Listed { notice: original }, accepted.ruling, placement.strays)
  @quote(original.text)
  for listed in in_mailbox_order(filing) {
    if listed.notice.number == original.number { continue }
    @add_copy("duplicate of notice {original.number}", listed, accepted.ruling, placement.strays)
    if listed.notice.text != original.text { @quote(listed.notice.text) }
  }
}

data Listed { notice: read Notice, is_replaced: Bool = false }

fn in_mailbox_order(filing: Filing) -> List<Listed> {
  var all = List<Listed>()
  for notice in filing.copies { all.push(Listed { notice }) }
  for notice in filing.replaced { all.push(Listed { notice, is_replaced: true }) }
  all.sort_by(listed => listed.notice.number)
  all
}

fn Report.add_corrections(edit self, depth: Int, corrections: [Correction]) {
  for correction in corrections {
    @line(depth, "correction, line {correction.line_number}: {correction.text}")
  }
}

fn Report.add_copy(edit self, role: Str, listed: Listed, ruling: Ruling, strays: Set<Int>) {
  notice = listed.notice
  @line(2, "{role}: {describe_notice(notice)}")
  if listed.is_replaced { return @check(:replaced) }

  for mark in wording_marks(notice, ruling) { @check(mark) }
  if strays.has(notice.number) {
    is_listed = @dockets.id(notice.key.court, notice.docket) is not none
    @check(if is_listed { :outside_group(notice.docket) } else { :unlisted(notice.docket) })
  }
}

fn Report.quote(edit self, text: Str) {
  for row in quote_rows(text) { @line(3, "| {row}") }
}

fn document(key: FilingKey) -> Text {
  if key.document.is_empty() { return "no document" }
  "document {key.document.map(piece => "{piece}").join("-")}"
}

fn notice_name(number: Int, message_id: Text?) -> Text {
  if message_id is some(id) { "notice {number} <{id}>" } else { "notice {number}" }
}

fn describe_notice(notice: Notice) -> Text {
  date = if notice.mailed_on is some(day) { " on {day}" } else { "" }
  "{notice_name(notice.number, notice.message_id)}, mailed under {notice.docket}{date}"
}

fn Report.add_contradictions(edit self, unreadable: [Unreadable]) {
  if @lineage.rejected.is_empty() and unreadable.is_empty() { return }

  @line(0, "Contradictions")
  for rejected in @lineage.rejected {
    key = rejected.filing.key
    @line(1, "Sequence {key.sequence}, {document(key)}, in {key.court}")
    @line(2, "reason: {@explain(rejected.reason)}")
    @add_corrections(2, rejected.filing.corrections)
    all = in_mailbox_order(rejected.filing)
    for at, listed in all {
      @add_copy("contradiction", listed, rejected.ruling, Set())
      if at == 0 or listed.notice.text != all[0].notice.text { @quote(listed.notice.text) }
    }
  }

  for message in unreadable {
    @line(1, "Not readable as a notice")
    @line(2, "reason: {message.problem}")
    @line(2, "contradiction: {notice_name(message.number, message.message_id)}")
    @quote(message.subject)
  }

  @line(0, "")
}

fn Report.explain(self, reason: Reason) -> Text {
  match reason {
    :unlisted_docket => "it wasn't mailed under any docket on the docket list"
    :sequence_taken(group, key) =>
      "the history of {@number(group)} already has that sequence number, with {document(key)}"
    :impossible_order(conflict) => @explain_conflict(conflict)
  }
}

fn Report.explain_conflict(self, conflict: Conflict) -> Text {
  match conflict {
    :unlisted(number) => "it names {number}, which isn't on the docket list"
    :not_joined(member) => "{@number(member)} wasn't joined to a lead then"
    :other_lead(member, named, actual) =>
      "{@number(member)} was joined to {@number(actual)} then, not {@number(named)}"
    :already_joined(member, lead) => "{@number(member)} was already joined to {@number(lead)}"
    :two_leads(member) => "it gives {@number(member)} two leads"
    :lead_is_member(lead, of) => "{@number(lead)} can't lead while it's joined to {@number(of)}"
  }
}

fn Report.add_unmatched(edit self) {
  if @lineage.unmatched.is_empty() { return }

  @line(0, "Corrections that match no filing")
  @add_corrections(1, @lineage.unmatched)
  @line(0, "")
}

fn Report.add_summary(edit self, mailbox: Mailbox) {
  duplicates = @lineage.accepted.sum(accepted => accepted.filing.notice_count() - 1)
  rejected = @lineage.rejected.sum(rejection => rejection.filing.notice_count())
  counts = [
    @lineage.accepted.size.with_noun("filing", "filings"),
    duplicates.with_noun("duplicate", "duplicates"),
    (rejected + mailbox.unreadable.size).with_noun("contradiction", "contradictions"),
  ]
  @line(0, "{mailbox.count.with_noun("notice", "notices")}: {counts.join(", ")}.")
  if @checks > 0 {
    @line(0, "{@checks.with_noun("line is", "lines are")} marked CHECK.")
  }
}
