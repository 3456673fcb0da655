// Reads the clerk's file of corrections. It names filings and dockets as a notice's fields do.
pub module

import unicode
import history/corrections { Action, Correction }
import history/dockets { BadLine, DocketList, normal_court }
import history/notices { FilingKey }
import ./fields { Field, Flaw, parse_docket, parse_document, parse_number }

// Reads lines of the form `court | sequence | document | action | note`.
pub fn parse_corrections(text: Str, dockets: DocketList) -> List<Correction> fails BadLine {
  var all = List<Correction>(), first_lines = Map<FilingKey, Correction>()
  for index, line in text.trim_prefix("\u{feff}").lines() {
    if line.is_blank() or line.trim().starts_with("#") { continue }
    line_number = index + 1
    correction = parse_line(line_number, line, dockets) catch Flaw { message } {
      fail BadLine { line_number, problem: message }
    }

    all.push(correction)
    if correction.action == :stands { continue }
    first = first_lines.get_or_insert(correction.key, correction)
    if (first.action == :nothing) != (correction.action == :nothing) {
      problem = "with line {first.line_number}, it gives a filing both \"nothing\" and an order"
      fail BadLine { line_number, problem }
    }
  }

  all
}

fn parse_line(line_number: Int, line: Str, dockets: DocketList) -> Correction fails Flaw {
  cells = line.split('|').map(cell => unicode.trim(cell))
  if cells.size < 4 or cells[..4].any(cell => cell.is_empty()) {
    fail Flaw { message: "expected COURT | SEQUENCE | DOCUMENT | ACTION | NOTE" }
  }

  key = FilingKey {
    court: normal_court(cells[0]),
    sequence: parse_number(cells[1]) else fail unreadable(:sequence, cells[1]),
    document: parse_document(cells[2]) else fail unreadable(:document, cells[2]),
  }

  action = parse_action(cells[3], key.court, dockets)
  Correction { line_number, text: unicode.trim(line), key, action }
}

fn parse_action(text: Str, court: Str, dockets: DocketList) -> Action fails Flaw {
  lower = text.lower_ascii()
  match lower.words().list() {
    ["nothing"] => :nothing
    ["stands"] => :stands
    ["sever", member] => :order(:severance(listed(member, court, dockets), none))
    [verb, first, "to", second] if verb == "join" or verb == "move" => {
      (member, lead) = (listed(first, court, dockets), listed(second, court, dockets))
      if member == lead { fail Flaw { message: "it {verb}s {member} to itself" } }
      :order(
        if verb == "join" { :consolidation(member, lead) } else { :new_lead(member, none, lead) }
      )
    }
    ["assign", docket, "to", _, ..] =>
      :order(:new_judge(listed(docket, court, dockets), after_words(text, 3)))
    else => fail Flaw { message: "expected {actions}" }
  }
}

const actions = "join A to L, sever A, move A to L, assign A to NAME, nothing or stands"

fn listed(word: Str, court: Str, dockets: DocketList) -> Text fails Flaw {
  number = dockets.complete(court, parse_docket(word) else fail unreadable(:docket, word))
  if dockets.id(court, number) is none {
    fail Flaw { message: "{number} isn't on the docket list for {court}" }
  }

  number
}

// Returns the rest of a text, as it's written.
fn after_words(text: Str, count: Size) -> Text {
  var rest = text
  for word in text.words().list()[..count] { rest = unicode.trim(rest.trim_prefix(word)) }
  rest
}

fn unreadable(field: Field, value: Str) -> Flaw {
  Flaw { message: "its {field.title} can't be read: {value}" }
}
