// The fields that identify a notice. Several parts of a message may give one, and have to agree.
import unicode
import history/dockets { normal_court, normal_number }
import history/notices { DocumentNumber }
import text/words { has_digit }

pub table Field | title: Str               | header: Str {
  court         | "court"                  | "x-court"
  docket        | "docket number"          | "x-case-number"
  sequence      | "filing sequence number" | "x-filing-sequence"
  document      | "document number"        | "x-document-number"
}

// Why a message can't be used as a notice, in words for the clerk.
pub data Flaw { message: Text }

pub data Fields {
  court: Text? = none,
  docket: Text? = none,
  sequence: Int? = none,
  document: DocumentNumber? = none,
}

pub type Label = field(Field) | docket_text

// Reads a label in a notice's text, or a column's name in a docket sheet.
pub fn parse_label(name: Str) -> Label? {
  var words = name.lower_ascii().replace("_", " ").replace(".", " ").words().list().join(" ")
  for suffix in [" number", " no", " #"] { words = copy words.trim_suffix(suffix) }

  match words[..] {
    "court" => :field(:court)
    "case" | "docket" => :field(:docket)
    "filing sequence" | "sequence" | "seq" => :field(:sequence)
    "document" | "doc" => :field(:document)
    "docket text" | "text" | "description" => :docket_text
    else => none
  }
}

pub fn Fields.set(edit self, field: Field, value: Str) {
  match field {
    :court => agree(edit @court, normal_court(value), field, value)
    :docket => agree(edit @docket, parse_docket(value), field, value)
    :sequence => agree(edit @sequence, parse_number(value), field, value)
    :document => agree(edit @document, parse_document(value), field, value)
  }
}

fn agree<T: Equal + Copy>(edit known: T?, take parsed: T?, field: Field, value: Str) {
  if parsed is none {
    fail Flaw { message: "its {field.title} can't be read: {value}" }
  }

  if known is not none and known != parsed {
    fail Flaw { message: "it gives more than one {field.title}, of which one is {value}" }
  }

  known = parsed
}

// Adds what a docket sheet says of the same filing. The sheet may be the lead's, so its docket
// needn't be the one that the notice was mailed under.
pub fn Fields.add_from_sheet(edit self, heading: Fields, entry: Fields) {
  fill(edit @court, heading.court, :court)
  fill(edit @sequence, entry.sequence, :sequence)
  fill(edit @document, entry.document, :document)
}

fn fill<T: Equal + Copy>(edit known: T?, take given: T?, field: Field) {
  if known is none {
    known = given
  } else if given is not none and given != known {
    fail Flaw { message: "its docket sheet gives another {field.title}" }
  }
}

fn Fields.has(self, field: Field) -> Bool {
  match field {
    :court => @court is not none
    :docket => @docket is not none
    :sequence => @sequence is not none
    :document => @document is not none
  }
}

// The case's name may follow its number.
pub fn parse_docket(value: Str) -> Text? {
  normal_number((try value.words().first()).trim_chars(punctuation))
}

const punctuation = ascii_set(".,;:")

pub fn parse_number(value: Str) -> Int? { value.trim_prefix("#").trim().parse_digits(10) }

pub fn parse_document(value: Str) -> DocumentNumber? {
  lower = value.lower_ascii()
  if lower == "none" or lower == "no document attached" { return [] }

  var document = List<Int>()
  for piece in lower.trim_suffix("(no document attached)").split('-') {
    document.push(try parse_number(piece))
  }

  document
}

// Reads lines such as "Case Number: 1:24-cv-00101", and returns the docket text, on one line.
pub fn Fields.read_lines(edit self, text: Str) -> Text {
  var stated = Fields {}, docket_text = List<Str>(), is_in_docket_text = false
  for raw_line in text.lines() {
    line = unicode.trim(raw_line)
    (name, rest) = line.cut(':')
    value = unicode.trim(rest else "")
    var label = if rest is none { none } else { parse_label(name) }
    if is_in_docket_text and label is some(found) {
      // A line of the docket text may happen to begin as a label does.
      is_given = found is :field(field) and stated.has(field)
      if is_given or docket_text.last() != "" and reads_as_prose(found, name, value) {
        label = none
      }
    }

    if label is some(:field(field)) {
      is_in_docket_text = false
      if not value.is_empty() {
        stated.set(field, value)
        @set(field, value)
      }
    } else if label is not none or is_in_docket_text {
      is_in_docket_text = true
      more = if label is none { line } else { value }
      last = before_footer(more)
      docket_text.push(last else more)
      if last is not none { break }
    }
  }

  @check_is_one_notice(text)
  one_line(docket_text.join(" "))
}

// Whether a labelled line could be the rest of a sentence, as in "by the / Court: X is severed".
fn reads_as_prose(label: Label, name: Str, value: Str) -> Bool {
  is_lower = name == name.lower_ascii()
  match label {
    :field(:court) => is_lower or value.words().count() != 1 or has_digit(value)
    :field(:docket) => is_lower or parse_docket(value) is none
    :field(:sequence | :document) => value.is_empty()
    :docket_text => not name.equals_no_case_ascii("docket text")
  }
}

// A second notice would pass for the rest of the first one's docket text, or for its footer. So if
// a text begins again, all its labelled lines have to agree, wherever they stand.
fn Fields.check_is_one_notice(self, text: Str) {
  var values = List<(Field, Str)>(), texts = 0
  for line in text.lines() {
    (name, some(rest)) = unicode.trim(line).cut(':') else continue
    value = unicode.trim(rest)
    if name.equals_no_case_ascii("docket text") { texts += 1 }
    if field_named(name) is some(field) and not value.is_empty() { values.push((field, value)) }
  }

  if texts < 2 and values.count(it => it.0 == :sequence) < 2 { return }
  var all = copy self
  for (field, value) in values {
    all.set(field, value) catch _ { fail Flaw { message: "it holds more than one notice" } }
  }
}

fn field_named(name: Str) -> Field? {
  if parse_label(name) is some(:field(field)) { return field }
  Field.all.first_where(field => name.equals_no_case_ascii(field.header))
}

// What follows the docket text may name other cases, and mustn't be read as part of an order.
// Returns what stands before that, or none if it doesn't begin on this line.
fn before_footer(line: Str) -> Str? {
  lower = line.lower_ascii()
  if line == "--" or lower.starts_with("the following document(s)") { return "" }
  start = try (lower.find_bytes("notice has been electronically mailed to")
    else lower.find_bytes("notice has been delivered by other means"))

  // The footer may begin with the number of the docket that it's about, once the order has ended.
  before = line[..start].trim()
  last = before.words().last() else ""
  rest = before.trim_suffix(last).trim()
  has_ended = rest.bytes.last() is none | some('.' | ')' | '0'..='9')
  if has_ended and has_digit(last) and not last.ends_with(".") { rest } else { before }
}

pub fn one_line(text: Str) -> Text { text.replace("\u{a0}", " ").words().list().join(" ") }
