// Reads one mail message as a notice.
import time
import zone
import extra/mime
import history/dockets { DocketList }
import history/notices { FilingKey, Notice, Remark }
import ./fields { Field, Fields, Flaw, parse_docket }
import ./html_text { html_text }
import ./sheets { Sheet }
import ./sources { SheetRow, read_sources, remarks_on, shown_text, stamped_rows }
import ./wording/docket_numbers { Context }

// What a message says, before it's known to be a whole notice.
data Draft {
  fields: Fields = Fields {},
  text: Text = "",
  rows: List<SheetRow> = [],
  sheet_docket: Text? = none,
  remarks: List<Remark> = [],
}

// A notice of one of the `filings_that_stand` is read as if its stamps were any other words.
pub fn read_notice(
  number: Int,
  bytes: [u8],
  dockets: DocketList,
  filings_that_stand: Set<FilingKey> = Set(),
) -> Notice fails Flaw {
  // A message that's cut short could still be read, but as another number or another order.
  (message, problems) = mime.parse(bytes, mime.Limits {})
  if problems.first() is some(problem) { fail Flaw { message: "the mail is damaged: {problem}" } }

  headers = message.headers
  draft = read_parts(message)
  fields = draft.fields
  docket =
    fields.docket else subject_docket(headers) else draft.sheet_docket else fail missing(:docket)
  court = fields.court else sender_court(headers) else fail missing(:court)
  sequence = fields.sequence else fail missing(:sequence)
  document = fields.document else fail missing(:document)
  key = FilingKey { court, sequence, document }

  mailed_under = dockets.complete(court, docket)
  stands = filings_that_stand.has(key)
  texts = read_sources(draft.text, draft.rows, Context { dockets, court, mailed_under, stands })
  stamped = if stands { List<Text>() } else { stamped_rows(texts) }
  Notice {
    number,
    key,
    docket: mailed_under,
    text: shown_text(texts),
    stamped_rows: stamped,
    statements: texts.flat_map(source => source.said.statements),
    remarks: draft.remarks + remarks_on(texts, stamped),
    message_id: message_id(headers),
    mailed_on: mailed_on(headers),
  }
}

fn read_parts(message: mime.Part) -> Draft {
  var draft = Draft {}
  for field in Field.all {
    for value in message.headers.get_all(field.header) {
      if not value.is_empty() { draft.fields.set(field, mime.decode_header_text(value)) }
    }
  }

  texts =
    message.body_parts("text/plain").filter(part => not is_sheet(part)).map(part => part_text(part))
  draft.text = draft.fields.read_lines(texts.join("\n"))
  for part in message.attachments() {
    if is_sheet(part) { draft.add_sheet(part) }
  }

  draft
}

fn file_name(part: mime.Part) -> Text { (part.headers.file_name() else "").lower_ascii() }

fn is_sheet(part: mime.Part) -> Bool {
  file_name(part).contains("docket") or part.headers.content_type() == "text/csv"
}

// Returns none for a sheet that's damaged, or in another format, such as PDF.
fn read_sheet(part: mime.Part) -> Sheet? {
  kind = part.headers.content_type()
  is_text = kind.starts_with("text/") and kind != "text/html"
  if not is_text and not [".csv", ".tsv", ".txt"].any(it => file_name(part).ends_with(it)) {
    return none
  }

  Sheet.parse(part_text(part)) catch _ { return none }
}

fn Draft.add_sheet(edit self, part: mime.Part) {
  sheet = read_sheet(part) else {
    @remarks.push_unique(:unreadable_sheet)
    return
  }

  if @sheet_docket is none { @sheet_docket = sheet.heading.docket }
  if sheet.row_for(@fields) is some(row) {
    @fields.add_from_sheet(sheet.heading, row.fields)
    @rows.push(SheetRow { docket: sheet.heading.docket, row })
  } else {
    @fields.add_from_sheet(sheet.heading, Fields {})
    @remarks.push_unique(:no_one_row)
  }
}

fn missing(field: Field) -> Flaw { Flaw { message: "it gives no {field.title}" } }

// Old mail often names the wrong charset, which only spoils accents. Lost bytes are a flaw.
fn part_text(part: mime.Part) -> Text {
  _ = part.decoded_body_strict() catch e { fail Flaw { message: "the mail is damaged: {e}" } }
  text = part.text_lossy()
  if part.headers.content_type() == "text/html" { return html_text(text) }
  if may_split_words(part.headers) { rejoin_lines(text) } else { text }
}

fn may_split_words(headers: mime.Headers) -> Bool {
  headers.content_type() == "text/plain"
    and headers.param_lossy("content-type", "format")?.lower_ascii() == "flowed"
    and headers.param_lossy("content-type", "delsp")?.lower_ascii() == "yes"
}

// A line that ends in a space runs on into the next, without that space. But "-- " is the line
// before a signature, which ends the docket text.
fn rejoin_lines(text: Str) -> Text {
  var joined = ""
  for line in text.lines() {
    if line == "-- " {
      joined.add("\n--\n")
    } else if line.strip_suffix(" ") is some(start) {
      joined.add(start)
    } else {
      joined.add("{line}\n")
    }
  }

  joined
}

// Reads a subject such as "Activity in Case 1:24-cv-00101 Alder v. Acme".
fn subject_docket(headers: mime.Headers) -> Text? {
  subject = (try headers.get_text("subject")).lower_ascii()
  parse_docket(try subject.cut_text("activity in case ").1)
}

// Reads "nysd" from an address at nysd.uscourts.gov, or at a host below it.
fn sender_court(headers: mime.Headers) -> Text? {
  senders = mime.parse_mailboxes_lossy(try headers.get("from"))
  address = (try senders.first()).address.lower_ascii()
  host = try (try address.cut_last('@').1).strip_suffix(".uscourts.gov")
  copy host.cut_last('.').1 else host
}

pub fn message_id(headers: mime.Headers) -> Text? {
  copy try mime.parse_message_ids(try headers.get("message-id")).first()
}

fn mailed_on(headers: mime.Headers) -> time.Date? {
  (try zone.parse_email_date(try headers.get_text("date"))).local_time().date
}
