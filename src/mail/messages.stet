// Reads one mail message as a notice.
import time
import zone
import extra/mime
import history/dockets { DocketList }
import history/notices { FilingKey, Notice, Remark }
import history/stamps { has_stamp }
import ./fields { Field, Fields, Flaw, parse_docket }
import ./html_text { html_text }
import ./sheets { Sheet }
import ./wording
import ./wording/docket_numbers { Context }

// What a message says, before it's known to be a whole notice.
data Draft {
  fields: Fields = Fields {},
  text: Text = "",
  sheet_texts: List<SheetText> = [],
  sheet_docket: Text? = none,
  remarks: List<Remark> = [],
}

// A docket sheet's text for the filing. "This case" in it is the sheet's docket, if it names one.
// `own_text` is as in its row.
data SheetText { docket: Text?, text: Text, own_text: Text? = none }

// A notice of one of the `filings_that_stand` is read as if its stamps were any other words.
pub fn read_notice(
  number: Int,
  bytes: [u8],
  dockets: DocketList,
  filings_that_stand: Set<FilingKey> = Set(),
) -> Notice fails Flaw {
  // A message that's cut short could still be read, but as another number or another order.
  (message, problems) = mime.parse(bytes, mime.Limits {})
  if problems.first() is some(problem) { fail Flaw { message: "the mail is damaged: {problem}" } }

  headers = message.headers
  draft = read_parts(message)
  fields = draft.fields
  docket =
    fields.docket else subject_docket(headers) else draft.sheet_docket else fail missing(:docket)
  court = fields.court else sender_court(headers) else fail missing(:court)
  sequence = fields.sequence else fail missing(:sequence)
  document = fields.document else fail missing(:document)
  var notice = Notice {
    number,
    key: FilingKey { court, sequence, document },
    docket: dockets.complete(court, docket),
    remarks: draft.remarks,
    message_id: message_id(headers),
    mailed_on: mailed_on(headers),
  }

  stands = filings_that_stand.has(notice.key)
  add_wording(edit notice, draft, dockets, stands)
  notice
}

fn read_parts(message: mime.Part) -> Draft {
  var draft = Draft {}
  for field in Field.all {
    for value in message.headers.get_all(field.header) {
      if not value.is_empty() { draft.fields.set(field, mime.decode_header_text(value)) }
    }
  }

  texts =
    message.body_parts("text/plain").filter(part => not is_sheet(part)).map(part => part_text(part))
  draft.text = draft.fields.read_lines(texts.join("\n"))
  for part in message.attachments() {
    if is_sheet(part) { draft.add_sheet(part) }
  }

  draft
}

fn file_name(part: mime.Part) -> Text { (part.headers.file_name() else "").lower_ascii() }

fn is_sheet(part: mime.Part) -> Bool {
  file_name(part).contains("docket") or part.headers.content_type() == "text/csv"
}

// Returns none for a sheet that's damaged, or in another format, such as PDF.
fn read_sheet(part: mime.Part) -> Sheet? {
  kind = part.headers.content_type()
  is_text = kind.starts_with("text/") and kind != "text/html"
  if not is_text and not [".csv", ".tsv", ".txt"].any(it => file_name(part).ends_with(it)) {
    return none
  }

  Sheet.parse(part_text(part)) catch _ { return none }
}

fn Draft.add_sheet(edit self, part: mime.Part) {
  sheet = read_sheet(part) else {
    @remarks.push_unique(:unreadable_sheet)
    return
  }

  if @sheet_docket is none { @sheet_docket = sheet.heading.docket }
  if sheet.row_for(@fields) is some(row) {
    @fields.add_from_sheet(sheet.heading, row.fields)
    @sheet_texts.push(SheetText {
      docket: sheet.heading.docket,
      text: row.text,
      own_text: row.own_text,
    })
  } else {
    @fields.add_from_sheet(sheet.heading, Fields {})
    @remarks.push_unique(:no_one_row)
  }
}

// Gives the notice its text, and the orders that the text and the docket sheet describe.
fn add_wording(edit notice: Notice, draft: Draft, dockets: DocketList, stands: Bool) {
  court = notice.key.court
  for source in [SheetText { docket: none, text: draft.text }] + draft.sheet_texts {
    text = if stands and source.own_text is some(own) { own } else { source.text }
    mailed_under = dockets.complete(court, source.docket else notice.docket)
    reading = wording.read_events(text, Context { dockets, court, mailed_under, stands })
    known = Set.of(notice.statements.flat_map(statement => statement.resolved()))
    adds_events = reading.statements.any(it => it.resolved().any(event => not known.has(event)))
    if notice.text.is_empty() {
      notice.text = text
    } else if text != notice.text and has_stamp(text) and not stands {
      // Whether it's quoted depends on the filing's other copies.
      notice.stamped_rows.push_unique(text)
    } else if text != notice.text and (reading.is_unclear() or adds_events) {
      notice.remarks.push(:row_differs(text))
    }

    notice.statements.append(reading.statements)
    if reading.is_unclear() { notice.remarks.push_unique(:unclear_order) }
  }
}

fn missing(field: Field) -> Flaw { Flaw { message: "it gives no {field.title}" } }

// Old mail often names the wrong charset, which only spoils accents. Lost bytes are a flaw.
fn part_text(part: mime.Part) -> Text {
  _ = part.decoded_body_strict() catch e { fail Flaw { message: "the mail is damaged: {e}" } }
  text = part.text_lossy()
  if part.headers.content_type() == "text/html" { return html_text(text) }
  if may_split_words(part.headers) { rejoin_lines(text) } else { text }
}

fn may_split_words(headers: mime.Headers) -> Bool {
  headers.content_type() == "text/plain"
    and headers.param_lossy("content-type", "format")?.lower_ascii() == "flowed"
    and headers.param_lossy("content-type", "delsp")?.lower_ascii() == "yes"
}

// A line that ends in a space runs on into the next, without that space. But "-- " is the line
// before a signature, which ends the docket text.
fn rejoin_lines(text: Str) -> Text {
  var joined = ""
  for line in text.lines() {
    if line == "-- " {
      joined.add("\n--\n")
    } else if line.strip_suffix(" ") is some(start) {
      joined.add(start)
    } else {
      joined.add("{line}\n")
    }
  }

  joined
}

// Reads a subject such as "Activity in Case 1:24-cv-00101 Alder v. Acme".
fn subject_docket(headers: mime.Headers) -> Text? {
  subject = (try headers.get_text("subject")).lower_ascii()
  parse_docket(try subject.cut_text("activity in case ").1)
}

// Reads "nysd" from an address at nysd.uscourts.gov, or at a host below it.
fn sender_court(headers: mime.Headers) -> Text? {
  senders = mime.parse_mailboxes_lossy(try headers.get("from"))
  address = (try senders.first()).address.lower_ascii()
  host = try (try address.cut_last('@').1).strip_suffix(".uscourts.gov")
  copy host.cut_last('.').1 else host
}

pub fn message_id(headers: mime.Headers) -> Text? {
  copy try mime.parse_message_ids(try headers.get("message-id")).first()
}

fn mailed_on(headers: mime.Headers) -> time.Date? {
  (try zone.parse_email_date(try headers.get_text("date"))).local_time().date
}
