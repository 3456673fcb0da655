// Reads one mail message as a notice.
import time
import zone
import extra/mime
import history/dockets { DocketList }
import history/notices { FilingKey, Notice }
import ./fields { Field, Fields, Flaw, parse_docket }
import ./html_text { html_text }
import ./tokens { Context }
import ./wording

const unclear_wording = "it may order a consolidation, severance or reassignment that isn't shown"

pub fn read_notice(number: Int, bytes: [u8], dockets: DocketList) -> Notice fails Flaw {
  // A message that's cut short could still be read, but as another number or another order.
  (message, problems) = mime.parse(bytes, mime.Limits {})
  if problems.first() is some(problem) { fail Flaw { message: "the mail is damaged: {problem}" } }

  var fields = Fields {}
  for field in Field.all {
    for value in message.headers.get_all(field.header) {
      if not value.is_empty() { fields.set(field, mime.decode_header_text(value)) }
    }
  }

  text = fields.read_lines(message.body_parts("text/plain").map(part => part_text(part)).join("\n"))
  given_docket = fields.docket else subject_docket(message.headers) else fail missing(:docket)
  court = fields.court else sender_court(message.headers) else fail missing(:court)
  sequence = fields.sequence else fail missing(:sequence)
  document = fields.document else fail missing(:document)
  docket = dockets.complete(court, given_docket)
  reading = wording.read_events(text, Context { dockets, court, mailed_under: docket })
  Notice {
    number,
    key: FilingKey { court, sequence, document },
    docket,
    text,
    events: reading.events,
    remarks: if reading.is_unclear { [unclear_wording] } else { [] },
    message_id: message_id(message.headers),
    mailed_on: mailed_on(message.headers),
  }
}

fn missing(field: Field) -> Flaw { Flaw { message: "it gives no {field.title}" } }

// Old mail often names the wrong charset, which only spoils accents. Lost bytes are a flaw.
fn part_text(part: mime.Part) -> Text {
  _ = part.decoded_body_strict() catch e { fail Flaw { message: "the mail is damaged: {e}" } }
  text = part.text_lossy()
  if part.headers.content_type() == "text/html" { html_text(text) } else { text }
}

// Reads a subject such as "Activity in Case 1:24-cv-00101 Alder v. Acme".
fn subject_docket(headers: mime.Headers) -> Text? {
  subject = (try headers.get_text("subject")).lower_ascii()
  parse_docket(try subject.cut_text("activity in case ").1)
}

// Reads "nysd" from an address at nysd.uscourts.gov, or at a host below it.
fn sender_court(headers: mime.Headers) -> Text? {
  senders = mime.parse_mailboxes_lossy(try headers.get("from"))
  address = (try senders.first()).address.lower_ascii()
  host = try (try address.cut_last('@').1).strip_suffix(".uscourts.gov")
  copy host.cut_last('.').1 else host
}

pub fn message_id(headers: mime.Headers) -> Text? {
  copy try mime.parse_message_ids(try headers.get("message-id")).first()
}

fn mailed_on(headers: mime.Headers) -> time.Date? {
  (try zone.parse_email_date(try headers.get_text("date"))).local_time().date
}
