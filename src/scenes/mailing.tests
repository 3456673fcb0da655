// Writes the mail that the scenes in this folder send.

pub fn mail(docket: Int, sequence: Int, text: Str, document: Int = 1) -> Text {
  """
    From ecf@nysd.uscourts.gov Mon Mar  4 10:00:00 2024
    From: ecf@nysd.uscourts.gov

    Case Number: 1:24-cv-{docket}
    Filing Sequence Number: {sequence}
    Document Number: {document}
    Docket Text: {text}


    """
}

// Gives a mail a Date header.
pub fn dated(date: Str, message: Str) -> Text {
  (headers, body) = message.cut_text("\n\n")
  "{headers}\nDate: {date}\n\n{body else ""}"
}

pub fn on_march(day: Int, message: Str) -> Text { dated("{day} Mar 2024 10:00:00 -0500", message) }

// Attaches a file to a mail. `kind` is its content type, which other headers may follow.
pub fn with_file(message: Str, kind: Str, contents: Str) -> Text {
  (headers, body) = message.cut_text("\n\n")
  """
    {headers}
    Content-Type: multipart/mixed; boundary=b

    --b

    {body else ""}--b
    Content-Type: {kind}

    {contents}
    --b--


    """
}

// Attaches a CSV docket sheet with these rows.
pub fn with_rows(message: Str, rows: Str) -> Text {
  with_file(message, "text/csv", "Sequence,Document,Docket Text\n{rows}")
}

// Attaches a docket sheet as a text file, whose columns are separated by bars.
pub fn with_barred_rows(message: Str, rows: [Str]) -> Text {
  with_file(message, named("text/plain", "docket.txt"), """
    Sequence | Document | Docket Text
    {rows.join("\n")}
    """)
}

// Returns the `kind` of a file that has a name.
pub fn named(content_type: Str, name: Str) -> Text {
  "{content_type}\nContent-Disposition: attachment; filename={name}"
}
