const separator = "From ecf@example.org Mon Mar  4 10:00:00 2024\n"

fn mail(sequence: Int) -> Text {
  "{separator}X-Court: c\n\nCase: 1\nSequence: {sequence}\nDocument: 1\n\n"
}

fn read_in_chunks(file: [u8], chunk_size: Int = 100) -> Mailbox {
  require chunk_size > 0

  var at = 0
  Mailbox.read(DocketList.parse(""), Set(), () => {
    if at >= file.size { return none }
    chunk = file[at..].first_items(chunk_size)
    at += chunk.size
    copy chunk
  })
}

test "every message is numbered and kept, however the file is cut into chunks" {
  file = "{mail(7)}{separator}Subject: Lunch?\nMessage-ID: <l@x>\n\nNoon.\n\n{mail(5)}"
  mailbox = read_in_chunks(file, each(1, 7, 1000))
  expect mailbox.count == 3
  expect mailbox.notices.map(it => (it.number, it.key.sequence)) == [(1, 7), (3, 5)]
  expect mailbox.unreadable == [
    Unreadable {
      number: 2,
      message_id: "l@x",
      subject: "Lunch?",
      problem: "it gives no docket number",
    },
  ]
}

test "a Content-Length can't hide the next notice" {
  file = "{separator}Content-Length: {mail(5).size + 3}\n\nx\n\n{mail(5)}\n{mail(6)}"
  expect read_in_chunks(file).notices.size == 2
}

test "an empty file is an empty mailbox, but other text isn't one" {
  expect read_in_chunks("").count == 0
  expect read_in_chunks("Dear clerk,\n") fails mbox.FormatError {}
}

test "a notice isn't dropped for a header that a mail server uses" {
  file = mail(5) + mail(6).replace("X-Court", "X-IMAP: 1 2\nX-Court")
  expect read_in_chunks(file).notices.map(it => it.key.sequence) == [5, 6]
}

// What mail programs write in a message's header, for their own use.
table Mark | line: Str {
  imap     | "X-IMAP: 1 2"
  base     | "X-IMAPbase: 1 2"
  deleted  | "X-Status: D"
  expunged | "X-Mozilla-Status: 0008"
  length   | "Content-Length: 0"
}

type Kind = notice | other_mail | folder_data

test "all mail is kept, whatever a mail program marked it with" (sent: List<(Kind, List<Mark>)>) {
  file = sent.map(((kind, marks)) => {
    message: Text = match kind {
      :notice => mail(5)
      :other_mail => "{separator}Subject: Lunch?\n\nNoon.\n\n"
      :folder_data =>
        "{separator}Subject: DON'T DELETE THIS MESSAGE -- FOLDER INTERNAL DATA\nX-IMAP: 1 2\n\n"
    }

    message.replace(separator, separator + marks.map(mark => "{mark.line}\n").join(""))
  })

  mailbox = read_in_chunks(file.join(""))
  expect mailbox.notices.size == sent.count(it => it.0 == :notice)
  expect mailbox.unreadable.size == sent.count(it => it.0 == :other_mail)
}

test "a notice isn't swallowed by the one before it" {
  first = "{mail(5)}Docket Text: ANSWER\nNotice has been electronically mailed to: Ann\n\n"
  mailbox = read_in_chunks(first + mail(6).replace(separator, "From root\n"))
  expect mailbox.unreadable.map(it => it.problem) == ["it holds more than one notice"]
}
