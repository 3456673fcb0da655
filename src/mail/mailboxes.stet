// Reads an mbox file a chunk at a time, and keeps only what its notices say.
pub module

import system
import extra/mbox
import extra/mime
import history/dockets { DocketList }
import history/notices { FilingKey, Notice }
import ./messages

// A message that can't be used as a notice. It's listed with the contradictions.
pub data Unreadable { number: Int, message_id: Text?, subject: Text, problem: Text }

pub type Mailbox {
  pub readonly count: Size = 0,
  pub readonly notices: List<Notice> = [],
  pub readonly unreadable: List<Unreadable> = [],
}
  // The messages are numbered from 1, and each is in just one of the lists, once.
  claim every number: Int {
    @notices.count(it => it.number == number) + @unreadable.count(it => it.number == number)
      == if 1 <= number <= @count { 1 } else { 0 }
  }

pub fn Mailbox.read<E>(
  dockets: DocketList,
  filings_that_stand: Set<FilingKey>,
  next_chunk: fn() -> List<u8>? fails E,
) -> Mailbox fails E | mbox.FormatError | mbox.TooLargeError {
  var mailbox = Mailbox {}, reader = mbox.Reader.new()
  reader.max_message_bytes = system.no_limit
  reader.trusts_content_length = false  // A wrong length could hide the next notice.
  while reader.next(() => next_chunk()) is some(message) {
    if not is_folder_data(message) { mailbox.add(message.bytes, dockets, filings_that_stand) }
  }

  mailbox
}

// Whether it's a mail server's own record, and not mail. Real mail may have the same header.
fn is_folder_data(message: mbox.Message) -> Bool {
  message.is_folder_data()
    and mime.Headers.parse(message.bytes).get_text("subject") is some(subject)
    and subject.contains("FOLDER INTERNAL DATA")
}

fn Mailbox.add(edit self, bytes: [u8], dockets: DocketList, filings_that_stand: Set<FilingKey>) {
  claim @count == old @count + 1

  number = @count + 1
  @notices.push(messages.read_notice(number, bytes, dockets, filings_that_stand)) catch flaw {
    headers = mime.Headers.parse(bytes)
    @unreadable.push(Unreadable {
      number,
      message_id: messages.message_id(headers),
      subject: headers.get_text("subject") else "",
      problem: flaw.message,
    })
  }

  @count = number
}
