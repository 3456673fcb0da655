// Draws long mailboxes for the tests of whole histories. Two courts share their docket numbers and
// their sequence numbers, and an order may list dockets, say "this case", or be in a docket sheet.
// A few copies and sheets are stamped as an error. The clerk's corrections are drawn apart.
import random { Rng }
import time
import ./corrections { Action, Correction }
import ./notices { Event, FilingKey, Notice, Statement, this_case }

pub const courts: List<Text> = ["cand", "nysd"]

// A docket is 1 to 6, and in a sentence 0 stands for "this case".
pub const this = 0

// Each court has a docket that only the other one lists.
pub fn listed(court: Str) -> List<Int> {
  if court == "cand" { [2, 3, 4, 5, 6] } else { [1, 2, 3, 4, 5] }
}

pub fn number(docket: Int) -> Text {
  if docket == this { this_case } else { "1:24-cv-0000{docket}" }
}

pub fn docket_list() -> Text {
  courts.flat_map(court => listed(court).map(docket => "{court} | {number(docket)}\n")).join("")
}

pub type Verb = consolidated | severed | reassigned

// `from` is the lead that the members leave, if it's given, and `to` is the one that they join.
pub data Sentence { verb: Verb, members: List<Int>, from: Int?, to: Int? }

// Some sentences, and the docket whose copy or docket sheet has them.
pub data Page { docket: Int, sentences: List<Sentence>, stamp: Text? = none }

// `day` is in March 2024.
pub data Mail {
  court: Text,
  sequence: Int,
  document: Int,
  text: Page,
  sheet: Page?,
  day: Int? = none,
}

pub fn Mail.pages(self) -> List<Page> {
  if @sheet is some(sheet) { [@text, sheet] } else { [@text] }
}

// Returns the copies of 40 filings, in no order.
pub fn mailbox(seed: u32) -> List<Mail> {
  var rng = random.new(seed), mails = List<Mail>()
  for at in 0..40 {
    court = courts[rng.below(2)]
    (sequence, document) = (at * 2 / 3 + rng.below(2), rng.between(1, 2))
    sentences = draw_sentences(edit rng)
    for _ in 0..rng.between(1, 3) {
      // The copies nearly always agree, though some have the order only in a docket sheet.
      var text = Page { docket: draw_docket(edit rng), sentences }, sheet: Page? = none
      if rng.chance(0.25) { sheet = Page { docket: draw_docket(edit rng), sentences } }
      if rng.chance(if sheet is none { 0.1 } else { 0.6 }) { text.sentences = [] }
      if rng.chance(0.05) { text.sentences = draw_sentences(edit rng) }
      text.stamp = draw_stamp(edit rng)
      if edit sheet is some(page) { page.stamp = draw_stamp(edit rng) }
      mails.push(Mail { court, sequence, document, text, sheet })
    }
  }

  rng.shuffle(edit mails)
  mails
}

// Returns such a mailbox with most of its mail dated, and some mailed again, often in other words.
pub fn remailed(seed: u32) -> List<Mail> {
  var rng = random.new(~seed), mails = List<Mail>()
  for first in mailbox(seed) {
    for turn in 0..[1, 1, 1, 1, 2, 2, 3][rng.below(7)] {
      var mail = Mail { ..first, day: if rng.chance(0.9) { rng.between(4, 6) } else { none } }
      if turn > 0 and rng.chance(0.7) {
        mail.text.sentences = draw_sentences(edit rng)
        mail.text.stamp = draw_stamp(edit rng)
        mail.sheet = none
      }

      mails.push(mail)
    }
  }

  rng.shuffle(edit mails)
  mails
}

fn draw_docket(edit rng: Rng) -> Int {
  if rng.chance(0.1) { rng.between(1, 6) } else { rng.between(2, 5) }
}

fn draw_stamp(edit rng: Rng) -> Text? {
  stamps = ["ENTERED IN ERROR.", "(Filed in error.)", "***Entered In Error***", "FILED  in ERROR"]
  if rng.chance(0.05) { stamps[rng.below(stamps.size)] } else { none }
}

fn draw_sentences(edit rng: Rng) -> List<Sentence> {
  var sentences = List<Sentence>()
  for _ in 0..[0, 1, 1, 1, 1, 2][rng.below(6)] { sentences.push(draw_sentence(edit rng)) }
  sentences
}

// No sentence names a docket twice, though "this case" may turn out to be one that it names.
fn draw_sentence(edit rng: Rng) -> Sentence {
  var names: List<Int> = [this, 2, 3, 4, 5]
  if rng.chance(0.2) { names.extend([1, 6]) }
  rng.shuffle(edit names)
  verb = Verb.all[rng.below(3)]
  Sentence {
    verb,
    members: names[2..3 + [0, 0, 0, 1, 1, 2][rng.below(6)]],
    from: if verb != :consolidated and rng.chance(0.3) { names[0] } else { none },
    to: if verb == :severed { none } else { names[1] },
  }
}

fn Sentence.events(self) -> List<Event> {
  from = @from.map(docket => number(docket))
  @members.map(member => match @to {
    none => Event.severance(number(member), from)
    some(to) if @verb == :consolidated => Event.consolidation(number(member), number(to))
    some(to) => Event.new_lead(number(member), from, number(to))
  })
}

// Returns the notices that the mail would be read as, without their numbers.
pub fn ready_made(mails: [Mail]) -> List<Notice> {
  mails.map(mail => Notice {
    number: 0,
    key: FilingKey { court: mail.court, sequence: mail.sequence, document: [mail.document] },
    docket: number(mail.text.docket),
    text: mail.text.wording().words().list().join(" "),
    stamped_rows: if mail.sheet?.stamp is some(stamp) { [stamp] } else { [] },
    mailed_on: if mail.day is some(day) { time.Date.of(2024, 3, day) } else { none },
    statements: mail.pages().flat_map(page => {
      page.sentences.map(it => Statement { mailed_under: number(page.docket), events: it.events() })
    }),
  })
}

fn Sentence.wording(self) -> Text {
  members = @members.map(member => number(member)).join(" and ")
  from = @from.map(docket => " from {number(docket)}") else ""
  to = @to.map(docket => " {if @verb == :consolidated { "into" } else { "to" }} {number(docket)}")
    else ""
  "{members} {if @members.size > 1 { "are" } else { "is" }} {@verb.name}{from}{to}."
}

fn Page.wording(self) -> Text {
  "ORDER. {@sentences.map(it => "ORDERED that {it.wording()}").join(" ")} {@stamp else ""}"
}

// Returns the mail as it stands in an mbox file.
pub fn Mail.message(self) -> Text {
  sheet = @sheet.map(page => """
    --part
    Content-Type: text/csv

    Case Number: {number(page.docket)}
    Sequence,Document,Docket Text
    99,9,Case severed.
    {@sequence},{@document},{page.wording()}

    """)
  """
    From ecf@{@court}.uscourts.gov Mon Mar  4 10:00:00 2024
    From: ecf@{@court}.uscourts.gov
    Date: {@day.map(day => "{day} Mar 2024 10:00:00 -0500") else "soon"}
    Content-Type: multipart/mixed; boundary=part

    --part

    Case Number: {number(@text.docket)}
    Filing Sequence Number: {@sequence}
    Document Number: {@document}
    Docket Text: {@text.wording()}
    {sheet else ""}--part--


    """
}

pub type Act = join(Int, Int) | sever(Int) | move(Int, Int) | assign(Int) | nothing | stands

// One line of a file of corrections.
pub data Fix { court: Text, sequence: Int, document: Int, act: Act }

// Returns a sound file's corrections for a mailbox, in no order. A few match no filing.
pub fn fixes(mails: [Mail], seed: u32) -> List<Fix> {
  var rng = random.new(seed), all = List<Fix>()
  keys = mails.map(mail => (mail.court, mail.sequence, mail.document))
  others =
    List.filled_by(rng.below(3), _ => (courts[rng.below(2)], rng.below(30), rng.between(1, 3)))
  for (court, sequence, document) in Set.of(keys + others) {
    var acts = List<Act>()
    if rng.chance(0.3) { acts.push(:stands) }
    count = [0, 0, 0, 0, 1, 1, 2][rng.below(7)]
    is_nothing = rng.chance(0.25)
    for _ in 0..count {
      acts.push(if is_nothing { :nothing } else { draw_order(edit rng, court) })
    }

    all.append(acts.map(act => Fix { court, sequence, document, act }))
  }

  rng.shuffle(edit all)
  all
}

fn draw_order(edit rng: Rng, court: Str) -> Act {
  var dockets = listed(court)
  rng.shuffle(edit dockets)
  match rng.below(6) {
    0 | 1 => :join(dockets[0], dockets[1])
    2 | 3 => :move(dockets[0], dockets[1])
    4 => :sever(dockets[0])
    else => :assign(dockets[0])
  }
}

pub fn Fix.line(self) -> Text {
  action: Text = match @act {
    :join(member, lead) => "join {number(member)} to {number(lead)}"
    :sever(member) => "sever {number(member)}"
    :move(member, lead) => "move {number(member)} to {number(lead)}"
    :assign(docket) => "assign {number(docket)} to Judge Lee"
    :nothing => "nothing"
    :stands => "stands"
  }

  "{@court} | {@sequence} | {@document} | {action}"
}

// Returns the correction that the line would be read as, without its number.
pub fn Fix.ready_made(self) -> Correction {
  action: Action = match @act {
    :join(member, lead) => :order(:consolidation(number(member), number(lead)))
    :sever(member) => :order(:severance(number(member), none))
    :move(member, lead) => :order(:new_lead(number(member), none, number(lead)))
    :assign(docket) => :order(:new_judge(number(docket), "Judge Lee"))
    :nothing => :nothing
    :stands => :stands
  }

  key = FilingKey { court: @court, sequence: @sequence, document: [@document] }
  Correction { line_number: 0, text: @line(), key, action }
}
