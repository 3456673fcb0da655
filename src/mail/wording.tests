import random
import history/dockets { DocketList }
import history/notices { Event }
import text/words { is_one_of }
import ./shorthand { Choice, in_full, pick }

// What a text says by itself, if "this case" is the docket that it was mailed under.
data Reading { events: List<Event> = [], is_unclear: Bool = false }

fn Wording.alone(self) -> Reading {
  Reading {
    events: @statements.flat_map(statement => statement.resolved()),
    is_unclear: @is_unclear(),
  }
}

// The dockets are A1, B2, L3 and M4, and the notice is mailed under A1.
fn read(text: Str, mailed_under: Str = "a1") -> Reading {
  dockets = DocketList.parse("c|A1\nc|B2\nc|L3\nc|M4")
  read_events(text, Context { dockets, court: "c", mailed_under }).alone()
}

test "a consolidation is recognised" {
  text = each(
    "ORDER: Case A1 is consolidated into L3. Signed by Judge Lee on 3/4/2024.",
    "A1 is hereby CONSOLIDATED with lead case No. L3 for all purposes.",
    "Case consolidated with L3",
    "This case shall be consolidated under L3, and all filings shall be made in L3.",
    "ORDER consolidating A1 into L3 pursuant to Fed. R. Civ. P. 42(a).",
    "ORDER granting [12] Motion to Consolidate this action with L3.",
    "ORDER granting motion to stay, and consolidating A1 into L3.",
    "ORDER CONSOLIDATING CASES: A1 is consolidated into L3.",
    "ORDER CONSOLIDATING CASES. L3 (lead case), A1 are consolidated.",
    "MEMORANDUM AND ORDER: L3 is consolidated with A1, with L3 as the lead case.",
    "NOTICE OF CONSOLIDATION: A1 and L3 are consolidated. The lead case is L3.",
  )
  expect read(text) == Reading { events: [:consolidation("a1", "l3")] }
}

test "one order can join several dockets" {
  text = each(
    "ORDER: Birch v. Acme Inc., A1, and Cole v. Acme, B2, are consolidated into L3.",
    "ORDER: A1 is consolidated with B2 under lead case L3.",
    "ORDER: A1 is consolidated into L3; B2 is consolidated into L3.",
  )
  expect read(text) == Reading { events: [:consolidation("a1", "l3"), :consolidation("b2", "l3")] }
}

test "a severance is recognised" {
  text = each(
    "ORDER: A1 is severed from lead case L3.",
    "ORDER deconsolidating this case from L3",
    "ORDER: The motion to sever A1 from L3 is GRANTED.",
  )
  expect read(text) == Reading { events: [:severance("a1", "l3")] }
  expect read("Case severed.") == Reading { events: [:severance("a1", none)] }
}

test "a reassignment is to a judge or to a lead" {
  expect read("NOTICE OF CASE REASSIGNMENT. Case reassigned to Judge Ann B. Lee. Judge Kim is off.")
    == Reading { events: [:new_judge(none, "Judge Ann B. Lee")] }
  expect read("ORDER: A1 is reassigned from lead case L3 to lead case M4.")
    == Reading { events: [:new_lead("a1", "l3", "m4")] }
}

test "one sentence can do two things" {
  expect read("ORDER: A1 is severed from lead case L3 and consolidated with M4.")
    == Reading { events: [:severance("a1", "l3"), :consolidation("a1", "m4")] }
  expect read("ORDER severing A1 from L3 and consolidating B2 into M4")
    == Reading { events: [:severance("a1", "l3"), :consolidation("b2", "m4")] }
  expect read("ORDER: A1 is consolidated into L3 and is reassigned to Judge Lee.")
    == Reading { events: [:consolidation("a1", "l3"), :new_judge("a1", "Judge Lee")] }
}

test "the lead's copy of an order about this case does nothing" {
  text = each("This case is consolidated into L3.", "This case is severed from L3.")
  expect read(text, "l3") == Reading {}
}

test "a request, a refusal or a passing word does nothing" {
  text = each(
    "MOTION to Consolidate A1 with L3, filed by Acme.",
    "Joint MOTION for an order consolidating A1 into L3.",
    "PROPOSED ORDER: A1 is consolidated into L3.",
    "NOTICE of Proposed Order consolidating A1 into L3.",
    "MEMORANDUM in support of order consolidating A1 into L3.",
    "NOTICE OF APPEAL from [9] Order severing A1 from L3.",
    "ORDER denying [12] Motion to Consolidate A1 with L3.",
    "ORDER setting a schedule for the consolidated cases A1 and L3.",
    "ORDER on several motions in A1.",
  )
  expect read(text) == Reading {}
}

test "wording that could mean something else is left to the clerk" {
  text = each(
    "ORDER: A1 is not consolidated into L3.",
    "ORDER TO SHOW CAUSE why A1 should not be consolidated into L3.",
    "ORDER: If nobody objects, A1 shall be consolidated into L3.",
    "ORDER vacating order consolidating A1 into L3.",
    "ORDER re [9] Order consolidating A1 into L3.",
    "ORDER: A1 was consolidated into L3 last year.",
    "ORDER granting in part motion to consolidate A1 and B2 with L3.",
    "ORDER granting leave to file a motion to consolidate A1 with L3.",
    "ORDER: The claims against Acme in A1 are severed.",
    "ORDER: A1 and B2 are consolidated.",
    "ORDER: A1 is consolidated with B2 and L3.",
    "ORDER: A1 is consolidated with lead case L3 and B2 is dismissed.",
    "ORDER: B2 is dismissed and A1 is consolidated into L3.",
    "ORDER dismissing B2 and consolidating A1 into L3.",
    "ORDER: Motion to consolidate A1 with L3 taken under advisement, extension granted.",
    "ORDER: A1 is consolidated with B2. Lead case L3 is stayed.",
    "ORDER granting motion to stay and denying motion to sever A1.",
    "ORDER denying motion to stay and granting motion to sever A1.",
    "Minute Entry: hearing held on consolidating A1 into L3.",
    "ORDER setting a hearing on Proposed Order Consolidating A1 into L3.",
    "ORDER on Motion for Order Appointing Counsel and Consolidating A1 into L3.",
    "ORDER OF CONSOLIDATION.",
    "STATUS UPDATE stating that A1 is consolidated into L3.",
    "LETTER asking to consolidate A1 with L3. SO ORDERED.",
  )
  expect read(text) == Reading { is_unclear: true }
}

test "a clear sentence counts beside an unclear one" {
  unclear = each(
    "Count 2 of B2 is severed.",
    "The remaining cases are severed.",
    "Motion for severance of B2: granted.",
  )
  expect read("ORDER: A1 is consolidated into L3. {unclear}")
    == Reading { events: [:consolidation("a1", "l3")], is_unclear: true }
}

const order_words: List<Text> = """
  A1 B2 L3 this case is are and , . lead into with from to consolidated consolidating severed
  reassigned Judge order ordered motion consolidate granted notice of
  """.words()
  .map(word => copy word)

test "no motion or proposed order has an event, whatever it says" (choices: List<u8>) {
  text = choices.map(choice => order_words[choice % order_words.size]).join(" ")
  _ = read(text)
  expect read("MOTION {text}").events.is_empty()
  expect read("Proposed Order {text}").events.is_empty()
  expect read("ORDER denying {text.replace(".", "")}").events.is_empty()
}

const headings = "ORDER:|Minute Entry:|MEMORANDUM OPINION AND ORDER:|AMENDED ORDER NO. 3:|ORDER."

const openings = """
  |IT IS ORDERED that|It is hereby ORDERED that|Accordingly,|For the reasons stated,|
  Pursuant to Rule 42(a),|Accordingly, pursuant to Fed. R. Civ. P. 42(a)(2), IT IS ORDERED that
  """

const plain_subjects = """
  A1|Case No. A1 (ABC)|Birch v. Acme, Inc., A1,|A1 (Bank of Utah et al. v. The Acme Co.)|
  In re Acme Widget Litigation, A1,|BIRCH V. ACME CORP., A1,
  """

// An order about A1 that has only what README.md allows before its verb.
data PlainOrder { heading: Choice, opening: Choice, subject: Choice, verb: Choice }

fn PlainOrder.pieces(self) -> List<Text> {
  verbs = "is consolidated with L3|shall be severed from L3|reassigned to lead case L3"
  [
    pick(headings, @heading),
    pick(openings, @opening),
    pick(plain_subjects, @subject),
    pick(verbs, @verb),
  ]
}

fn PlainOrder.event(self) -> Event {
  events: [Event; 3] = [
    :consolidation("a1", "l3"),
    :severance("a1", "l3"),
    :new_lead("a1", none, "l3"),
  ]
  events[@verb % 3]
}

test "a plain order counts, with any heading, opening and case name" (order: PlainOrder) {
  expect read(order.pieces().join(" ")) == Reading { events: [order.event()] }
}

type Letter = u8 where 'a' <= it <= 'z'

test "any other word before the verb leaves an order to the clerk" (
  order: PlainOrder,
  letters: List<Letter>,
  place: Choice,
) {
  var pieces = order.pieces()
  word = letters.into_text() else panic("letters are text")
  pieces.insert(1 + place % 3, "z{word},")
  expect read(pieces.join(" ")) == Reading { is_unclear: true }
}

test "no request, refusal or condition before the verb changes who is joined" (
  order: PlainOrder,
  lead_in: Choice,
  is_upper: Bool,
) {
  lead_ins = """
    The Court declines to order|Defendant moved to have|Acme contends|Acme asks that|When|After|
    Assuming|Nothing here means that|The parties shall brief how|Count III of|No|
    Defendant moved to have discovery stayed; and|Acme asks that discovery be stayed; that|
    Acme seeks the following; discovery is stayed;|Acme wants B2 consolidated with M4;|
    Once the fee is paid;|If nobody objects;|ORDER CONSOLIDATING CASES: Acme wants
    """
  var pieces = order.pieces()
  pieces[1] = pick(lead_ins, lead_in)

  // Before a number, "No" is short for "number".
  if pieces[1] == "No" { pieces[2] = "case in A1" }
  text = pieces.join(" ")
  expect read(if is_upper { text.upper_ascii() } else { text }) == Reading { is_unclear: true }
}

test "no order with a condition after its verb changes who is joined" (
  order: PlainOrder,
  mark: Choice,
  condition: Choice,
) {
  conditions = """
    until trial|once the fee is paid|in the event of a remand|but only once it is served|
    if nobody objects|unless Acme objects|provided that the fee is paid|subject to payment|
    upon payment|when the stay ends|on condition that Acme agrees|so long as Acme agrees|
    this takes effect once the fee is paid
    """
  text = "{order.pieces().join(" ")}{pick("|,|;", mark)} {pick(conditions, condition)}."
  expect read(text) == Reading { is_unclear: true }
}

test "a word with a capital isn't taken for a part of a case name" {
  lead_in = each("Count III of", "After", "Defendant Wants", "Acme Moved To Have")
  expect read("ORDER: {lead_in} Birch v. Acme, A1, severed from L3.")
    == Reading { is_unclear: true }
}

test "other words may stand in another clause, after the verb, or before a new judge" {
  text = each(
    "ORDER: Discovery is stayed; A1 is consolidated into L3.",
    "ORDER denying [4] Motion to Stay; granting [5] Acme's Motion to Consolidate A1 with L3.",
    "ORDER: The Court consolidates A1 with L3, as provided in Rule 42.",
    "Minute Entry for proceedings held before Judge Ann Lee: A1 consolidated with L3 for trial.",
  )
  expect read(text) == Reading { events: [:consolidation("a1", "l3")] }
  expect read("ORDER: Owing to a conflict, this case is reassigned to Judge Lee until June.")
    == Reading { events: [:new_judge(none, "Judge Lee")] }
}

test "a request or a refusal doesn't choose the lead" {
  aside = each(
    "Acme asks that A1 be the lead case.",
    "The Court declines to make A1 the lead case.",
    "A1 is the lead case once the fee is paid.",
    "The Court declines to order B2 consolidated with lead case A1.",
  )
  expect read("ORDER: A1 is consolidated with L3. {aside}")
    == Reading { events: [:consolidation("a1", "l3")], is_unclear: true }
}

test "another sentence can name the lead plainly" {
  naming = each(
    "L3 is designated the lead case.",
    "The Court designates L3 as the lead case.",
    "All filings shall be made in lead case L3.",
  )
  expect read("ORDER: L3 is consolidated with A1. {naming}")
    == Reading { events: [:consolidation("a1", "l3")] }
}

test "a docket in the heading doesn't move with the one that the order names" {
  expect read("ORDER (B2): A1 is severed from L3.") == Reading { events: [:severance("a1", "l3")] }
}

// Here #102 stands for 1:24-cv-102, and the dockets are 101 to 106.
fn read_federal(text: Str) -> Reading {
  dockets = DocketList.parse(List.filled_by(6, at => "c|1:24-cv-{101 + at}").join("\n"))
  context = Context { dockets, court: "c", mailed_under: "1:24-cv-00101" }
  read_events(in_full(text), context).alone()
}

fn moved(reading: Reading) -> List<Int> {
  reading.events.filter_map(event => (try event.member()).last_bytes(3).to_int())
}

// A sentence that lists 102, 103 and 104. In each spelling, @ stands for the number.
data Listing { frame: Choice, mark: Choice, spellings: [Choice; 3] }

fn Listing.items(self) -> List<Text> {
  spellings = "#@|No. 24-cv-@|Birch v. Acme, #@|#@ (Cole v. Acme, Inc.)|Dale v. Acme Ins., #@"
  List.filled_by(3, at => pick(spellings, @spellings[at]).replace("@", "{102 + at}"))
}

fn Listing.text(self, items: [Text]) -> Text {
  frames = """
    ORDER: Cases LIST are consolidated into #101|ORDER: LIST consolidated with #101|
    ORDER consolidating LIST into #101|ORDER severing LIST|ORDER reassigning LIST to #101|
    ORDER granting motion to sever LIST from #101|ORDER: Lead case #101 is consolidated with LIST
    """
  mark = pick(",|;", @mark)
  list = "{items[..items.size - 1].join("{mark} ")}{pick(" and|{mark} and|{mark}", @mark / 2)} {items[items.size - 1]}"
  pick(frames, @frame).replace("LIST", list)
}

test "every docket in a list moves, however it's punctuated" (listing: Listing) {
  reading = read_federal(listing.text(listing.items()))
  expect moved(reading) == [102, 103, 104] and not reading.is_unclear
}

test "no docket in a list moves if one isn't written in full, and the clerk is told" (
  listing: Listing,
  place: Choice,
  form: Choice,
) {
  forms = """
    -105|–105|105|24cv105|1:24CV105|24-105|cv-105|24 Civ. 105|24 CV 105|No. 105|Dale v. Acme, 24cv105|
    105 (Dale v. Acme)|#105 through #106|#105 thru 106|#105 - #106|#105–106|#105-106|#105-#106|#105/106|
    #105 (Dale v. Acme) through #106|#105 et seq.
    """
  var items = listing.items()
  items.insert(place % 4, pick(forms, form))
  reading = read_federal("{listing.text(items).trim_suffix(".")}. #106 is severed.")
  expect moved(reading) == [106] and reading.is_unclear
}

test "other lists that can't be read whole are left to the clerk" {
  text = each(
    "ORDER consolidating #102 to #104. The lead case is #101.",
    "ORDER consolidating the cases between #102 and #104 into #101.",
    "ORDER consolidating #102 and Cole v. Acme into #101.",
    "ORDER: Cases #102 (the Birch action); #103; and #104 are consolidated into #101.",
    "ORDER: Acme moved to have #102; #103; and #104 consolidated with #101.",
    "ORDER: Briefing is stayed until #102; and #103 are consolidated with #101.",
    "ORDER: #101 is consolidated with #102; and #103.",
    "ORDER severing #102; #103; and #104 is consolidated into #101.",
  )
  expect read_federal(text) == Reading { is_unclear: true }
}

test "a semicolon between two statements doesn't make a list" {
  text = each(
    "ORDER: Discovery is stayed in #104; #102 is consolidated into #101; #103 is severed.",
    "ORDER: #104 is dismissed; #102 and #103 are consolidated into #101; #105 closed.",
    "ORDER: #102 is consolidated into #101; #103; and #105 are consolidated into #105.",
    "ORDER CONSOLIDATING CASES: #102; and #103 are consolidated into #101.",
  )
  reading = read_federal(text)
  expect moved(reading) == [102, 103] and not reading.is_unclear
}

test "a date, a count or a document's number isn't a short form" {
  rest = each(
    "(Dkt. 12)",
    "[12] for trial",
    "on 3/4/2024",
    ", 2024-03-04",
    "through trial",
    ", and 30 days are allowed",
  )
  reading = read_federal("ORDER consolidating #102 to #101 {rest}.")
  expect moved(reading) == [102] and not reading.is_unclear
}

test "every spelling of a deconsolidation severs, in every form of the verb" {
  // Mail may be wrapped at the hyphen.
  stem = "{each("de", "un", "DE", "Un")}{each("", "-", "- ", "\u{2011}")}consolidat"
  text = each(
    "ORDER: A1 is {stem}ed from L3.",
    "Case {stem}ed from L3.",
    "ORDER {stem}ing A1 from L3.",
    "ORDER granting motion to {stem}e A1 from L3.",
    "ORDER: The Court {stem}es A1 from L3.",
  )
  expect read(text) == Reading { events: [:severance("a1", "l3")] }
  expect read("ORDER OF {stem}ion.") == Reading { is_unclear: true }
  expect read("ORDER denying motion to {stem}e A1 from L3.") == Reading {}
  expect read("ORDER setting a schedule for the {stem}ed cases A1 and B2.") == Reading {}
}

test "an order isn't passed over in silence for a word or a prefix before its verb" (
  letters: List<Letter>,
  gap: Choice,
  verb: Choice,
) {
  word = letters.into_text() else panic("letters are text")
  verbs = "consolidated with|severed from|reassigned to|re-assigned to"
  expect read("ORDER: A1 is z{word}{pick("|-| ", gap)}{pick(verbs, verb)} L3.")
    == Reading { is_unclear: true }
}

test "common variants of the plain wording count too" {
  text = each(
    "OPINION & ORDER - A1 is consolidated into L3.",
    "ORDER: IT IS THEREFORE ORDERED that A1 as well as L3 are consolidated into L3.",
    "ORDER: Pursuant to Federal Rule of Civil Procedure 42(a), A1 is consolidated into L3.",
    "ORDER: Pursuant to Rule 42 of the Federal Rules of Civil Procedure, A1 is consolidated into L3.",
    "ORDER: UNITED STATES V. 3M CO., A1, IS CONSOLIDATED INTO L3.",
    "ORDER: A1 is consolidated into L3 under Rule 42, and L3 is the lead case.",
  )
  expect read(text) == Reading { events: [:consolidation("a1", "l3")] }
  expect read("ORDER: Judge Kim recused in L3; case reassigned to Judge Lee.")
    == Reading { events: [:new_judge(none, "Judge Lee")] }
}

test "this case can begin a list" {
  list = each("This case; #102; and #103", "This case, #102 and #103")
  expect moved(read_federal("{list} are consolidated into #104.")) == [101, 102, 103]
  expect moved(read_federal("ORDER: This case, #102, is consolidated into #104.")) == [102]
}

// Words that name L3 as the lead, on a copy that was mailed under L3.
data Naming { form: Choice, subject: Choice }

fn Naming.text(self) -> Text {
  forms = """
    @ is designated the lead case|@ shall be the lead case|@ shall serve as the lead case|
    @ will serve as the lead case|@ will be the lead case|@ will be designated as the lead case|
    @ is deemed the lead case|@ is hereby deemed the lead case for all purposes|
    @ shall serve as lead|the lead case is @|the lead case will be @
    """
  pick(forms, @form).replace("@", pick("L3|Case No. L3|this case|this action, L3,", @subject))
}

test "the lead that an order names leads, in any of the forms and wherever they stand" (
  naming: Naming,
  frame: Choice,
  is_upper: Bool,
) {
  frames = """
    L3 is consolidated with A1. @|L3 is consolidated with A1; @|L3 is consolidated with A1, and @|
    @. L3 is consolidated with A1|A1 and L3 are consolidated. IT IS FURTHER ORDERED that @|
    L3 is consolidated with A1. Discovery is stayed in A1; @|L3 is consolidated with A1 (@)
    """
  text = "ORDER: {pick(frames, frame).replace("@", naming.text())}."

  // "This case" takes the place of the lead's number throughout.
  whole: Text = if naming.text().contains("L3") { text } else { text.replace("L3", "this case") }
  expect read(if is_upper { whole.upper_ascii() } else { whole }, "l3")
    == Reading { events: [:consolidation("a1", "l3")] }
}

test "the lead is the docket after the verb, though another stands before it" {
  expect read("ORDER: L3 is consolidated with A1 (the lead case is this action, L3).", "l3")
    == Reading { events: [:consolidation("a1", "l3")] }
}

test "in a request, a refusal or a condition, no form names the lead, and each is marked" (
  naming: Naming,
  frame: Choice,
) {
  frames = """
    Acme contends that @|The Court declines to order that @|If nobody objects, @|@ once the fee is paid|
    The request that @ is denied|Acme seeks the following; @|@; this is subject to appeal
    """
  expect read(
    "ORDER: L3 is consolidated with A1. {pick(frames, frame).replace("@", naming.text())}.",
    "l3",
  ) == Reading { events: [:consolidation("l3", "a1")], is_unclear: true }
}

test "the same words mean no more than before where they name no lead" {
  aside = each(
    "A1 shall serve the lead case defendants.",
    "Counsel in A1 will serve as lead class counsel.",
    "A1 will not be the lead case.",
    "The lead case will be stayed in A1.",
  )
  expect read("ORDER: A1 is consolidated with L3. {aside}")
    == Reading { events: [:consolidation("a1", "l3")] }

  future = each(
    "A1 will be consolidated with lead case L3.",
    "The lead case will be consolidated with A1.",
    "A1 is consolidated with L3, which will be the lead case.",
  )
  expect read("ORDER: {future}") == Reading { is_unclear: true }
}

test "a request or a refusal chooses no lead, wherever it stands" (
  naming: Naming,
  request: Choice,
  gap: Choice,
) {
  requests = """
    Acme asks that @|Plaintiffs contend that @|Defendants request that @|Acme moved that @|
    Acme proposed that @|Acme argued that @|Acme objects to L3 as the lead case|
    the Court declines to order that @|Acme suggests that, for convenience, @|Acme wants L3 as the lead case|
    the Court refuses to make L3 the lead case|Acme asks that all filings be made in lead case L3|
    Acme's motion to have L3 serve as the lead case is pending|Acme moves to designate L3 as the lead case
    """
  asked = pick(requests, request).replace("@", naming.text())
  reading =
    read("ORDER: L3 is consolidated with A1{pick(".|;|, and|, although", gap)} {asked}.", "l3")

  // In the same clause, the request takes the order with it to the clerk. After a semicolon, words
  // with no verb such as "is" could be the rest of a list, so they're in the same clause too.
  has_own_verb = asked.words().any(word => is_one_of(word, "is be shall will"))
  is_apart = gap % 4 == 0 or gap % 4 == 1 and has_own_verb
  events: List<Event> = if is_apart { [:consolidation("l3", "a1")] } else { [] }
  expect reading == Reading { events, is_unclear: true }
}

test "the court's own words after the verb still choose the lead, as does a request that it grants" {
  rest = each(
    " and designating L3 as the lead case",
    " and directing that all motions be filed in lead case L3",
    ", as Acme asks, with L3 as the lead case",
    " and granting Acme's request that L3 serve as the lead case",
    ". The motion to have L3 designated the lead case is granted",
  )
  expect read("ORDER consolidating L3 with A1{rest}.")
    == Reading { events: [:consolidation("a1", "l3")] }
}

// The reader's indexes aren't proved, so these are words that it looks before, after or inside.
const awkward_words: List<Text> = """
  1:24-cv-1 1:24-cv-2 24-cv-3 1:24-cv-9 1:24-cv-2-4 24-cv -103 103 no.1:24-cv-2 ; ; : : , , . ( ) [ ]
  " # * - – é É de- un- ORDER Notice of Minute Entry by before Judge Lee v. In re Acme Inc. et al.
  this case action No. is are shall will be serve as deemed the lead counsel and through to into with
  from in hereby consolidated consolidating consolidation severed severs reassigned granting motion
  granted asks that if Mar. Civ. Lee. due referred judge well
  """.words()
  .map(word => copy word)

test "no wording crashes the reader, or moves a docket that it doesn't name" (seed: u32) {
  dockets = DocketList.parse("c|1:24-cv-1\nc|1:24-cv-2\nc|1:24-cv-3\nc|1:24-cv-4")
  context = Context { dockets, court: "c", mailed_under: "1:24-cv-00001" }
  var rng = random.new(seed)
  for _ in 0..20 {
    opening = "|Notice of|ORDER:|ORDER: 1:24-cv-2 is consolidated into|Case severed"
    var words = pick(opening, rng.below(1000)).words().map(word => copy word)
    for _ in 0..rng.between(1, 12) {
      at = if rng.chance(0.8) { words.size } else { rng.below(words.size + 1) }
      words.insert(at, awkward_words[rng.below(awkward_words.size)])
    }

    text = words.join(" ")
    for event in read_events(text, context).alone().events {
      for docket in event.leads() + [event.member() else context.mailed_under] {
        expect docket == context.mailed_under
          or text.contains("cv-{docket.cut_text("-0000").1 else "?"}")
      }
    }
  }
}

test "words that follow an order move no other docket, and don't change its lead" (
  order: Choice,
  link: Choice,
  letters: List<Letter>,
  object: Choice,
) {
  orders = """
    ORDER severing #102|ORDER: #102 is severed from #101|ORDER: #102 is consolidated with #101|
    ORDER consolidating #102 with lead case #101|ORDER: #102 is reassigned to lead case #101|
    ORDER consolidating #102 and #103. The lead case is #101. ORDER severing #104
    """
  word = letters.into_text() else panic("letters are text")
  links = "and @ing|, @ing|, and the Clerk shall @|(@|and @ing a copy to|@ to|to @|(@) @ Cases:"
  objects = "#105|#105 and #106|#102 and #105|Birch v. Acme, #105|#102"
  text = pick(orders, order)
  rest = "{pick(links, link).replace("@", "z{word}")} {pick(objects, object)}"
  (alone, reading) = (read_federal(text), read_federal("{text} {rest}."))
  expect reading.events.all(event => alone.events.has(event))
  expect reading.is_unclear or reading == alone
}

test "a docket may be described, and the order may go on about the same ones" {
  text = each(
    "ORDER consolidating #102 (the Birch action) and #103 (the Cole action) into #101.",
    "ORDER consolidating #102 (S.D.N.Y.), #103 [4] into the earliest case, #101.",
    "ORDER consolidating later-filed cases #102 and #103 for discovery and trial with #101.",
    "ORDER: #102 and #103 are consolidated with #101 and shall proceed under #101.",
    "ORDER: #102 and #103 are consolidated with lead case #101, and the Clerk shall close #103.",
    "ORDER consolidating #102 and #103 and designating #101 as the lead case.",
  )
  expect read_federal(text) == read_federal("#102 and #103 are consolidated into #101.")
}

test "half of a list doesn't move if the rest has no number, or has other dashes" {
  text = each(
    "ORDER severing #102 and the Cole action from #101.",
    "ORDER: #102 and the related cases are consolidated into #101.",
    "ORDER severing #102 and 1:24\u{2011}cv\u{2011}103.",
  )
  expect read_federal(text) == Reading { is_unclear: true }
}

test "no docket in a list moves if it ends with a case that can't be read" (
  listing: Listing,
  form: Choice,
  dash: Choice,
) {
  forms = """
    the Dale action|the related cases|all related actions|all other member cases|its companion case|
    any later-filed cases|1:24~cv~105|24~cv~105|1:24~CV~00105~ABC
    """
  last = pick(forms, form).replace("~", pick("\u{2010}|\u{2011}|–|—|\u{2212}", dash))

  // These marks end the list with "and". After a bare comma, the words may describe the last
  // docket.
  text = Listing { ..listing, mark: listing.mark % 4 }.text(listing.items() + [last])
  expect read_federal(text) == Reading { is_unclear: true }
}

test "cases that an order goes on to speak of aren't in its list" {
  rest = each(
    "and the cases are stayed",
    "and the member case closed",
    "and closing the case",
    "and the Clerk closes the case",
  )
  expect read_federal("ORDER consolidating #102 into #101 {rest}.")
    == read_federal("#102 is consolidated into #101.")
}

test "a condition or a limit straight after an order leaves it to the clerk" {
  text = each(
    "ORDER: A1 is consolidated into L3 after the fee is paid.",
    "ORDER: A1 shall be consolidated into L3 absent objection.",
    "ORDER: A1 is severed from L3 as to Count III only.",
  )
  expect read(text) == Reading { is_unclear: true }
}

test "no order that's held back or narrowed by its next words changes who is joined" (
  order: PlainOrder,
  gap: Choice,
  limit: Choice,
) {
  limits = """
    after the fee is paid|only after service|effective after remand|pending payment|absent objection|
    assuming nobody objects|barring an appeal|whenever Acme asks|depending on the appeal|
    as to Count III|only as to Acme|with respect to the claims against Acme|for Count III|
    only for claims 1 and 2|insofar as it concerns Acme|to the extent stated|(entered in error)
    """
  text = "{order.pieces().join(" ")}{pick("|,| for all purposes", gap)} {pick(limits, limit)}."
  expect read(text) == Reading { is_unclear: true }
}

test "those words don't hold back an order where they're about something else" {
  text = each(
    "ORDER: A1 is consolidated into L3, and answers are due 21 days after service.",
    "ORDER: A1 is consolidated into L3 and all pending deadlines are stayed.",
    "ORDER: Discovery is stayed in B2 pending appeal; A1 is consolidated into L3.",
  )
  expect read(text) == Reading { events: [:consolidation("a1", "l3")] }
}

test "an order in words that aren't understood is marked" {
  text = each(
    "ORDER: A1 is therefore severed.",
    "ORDER: The Court has consolidated A1 with L3.",
    "ORDER: Case re-assigned to Judge Lee.",
    "ORDER denying motion to stay and consolidating A1 into L3.",
    "ORDER denying motion to sever and consolidating A1 into L3.",
  )
  expect read(text) == Reading { is_unclear: true }
}

test "no verb of an order is passed over, whatever is around it" (
  letters: List<Letter>,
  frame: Choice,
  verb: Choice,
) {
  frames = """
    A1 is ~ @ed|A1 is ~ ~ @ed today|A1 ~ @ed from L3|A1 ~ @ed|The Court ~ @ed A1|
    The Court ~ @ed this case|A1 is “@ed”|A1 is @ed!|A1 is @ed.Signed by Judge Lee|
    A1 ~-@ed with L3|The Court is re-@ing A1|The Clerk shall re-@e A1|
    The motion to ~ is denied, and the Clerk shall @e A1|
    The Clerk shall @e A1, and the motion to ~ is denied|denying motion to ~ and @ing A1|
    denying motion to ~ and directing @ion of A1
    """
  word = letters.into_text() else panic("letters are text")
  text = pick(frames, frame)
    .replace("~", "z{word}")
    .replace("@", pick("consolidat|sever|reassign", verb))
    .replace("severe ", "sever ")
    .replace("reassigne ", "reassign ")
    .replace("severion", "severance")
    .replace("reassignion", "reassignment")
  expect read("ORDER: {text}.") == Reading { is_unclear: true }
}

test "an adjective or a plain denial still isn't marked" {
  text = each(
    "ORDER: Answers are due in the consolidated action.",
    "ORDER: The Consolidated Amended Complaint is dismissed.",
    "ORDER on the consolidated and amended complaint.",
    "ORDER denying motion to stay and motion to sever A1.",
    "ORDER denying motion to sever and reassign A1.",
    "ORDER: The motion to consolidate A1 and B2 is denied.",
  )
  expect read(text) == Reading {}
}

test "the court's heading isn't taken for a party's, or a draft's for the court's" {
  expect read("MEMORANDUM DECISION AND ORDER: A1 is consolidated into L3.")
    == Reading { events: [:consolidation("a1", "l3")] }
  heading = each("LETTER ORDER", "ORDER (PROPOSED)", "Plaintiffs' Draft Order")
  expect read("{heading}. A1 is consolidated into L3.") == Reading { is_unclear: true }
}

test "whatever the heading, a court's order is never missed, and a party's is never obeyed" (
  order: PlainOrder,
  heading: Choice,
  is_court: Bool,
  is_upper: Bool,
) {
  courts = """
    Memorandum Decision and Order|Memorandum Decision|Memorandum Endorsement|Memorandum of Opinion|
    Memorandum - Order|Letter Order|Report and Order|Stipulation and Agreed Order|
    Stipulation of Consolidation and Order|Motion Hearing held before Judge Lee|Sua Sponte Order|
    First Amended Case Management Order|Order adopting proposed schedule
    """
  parties = """
    Order (Proposed)|Order [Proposed]|Draft Order|Acme's Unsigned Order|Notice of Lodging Order|
    Lodged Order|Stipulation and Proposed Order|Memorandum opposing Order|Motion for Order|
    Notice of Consolidation filed by Acme|Consolidation requested by Acme|Order (Draft)
    """
  text =
    "{pick(if is_court { courts } else { parties }, heading)}. {order.pieces()[1..].join(" ")}."
  reading = read(if is_upper { text.upper_ascii() } else { text })
  expect if is_court {
    reading.events == [order.event()] or reading == Reading { is_unclear: true }
  } else {
    reading.events.is_empty()
  }
}

test "a judge isn't shown if the court declines to reassign the case" {
  expect read("ORDER: The Court declines to order this case reassigned to Judge Lee.")
    == Reading { is_unclear: true }
}

test "no request or refusal gives a case a new judge" (request: Choice, subject: Choice) {
  requests = """
    The Court declines to order @|The Court refuses to have @|Acme moved to have @|Acme wants @|
    Acme asks to have @|Acme seeks to have @|Acme's motion to have @|Acme objects to having @
    """
  asked = pick(requests, request).replace("@", pick("this case|A1|Birch v. Acme, A1,", subject))
  expect read("ORDER: {asked} reassigned to Judge Lee.") == Reading { is_unclear: true }
}

// A sentence that reassigns 102, up to its last "to". It has only what README.md allows there.
data Route { verb: Choice, from: Choice }

fn Route.pieces(self) -> List<Text> {
  verbs = """
    ORDER: #102 is reassigned|ORDER reassigning #102|ORDER reassigning Case No. #102 (ABC)|
    ORDER granting motion to reassign member case Birch v. Acme, Inc., #102,|
    ORDER REASSIGNING CASE: #102 shall be reassigned|ORDER severing #102 and reassigning it
    """
  [pick(verbs, @verb), pick("|from #101|from the lead case, Alder v. Acme, #101,", @from)]
}

const new_leads = """
  to #105|to lead case #105|to the new lead case, #105|into Civil Action No. #105|
  to In re Acme Litigation (#105)|under the lead docket: #105
  """

test "a reassignment gives a new lead if only the listed words stand before it" (
  route: Route,
  lead: Choice,
  rest: Choice,
) {
  rests = "| for all purposes| (Judge Lee)|, before Judge Lee|. The judge is unchanged"
  reading = read_federal("{route.pieces().join(" ")} {pick(new_leads, lead)}{pick(rests, rest)}.")
  expect reading.events.last() is some(:new_lead("1:24-cv-00102", _, "1:24-cv-00105"))
  expect not reading.is_unclear
}

test "any other word before a new lead leaves the reassignment to the clerk" (
  route: Route,
  lead: Choice,
  letters: List<Letter>,
  place: Choice,
) {
  word = letters.into_text() else panic("letters are text")
  (to, target) = pick(new_leads, lead).cut(' ')
  var pieces = route.pieces() + [copy to, target else ""]
  pieces.insert(1 + place % 3, "z{word},")
  expect read_federal(pieces.join(" ")) == Reading { is_unclear: true }
}

test "a change of judge never changes who is joined, or chooses another sentence's lead" (
  route: Route,
  change: Choice,
  docket: Choice,
  is_upper: Bool,
) {
  changes = """
    as related to @|as a related case to @|to the judge handling @|to the judge presiding over @|
    to the judge assigned to @|to the magistrate hearing @|to the chambers that heard @|
    to the lead case's judge, @|to Judge Lee, who has @|to Judge Lee as related to @|
    to the @ judge|to the @ (Cole v. Acme) judge for trial|to the @ magistrate judge|
    with #103 to the judge who has @|to the same judge as @
    """
  target = pick(changes, change).replace("@", pick("#105|lead case #105|this case", docket))
  text = "{route.pieces().join(" ")} {target}. {each("", "#104 and #106 are consolidated.")}"
  expect read_federal(if is_upper { text.upper_ascii() } else { text })
    == Reading { is_unclear: true }
}

// Each of these abbreviations is beside its word. README.md lists them.
const shortened = """
  Jan. January|Feb. February|Mar. March|Apr. April|Jun. June|Jul. July|Aug. August|Sep. September|
  Sept. September|Oct. October|Nov. November|Dec. December|Mr. Mister|Mrs. Mistress|Ms. Miz|
  Dr. Doctor|Pharm. Pharmaceutical|Sec. Securities|Litig. Litigation|Assn. Association|
  Bros. Brothers|Dept. Department|Ins. Insurance|Mfg. Manufacturing|Nat. National|St. Saint|
  Univ. University|Fed. Federal
  """

// Sentences with a word at @, and the dockets that each moves.
const frames_for_a_word: List<(Text, List<Int>)> = [
  ("ORDER: #102 is severed effective @ 15 unless Acme objects", []),
  ("ORDER: #102 is severed effective @ 15", [102]),
  ("ORDER: #102 is severed at the request of @ Birch; this is subject to appeal", []),
  ("ORDER: If Acme and @ Birch agree, #102 is severed", []),
  ("ORDER: #104 is consolidated into #101 (In re Acme @) once the fee is paid", []),
  ("ORDER severing #102, Birch v. Acme @ Holdings, and #103", [102, 103]),
  ("ORDER: #102 and @ Cole v. Acme, #103, are severed", [102, 103]),
  ("ORDER severing #102, Birch v. Acme @ Holdings, and all related cases", []),
]

test "a listed abbreviation never hides a condition, or part of a list" (
  word: Choice,
  frame: Choice,
  is_upper: Bool,
) {
  (text, dockets) = frames_for_a_word[frame % frames_for_a_word.size]
  for spelling in pick(shortened, word).words() {
    whole = "{text.replace("@", if is_upper { spelling.upper_ascii() } else { spelling })}."
    reading = read_federal(whole)
    expect moved(reading) == dockets and reading.is_unclear == dockets.is_empty()
  }
}

test "a sentence is read as if its abbreviation were written in full, whatever is against it" (
  word: Choice,
  frame: Choice,
  before: Choice,
) {
  frames = frames_for_a_word.map(it => it.0) + [
    "ORDER: @ of Utah v. Acme, #102, is severed",
    "ORDER: Effective @ 4, 2024, #102 and #103 are reassigned to Judge Lee",
  ]
  text = frames[frame % frames.size].replace("@", "{pick("|\"|“|[|mid-|15-|Acme/|—", before)}@")
  (short, some(full)) = pick(shortened, word).cut(' ') else panic("it has two words")
  expect read_federal("{text.replace("@", short)}.") == read_federal("{text.replace("@", full)}.")
}

test "the words before a docket's number may be shortened too" {
  kind = each("Civ. No.", "Civil No.", "Civ. Action", "Dkt. No.", "Dkt.", "Docket")
  order = each("@#102 is severed.", "#102 is reassigned to @#105.")
  expect read_federal("ORDER: {order.replace("@", "{kind} ")}")
    == read_federal("ORDER: {order.replace("@", "")}")
}

test "no full stop ends a sentence inside a pair of brackets" (
  letters: List<Letter>,
  aside: Choice,
) {
  word = letters.into_text() else panic("letters are text")
  asides = "(Birch v. @ Corp.)|(Birch v. @)|(Birch v. @ (Utah) @ Holdings)|(Birch v. Acme (@) @)"
  text = "ORDER severing #102 {pick(asides, aside).replace("@", "Z{word}.")}"
  expect read_federal("{text} unless Acme objects.") == Reading { is_unclear: true }
  expect read_federal("{text} and #103. Trial is stayed if Acme appeals.")
    == read_federal("ORDER severing #102 and #103.")
}

test "any other full stop ends a sentence, even after a bracket that has no pair" {
  text = each(
    "#102 is severed (see above. Trial is stayed if Acme appeals.",
    "#102 is severed. 2) Trial is stayed (if Acme appeals).",
    "#102 is severed (see above. Trial is stayed (if Acme appeals).",
    "#102 is severed on 15 May. If Acme appeals, trial is stayed.",
    "#102 is severed on the motion of Réal. If Acme appeals, trial is stayed.",
    "#102 is severed, as Acme's. If Acme appeals, trial is stayed.",
    "The Court severs #102-MS. If Acme appeals, trial is stayed.",
  )
  expect read_federal("ORDER: {text}") == read_federal("ORDER: #102 is severed.")
}

test "a full stop in brackets still ends a judge's name, and is no part of a docket" {
  expect read("ORDER (Case reassigned to Judge Ann B. Lee{each(".", ". Judge Kim is off.")})")
    == Reading { events: [:new_judge(none, "Judge Ann B. Lee")] }
  expect read("ORDER (A1 is severed from {each("L3.", "\"L3\".", "(L3).")})")
    == Reading { events: [:severance("a1", "l3")] }
}

table Deed      | kind: Str | sentence: Str                           | asked: Str       | noun: Str {
  consolidation | "join"    | "#104 is consolidated into #101."       | "consolidate"    | "CONSOLIDATION"
  severance     | "leave"   | "#102 is severed."                      | "sever"          | "SEVERANCE"
  undoing       | "leave"   | "#103 is deconsolidated."               | "de-consolidate" | "DECONSOLIDATION"
  new_judge     | "assign"  | "Case reassigned to Judge Lee."         | "reassign"       | "REASSIGNMENT"
  new_lead      | "assign"  | "#105 is reassigned to lead case #106." | "reassign"       | "REASSIGNMENT"
}

type Deeds = List<Deed> where 1 <= it.size <= 3

test "a first sentence that names no case is marked exactly if the rest leaves an action undone" (
  announced: Deeds,
  done: Deeds,
  frame: Choice,
) {
  frames = """
    ORDER granting motion to VERBS|ORDER granting [12] Motion to VERBS (Dkt. 112)|ORDER OF NOUNS|
    ORDER: The motion to VERBS is granted|NOTICE OF NOUNS|ORDER on NOUNS of the consolidated cases
    """
  first = pick(frames, frame)
    .replace("VERBS", announced.map(it => it.asked).join(" and "))
    .replace("NOUNS", announced.map(it => it.noun).join(" AND "))
  rest = done.map(it => it.sentence).join(" ")
  expect read_federal("{first}. {rest}") == Reading {
    events: read_federal("ORDER. {rest}").events,
    is_unclear: announced.any(wanted => not done.any(it => it.kind == wanted.kind)),
  }
}

test "a first sentence that names a case is never passed over" (
  announced: Deed,
  done: Deeds,
  name: Choice,
  frame: Choice,
) {
  names = """
    Birch v. Acme|In re Acme Litigation|BIRCH V. ACME|the Birch action|the Acme Pharm. case|24cv109|
    24 Civ. 109|Case No. 109|109
    """
  frames =
    "ORDER granting motion to VERB @|ORDER: The motion to VERB @ is granted|ORDER: @ is VERBed"
  first = pick(frames, frame)
    .replace("@", pick(names, name))
    .replace("VERBed", "{announced.asked.trim_suffix("e")}ed")
    .replace("VERB", announced.asked)
  rest = ([announced] + done).map(it => it.sentence).join(" ")
  expect read_federal("{first}. {rest}")
    == Reading { events: read_federal("ORDER. {rest}").events, is_unclear: true }
}

test "a count, a date or a document's number in a title names no case" {
  title = each(
    "ORDER SEVERING 2 CASES",
    "ORDER granting motion to sever [12]",
    "ORDER SEVERING CASE 3/4/2024",
    "CASE MANAGEMENT ORDER NO. 3: SEVERANCE",
    "Order Severing the Member Case",
    "ORDER severing the member case",
  )
  expect read_federal("{title}. #102 is severed.") == read_federal("#102 is severed.")
}

const judges = "Judge Ann Lee|the Hon. Ann B. Lee|U.S. District Judge Lee"

const second_judges = """
  and referred to Magistrate Judge Bo Kim for all pretrial proceedings|due to Judge Kim's recusal|
  and the motion is referred to Judge Kim|, owing to Judge Kim's leave|(with thanks to Judge Kim)|
  , with a copy to Judge Kim and to Judge Roe
  """

test "a judge who's named later never takes the new judge's place" (
  route: Route,
  judge: Choice,
  second: Choice,
  is_upper: Bool,
) {
  start = "{route.pieces().join(" ")} to {pick(judges, judge)}"
  [alone, whole] = ["{start}.", "{start} {pick(second_judges, second)}."].map(
    text => read_federal(if is_upper { text.upper_ascii() } else { text })
  ) else panic("there are two")
  expect alone.events.last() is some(:new_judge(_, name)) and name.lower_ascii().ends_with(" lee")
  expect whole == alone
}

test "with two judges, any other word before the first leaves the sentence to the clerk" (
  route: Route,
  judge: Choice,
  second: Choice,
  letters: List<Letter>,
) {
  word = letters.into_text() else panic("letters are text")
  aside = each("z{word}", "from Judge Roe", "due to Judge Roe's z{word}")
  start = "{route.pieces().join(" ")} {aside} to {pick(judges, judge)}"
  expect read_federal("{start} {pick(second_judges, second)}.") == Reading { is_unclear: true }
}

test "a second verb's judge doesn't take the first one's place" {
  rest = "to Judge Lee and the referral is reassigned to Judge Kim."
  expect read("ORDER: B2 is reassigned {rest}")
    == Reading { events: [:new_judge("b2", "Judge Lee")] }
  expect read("ORDER: B2 is reassigned at random {rest}") == Reading { is_unclear: true }

  // Here B2 stands before the second verb, among other words.
  expect read("ORDER reassigning B2 {rest}") == Reading { is_unclear: true }
}

test "other words may stand before a judge who's the only one after the verb" {
  text = each(
    "Case is reassigned due to a conflict to Judge Lee.",
    "Case reassigned and referred to Judge Lee.",
    "Case is reassigned at random to Judge Lee, and all papers go to Judge Lee.",
    "ORDER: Due to Judge Kim's recusal, this case is reassigned at random to Judge Lee.",
  )
  expect read(text) == Reading { events: [:new_judge(none, "Judge Lee")] }
}

test "the second judge isn't shown because the new one isn't named, or isn't recognised" {
  text = each(
    "Case is reassigned due to Judge Kim's recusal.",
    "Case reassigned to Ann Lee owing to the Hon. Bo Kim's leave.",
    "Case reassigned to visiting Judge Lee and referred to Magistrate Judge Kim.",
  )
  expect read(text) == Reading { is_unclear: true }
}

test "a reassignment with no \"is\" is left to the clerk too, and isn't lost" {
  text = each(
    "Case reassigned due to Judge Kim's recusal to Judge Lee.",
    "ORDER: A1 reassigned because related to L3.",
    "ORDER: A1 is severed and reassigned due to Judge Kim's recusal to Judge Lee.",
  )
  expect read(text) == Reading { is_unclear: true }
}

test "whatever follows a bare \"reassigned\", the clerk is told that it goes somewhere" (
  subject: Choice,
  letters: List<Letter>,
  target: Choice,
) {
  word = letters.into_text() else panic("letters are text")
  start = pick("Case|ORDER:|ORDER: A1|ORDER: This action|ORDER: A1 and B2|ORDER: Cases", subject)
  rest = pick("L3|the judge handling L3|Judge Lee|Judge Lee and referred to Judge Kim", target)
  expect read("{start} reassigned z{word} to {rest}.") == Reading { is_unclear: true }
}

test "\"reassigned\" may still only describe a case" {
  text = each(
    "ORDER: Papers in the reassigned action go to Judge Lee.",
    "ORDER: Reassigned cases keep their dates, and papers go to Judge Lee.",
    "ORDER: Cases reassigned last week keep their dates.",
  )
  expect read(text) == Reading {}
}
