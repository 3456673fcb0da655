// A list moves whole or not at all.
import ../shorthand { Choice, pick }
import ./reading { Reading, moved, read_federal }

// A sentence that lists 102, 103 and 104. In each spelling, @ stands for the number.
data Listing { frame: Choice, mark: Choice, spellings: [Choice; 3] }

fn Listing.items(self) -> List<Text> {
  spellings = "#@|No. 24-cv-@|Birch v. Acme, #@|#@ (Cole v. Acme, Inc.)|Dale v. Acme Ins., #@"
  List.filled_by(3, at => pick(spellings, @spellings[at]).replace("@", "{102 + at}"))
}

fn Listing.text(self, items: [Text]) -> Text {
  frames = """
    ORDER: Cases LIST are consolidated into #101|ORDER: LIST consolidated with #101|
    ORDER consolidating LIST into #101|ORDER severing LIST|ORDER reassigning LIST to #101|
    ORDER granting motion to sever LIST from #101|ORDER: Lead case #101 is consolidated with LIST
    """
  mark = pick(",|;", @mark)
  list = "{items[..items.size - 1].join("{mark} ")}{pick(" and|{mark} and|{mark}", @mark / 2)} {items[items.size - 1]}"
  pick(frames, @frame).replace("LIST", list)
}

test "every docket in a list moves, however it's punctuated" (listing: Listing) {
  reading = read_federal(listing.text(listing.items()))
  expect moved(reading) == [102, 103, 104] and not reading.is_unclear
}

test "this case can begin a list" {
  list = each("This case; #102; and #103", "This case, #102 and #103")
  expect moved(read_federal("{list} are consolidated into #104.")) == [101, 102, 103]
  expect moved(read_federal("ORDER: This case, #102, is consolidated into #104.")) == [102]
}

test "a semicolon between two statements doesn't make a list" {
  text = each(
    "ORDER: Discovery is stayed in #104; #102 is consolidated into #101; #103 is severed.",
    "ORDER: #104 is dismissed; #102 and #103 are consolidated into #101; #105 closed.",
    "ORDER: #102 is consolidated into #101; #103; and #105 are consolidated into #105.",
    "ORDER CONSOLIDATING CASES: #102; and #103 are consolidated into #101.",
  )
  reading = read_federal(text)
  expect moved(reading) == [102, 103] and not reading.is_unclear
}

test "a date, a count or a document's number isn't a short form" {
  rest = each(
    "(Dkt. 12)",
    "[12] for trial",
    "on 3/4/2024",
    ", 2024-03-04",
    "through trial",
    ", and 30 days are allowed",
  )
  reading = read_federal("ORDER consolidating #102 to #101 {rest}.")
  expect moved(reading) == [102] and not reading.is_unclear
}

test "no docket in a list moves if one isn't written in full, and the clerk is told" (
  listing: Listing,
  place: Choice,
  form: Choice,
) {
  forms = """
    -105|–105|105|24cv105|1:24CV105|24-105|cv-105|24 Civ. 105|24 CV 105|No. 105|Dale v. Acme, 24cv105|
    105 (Dale v. Acme)|#105 through #106|#105 thru 106|#105 - #106|#105–106|#105-106|#105-#106|#105/106|
    #105 (Dale v. Acme) through #106|#105 et seq.
    """
  var items = listing.items()
  items.insert(place % 4, pick(forms, form))
  reading = read_federal("{listing.text(items).trim_suffix(".")}. #106 is severed.")
  expect moved(reading) == [106] and reading.is_unclear
}

test "other lists that can't be read whole are left to the clerk" {
  text = each(
    "ORDER consolidating #102 to #104. The lead case is #101.",
    "ORDER consolidating the cases between #102 and #104 into #101.",
    "ORDER consolidating #102 and Cole v. Acme into #101.",
    "ORDER: Cases #102 (the Birch action); #103; and #104 are consolidated into #101.",
    "ORDER: Acme moved to have #102; #103; and #104 consolidated with #101.",
    "ORDER: Briefing is stayed until #102; and #103 are consolidated with #101.",
    "ORDER: #101 is consolidated with #102; and #103.",
    "ORDER severing #102; #103; and #104 is consolidated into #101.",
  )
  expect read_federal(text) == Reading { is_unclear: true }
}

test "half of a list doesn't move if the rest has no number, or has other dashes" {
  text = each(
    "ORDER severing #102 and the Cole action from #101.",
    "ORDER: #102 and the related cases are consolidated into #101.",
    "ORDER severing #102 and 1:24\u{2011}cv\u{2011}103.",
  )
  expect read_federal(text) == Reading { is_unclear: true }
}

test "no docket in a list moves if it ends with a case that can't be read" (
  listing: Listing,
  form: Choice,
  dash: Choice,
) {
  forms = """
    the Dale action|the related cases|all related actions|all other member cases|its companion case|
    any later-filed cases|1:24~cv~105|24~cv~105|1:24~CV~00105~ABC
    """
  last = pick(forms, form).replace("~", pick("\u{2010}|\u{2011}|–|—|\u{2212}", dash))

  // These marks end the list with "and". After a bare comma, the words may describe the last
  // docket.
  text = Listing { ..listing, mark: listing.mark % 4 }.text(listing.items() + [last])
  expect read_federal(text) == Reading { is_unclear: true }
}

test "cases that an order goes on to speak of aren't in its list" {
  rest = each(
    "and the cases are stayed",
    "and the member case closed",
    "and closing the case",
    "and the Clerk closes the case",
  )
  expect read_federal("ORDER consolidating #102 into #101 {rest}.")
    == read_federal("#102 is consolidated into #101.")
}
