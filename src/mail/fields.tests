fn read_text(text: Str) -> (Fields, Text) {
  var fields = Fields {}
  docket_text = fields.read_lines(text)
  (fields, docket_text)
}

test "fields are found by their labels, and the docket text runs to the footer" {
  text = """
    Notice of Electronic Filing
    Court:  NYSD
    Case Name: Alder v. Acme
    CASE NO.: 1:24-cv-101-ABC Alder v. Acme
    Filing Sequence Number: 0040
    Document Number: #12-1

    Docket Text:
    ORDER about lead
    case number: 1:24-cv-5.

    A second paragraph.

    1:24-cv-101-ABC Notice has been electronically mailed to:
    Document Number: 3
    """
  expect read_text(text)
    == (
      Fields { court: "nysd", docket: "1:24-cv-00101", sequence: 40, document: [12, 1] },
      "ORDER about lead case number: 1:24-cv-5. A second paragraph.",
    )
}

test "a field may follow the docket text" {
  expect read_text("Docket Text: ANSWER\nSequence: 4") == (Fields { sequence: 4 }, "ANSWER")
}

test "an entry may have no document" {
  expect parse_document(each("No document attached", "none")) == []
  expect parse_document("7 (No document attached)") == [7]
}

test "a field that's malformed, or has two values, is a flaw" {
  text = each(
    "Sequence: -4",
    "Sequence: 99999999999999999999",
    "Sequence: 4 or 5",
    "Document: 1-",
    "Case Number: pending",
    "Sequence: 4\nSeq: 5",
  )
  expect read_text(text) fails Flaw { .. }
  expect read_text("Sequence: 4\nSeq: 04").0.sequence == 4
}

test "an order isn't cut short by a line that begins as a label does, or that the footer is on" {
  expect read_text("Docket Text: Minute Entry before the\nCourt:\nA1 is severed.")
    == (Fields {}, "Minute Entry before the Court: A1 is severed.")
  expect read_text(
    "Docket Text: ORDER.\nA1 is severed. Notice has been electronically mailed to:"
  ).1 == "ORDER. A1 is severed."
}

const order_words: List<Text> = """
  ORDER of the Court: A1 is joined to lead case: L3, with docket: B2, and this text: Acme may object.
  """.words()
  .map(word => copy word)

test "a docket text is read whole, wherever its lines break" (breaks: [Bool; 21]) {
  var text = "Docket Text:"
  for at, word in order_words + ["L3 Notice has been electronically mailed to: Ann"] {
    text.add("{if breaks[at] or at == order_words.size { "\n" } else { " " }}{word}")
  }

  expect read_text(text) == (Fields {}, order_words.join(" "))
  expect read_text(text.replace("\nL3 Notice", " L3 Notice")) == read_text(text)
}

test "the footer's docket is left out, but not the last docket of an order" {
  ending = each("B2", "B2 L3")
  expect read_text(
    "Docket Text: ORDER severing A1 and {ending} Notice has been delivered by other means"
  ).1 == "ORDER severing A1 and B2"
}
