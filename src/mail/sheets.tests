test "a table may be separated by commas, bars or tabs" {
  table = each(
    "\"Seq. No.\",Filed,Document,Docket Text\r\n7,1 May,3,\"ANSWER, by\r\nAcme\"\r\n\r\nEnd\r\n",
    "| Docket Text | Doc # | Sequence |\n|---|---|---|\n| ANSWER, by Acme | 3 | 7 |\n",
    "filing_sequence\tdocument_number\tdescription\n7\t3\tANSWER, by Acme",
  )
  expect Sheet.parse("\u{feff}Court: NYSD\nCase: 1:24-cv-1\n\n{table}") == Sheet {
    heading: Fields { court: "nysd", docket: "1:24-cv-00001" },
    rows: [Row { fields: Fields { sequence: 7, document: [3] }, text: "ANSWER, by Acme" }],
  }
}

test "a sheet with no table is about one entry" {
  sheet = Sheet.parse("Sequence: 7\nDocket Text: ANSWER")
  expect sheet.row_for(Fields { document: [3] })?.text == "ANSWER"
  expect sheet.row_for(Fields { sequence: 8 }) is none
}

test "a row is used only if no other could be the notice's" {
  sheet = Sheet.parse("Sequence,Document,Text\n7,3,a\n8,4,b\n8,5,c\n9,3,d")
  expect sheet.row_for(Fields { sequence: 7 })?.text == "a"
  expect sheet.row_for(Fields { document: [4] })?.text == "b"
  expect sheet.row_for(Fields { sequence: 8, document: [5] })?.text == "c"
  expect sheet.row_for(each(Fields {}, Fields { sequence: 8 }, Fields { document: [3] })) is none
}

test "a row's text isn't cut short at a comma, or at the end of its line" {
  row = each("7,3,A1 and B2, C3", "7,3,\"A1 and B2,\"\n,,C3")
  expect Sheet.parse("Sequence,Document,Text\n{row}").rows.map(it => it.text) == ["A1 and B2, C3"]
}

type Gap = space | separator | new_line

test "a row's text is read whole, whatever is between its words" (gaps: List<Gap>, is_last: Bool) {
  mark = each(",", "|", "\t")
  (before, after) = if is_last { (mark, "") } else { ("", mark) }
  var written = "w", text = "w"
  for gap in gaps {
    written.add(match gap {
      :space => " w"
      :separator => "{mark} w"
      :new_line => "{after}\n{mark}{before}w"
    })

    text.add(if gap == :separator { "{mark.trim()} w" } else { " w" })
  }

  // The document is on the row's first line.
  (first, rest) = "{written}{after}".cut('\n')
  table = if is_last {
    "Seq{mark}Doc{mark}Text\n7{mark}3{mark}{written}"
  } else {
    "Seq{mark}Text{mark}Doc\n7{mark}{first}3\n{rest else ""}"
  }

  expect Sheet.parse(table).rows == [Row { fields: Fields { sequence: 7, document: [3] }, text }]
}

test "a row with no document isn't the row of a notice that has one" {
  expect Sheet.parse("Sequence,Document,Text\n15,,Case severed.").row_for(Fields { document: [2] })
    is none
}

type Document = Int where 1 <= it <= 3

test "a notice with no sequence number gets only the one row for its document" (
  documents: List<Document?>,
  wanted: Document,
) {
  var table = "Sequence,Document,Text\n"
  for at, document in documents { table.add("{at},{document.map(it => "{it}") else ""},x\n") }

  row = Sheet.parse(table).row_for(Fields { document: [wanted] })
  expect row?.fields.sequence
    == if documents.count(it => it == wanted) == 1 { documents.find(wanted) } else { none }
}

test "a stamp in any cell of a row is part of its text, once" {
  row = each(
    "7,3,Case severed. Filed in error,Public",
    "7,3,Case severed.,Filed  in error",
    "7,Filed in error,Case severed.,",
  )
  expect Sheet.parse("Sequence,Document,Text,Status\n{row}").rows.map(it => it.text)
    == ["Case severed. Filed in error"]
}
