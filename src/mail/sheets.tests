test "a table may be separated by commas, bars or tabs" {
  table = each(
    "\"Seq. No.\",Filed,Document,Docket Text\r\n7,1 May,3,\"ANSWER, by\r\nAcme\"\r\n\r\nEnd\r\n",
    "| Docket Text | Doc # | Sequence |\n|---|---|---|\n| ANSWER, by Acme | 3 | 7 |\n",
    "filing_sequence\tdocument_number\tdescription\n7\t3\tANSWER, by Acme",
  )
  expect Sheet.parse("\u{feff}Court: NYSD\nCase: 1:24-cv-1\n\n{table}") == Sheet {
    heading: Fields { court: "nysd", docket: "1:24-cv-00001" },
    rows: [Row { fields: Fields { sequence: 7, document: [3] }, text: "ANSWER, by Acme" }],
  }
}

test "a sheet with no table is about one entry" {
  sheet = Sheet.parse("Sequence: 7\nDocket Text: ANSWER")
  expect sheet.row_for(Fields { document: [3] })?.text == "ANSWER"
  expect sheet.row_for(Fields { sequence: 8 }) is none
}

test "a row is used only if no other could be the notice's" {
  sheet = Sheet.parse("Sequence,Document,Text\n7,3,a\n8,4,b\n8,5,c\n9,3,d")
  expect sheet.row_for(Fields { sequence: 7 })?.text == "a"
  expect sheet.row_for(Fields { document: [4] })?.text == "b"
  expect sheet.row_for(Fields { sequence: 8, document: [5] })?.text == "c"
  expect sheet.row_for(each(Fields {}, Fields { sequence: 8 }, Fields { document: [3] })) is none
}

test "a row's text isn't cut short at a comma, or at the end of its line" {
  row = each("7,3,A1 and B2, C3", "7,3,\"A1 and B2,\"\n,,C3")
  expect Sheet.parse("Sequence,Document,Text\n{row}").rows.map(it => it.text_with_stamp())
    == ["A1 and B2, C3"]
}

type Gap = space | separator | new_line

test "a row's text is read whole, whatever is between its words" (gaps: List<Gap>, is_last: Bool) {
  mark = each(",", "|", "\t")
  (before, after) = if is_last { (mark, "") } else { ("", mark) }
  var written = "w", text = "w"
  for gap in gaps {
    written.add(match gap {
      :space => " w"
      :separator => "{mark} w"
      :new_line => "{after}\n{mark}{before}w"
    })

    text.add(if gap == :separator { "{mark.trim()} w" } else { " w" })
  }

  // The document is on the row's first line.
  (first, rest) = "{written}{after}".cut('\n')
  table = if is_last {
    "Seq{mark}Doc{mark}Text\n7{mark}3{mark}{written}"
  } else {
    "Seq{mark}Text{mark}Doc\n7{mark}{first}3\n{rest else ""}"
  }

  expect Sheet.parse(table).rows == [Row { fields: Fields { sequence: 7, document: [3] }, text }]
}

test "a row with no document isn't the row of a notice that has one" {
  expect Sheet.parse("Sequence,Document,Text\n15,,Case severed.").row_for(Fields { document: [2] })
    is none
}

type Document = Int where 1 <= it <= 3

test "a notice with no sequence number gets only the one row for its document" (
  documents: List<Document?>,
  wanted: Document,
) {
  var table = "Sequence,Document,Text\n"
  for at, document in documents { table.add("{at},{document.map(it => "{it}") else ""},x\n") }

  row = Sheet.parse(table).row_for(Fields { document: [wanted] })
  expect row?.fields.sequence
    == if documents.count(it => it == wanted) == 1 { documents.find(wanted) } else { none }
}

test "a stamp in any cell of a row is part of its text, once" {
  row = each(
    "7,3,Case severed. Filed in error,Public",
    "7,3,Case severed.,Filed  in error",
    "7,Filed in error,Case severed.,",
  )
  expect Sheet.parse("Sequence,Document,Text,Status\n{row}").rows.map(it => it.text_with_stamp())
    == ["Case severed. Filed in error"]
}

type Separator = comma | bar | tab
type Layout = text_last | text_between | with_status

data Table { separator: Separator, layout: Layout, is_crlf: Bool }

table Separator.mark(self) -> Str {
  :comma => ","
  :bar   => "|"
  :tab   => "\t"
}

// Reads a table that has a row with the text "w", then these lines, and then a row with "z". In the
// lines, ~ stands for the separator.
fn Table.texts(self, lines: [Text]) -> List<Text> {
  (columns, first, last) = match @layout {
    :text_last => ("Seq~Doc~Text", "7~3~w", "8~4~z")
    :text_between => ("Seq~Text~Doc", "7~w~3", "8~z~4")
    :with_status => ("Seq~Doc~Text~Status", "7~3~w~Public", "8~4~z~Public")
  }

  all: List<Text> = [columns, first] + lines + [last]
  sheet = all.join(if @is_crlf { "\r\n" } else { "\n" }).replace("~", @separator.mark())
  Sheet.parse(sheet).rows.map(row => row.text_with_stamp())
}

// A line of a row after its first. It has fewer cells than any of the tables.
type Indent = Int where 0 <= it <= 30
type NextLine = indented(Indent) | tabbed(Indent) | in_second_cell | with_comma | ending_in_comma

fn NextLine.written(self, words: Str) -> Text {
  match self {
    :indented(size) => "{" ".repeat(size)}{words}"
    :tabbed(size) => "{"\t".repeat(size)}{words}"
    :in_second_cell => "~{words}"
    :with_comma => "{words}, v"
    :ending_in_comma => "{words},"
  }
}

const next_words: List<Text> = ["ENTERED IN ERROR", "if the fee is paid", "and 1:24-cv-3", "é"]

test "every line of a row is in its text, and nothing after the row has ended" (
  sheet: Table,
  lines: List<(NextLine, u8)>,
  after: List<NextLine>,
) {
  written = lines.map(((line, words)) => line.written(next_words[words % next_words.size]))
  text = one_line("w {written.join(" ").replace("~", "")}")
  expect sheet.texts(written) == [text, "z"]

  end: Text = each("", "  ", "\u{a0}", "-----", "~~", "~~* * *", "—~—~—")
  footer = after.map(line => line.written("Entries filed in error are red")) + ["~~v"]
  expect sheet.texts(written + [end] + footer) == [text, "z"]
}

test "a stamp counts in any cell of a row's next line" (sheet: Table, column: u8) {
  var cells: List<Text> = List.filled(if sheet.layout == :with_status { 4 } else { 3 }, "")
  cells[column % cells.size] = "Filed in error"
  expect sheet.texts([cells.join("~")]) == ["w Filed in error", "z"]
}

test "a line that a spreadsheet has padded still continues the row" {
  sheet = Table { separator: :comma, layout: :with_status, is_crlf: true }
  expect sheet.texts(["if paid,,,", ",,,Sealed", ",,in full,"]) == ["w if paid in full", "z"]
}

test "a full line with no sequence number is no part of the row, and ends it" (sheet: Table) {
  line: Text =
    each("Seq~Doc~Text~Status", "n/a~5~Filed in error~Public", "~5~Filed in error~Public")
  expect sheet.texts([line, "if paid"]) == ["w", "z"]
}

test "a row's text may begin on its next line, and a line above the first row is in none" {
  expect Sheet.parse("Seq|Doc|Text\nFiled in error\n7|3|\nANSWER").rows
      .map(it => it.text_with_stamp())
    == ["ANSWER"]
}

test "a stamp in another cell stays out of the row's own text, on any line" {
  rows = each("7,3,A1 is,Filed in error\nsevered", "7,3,A1 is,\n,,,Filed in error\nsevered")
  sheet = Sheet.parse("Seq,Doc,Text,Status\n{rows}")
  expect sheet.rows.map(it => it.text) == ["A1 is severed"]
  expect sheet.rows.map(it => it.text_with_stamp()) == ["A1 is Filed in error severed"]
}
