// Reads a docket sheet: labelled lines, and then perhaps a table with a row for each entry.
import csv
import history/stamps { has_stamp }
import text/words { has_letter_or_digit }
import ./fields { Fields, Label, one_line, parse_document, parse_label, parse_number }

// `heading` has the sheet's court and docket.
pub data Sheet { heading: Fields, rows: List<Row> }

pub data Row {
  fields: Fields,
  text: Text,
  stamp: StampedCell? = none,
  // Whether its table has a column for a document, which the row leaves blank.
  has_no_document: Bool = false,
}

// Another cell of a row, which has a stamp. It came after `at` bytes of the row's text.
pub data StampedCell { words: Text, at: Size }

// A stamp counts anywhere in a row, so one in another cell is read and quoted with the text.
pub fn Row.text_with_stamp(self) -> Text {
  stamp = @stamp else return @text
  var whole: Text = @text[..stamp.at]
  add_words(edit whole, stamp.words)
  add_words(edit whole, @text[stamp.at..].trim_prefix(" "))
  whole
}

pub fn Sheet.parse(whole: Str) -> Sheet {
  text = whole.trim_prefix("\u{feff}")
  var heading = Fields {}, start = 0
  for line in text.split('\n') {
    if table_separator(line) is some(separator) {
      _ = heading.read_lines(text[..start])
      return Sheet { heading, rows: table_rows(text[start..], separator) }
    }

    start += line.size + 1
  }

  // With no table, the labelled lines are about one entry.
  docket_text = heading.read_lines(text)
  Sheet { heading, rows: [Row { fields: heading, text: docket_text }] }
}

// Returns the separator if this line names a table's columns.
fn table_separator(line: Str) -> csv.Separator? {
  separators: [csv.Separator; 3] = [',', '|', '\t']
  separators.first_where(separator => {
    labels = line.split(separator).filter_map(name => parse_label(name.replace("\"", "")))
    labels.size > 1 and labels.has(:field(:sequence))
  })
}

fn table_rows(text: Str, separator: csv.Separator) -> List<Row> {
  // Only CSV quotes its cells.
  lines = if separator == ',' {
    var reader = csv.reader_with_blank_lines(text, separator)
    reader.read_all()
  } else {
    text.lines().map(line => line.split(separator).map(cell => copy cell))
  }

  labels = lines[0].map(name => parse_label(name))
  var rows = List<Row>(), follows_row = false
  for line in lines[1..] {
    if parse_row(labels, with_whole_text(labels, line, separator)) is some(row) {
      rows.push(row)
      follows_row = true
    } else if follows_row {
      follows_row = rows[rows.size - 1].add_line(labels, line, separator)
    }
  }

  rows
}

// Takes a line with no sequence number. Returns false if it's no part of the row, which it ends.
fn Row.add_line(edit self, labels: [Label?], line: [Text], separator: csv.Separator) -> Bool {
  if not line.any(it => has_letter_or_digit(it)) { return false }
  if line.size < labels.size {
    @add_text(short_line_text(line, separator))
    return true
  }

  // A full line may be an entry of its own, unless just one of its cells is filled.
  cells = with_whole_text(labels, line, separator)
  if cells.count(it => not it.is_blank()) > 1 { return false }
  for column, written in cells {
    // The blank cells may only be padding, or an indent of tabs.
    is_text = column == labels.find(:docket_text) or column == 0 or separator == '\t'
    if is_text { @add_text(written) } else { @add_stamp(written) }
  }

  true
}

// Joins the cells again. A comma at the end is the sentence's, but other blank cells are a border.
fn short_line_text(cells: [Text], separator: csv.Separator) -> Text {
  gap = if separator == ',' { "," } else { " {Char(separator)} " }
  text = cells.filter(it => not it.is_blank()).join(gap)
  ends_in_comma =
    separator == ',' and cells is [first, .., last] and not first.is_blank() and last.is_blank()
  if ends_in_comma { "{text}," } else { text }
}

fn Row.add_text(edit self, written: Str) { add_words(edit @text, one_line(written)) }

// Keeps a cell if it has the row's first stamp.
fn Row.add_stamp(edit self, written: Str) {
  words = one_line(written)
  if has_stamp(words) and @stamp is none and not has_stamp(@text) {
    @stamp = StampedCell { words, at: @text.size }
  }
}

fn add_words(edit text: Text, words: Str) {
  if not text.is_empty() and not words.is_empty() { text.push(' ') }
  text.add(words)
}

// A line with too many cells has the separator in its text, so those cells are joined again.
fn with_whole_text(labels: [Label?], cells: [Text], separator: csv.Separator) -> List<Text> {
  start = labels.find(:docket_text) else return cells
  filled = (cells.find_last_where(it => not it.is_blank()) else 0) + 1
  size = if start == labels.size - 1 { filled } else { cells.size }
  if size <= labels.size { return cells }
  end = start + 1 + size - labels.size
  cells[..start] + [cells[start..end].join("{Char(separator)}")] + cells[end..]
}

// Returns none for a line with no sequence number, such as a rule or a footer.
fn parse_row(labels: [Label?], cells: [Text]) -> Row? {
  sequence = try parse_number(cell(labels, cells, :field(:sequence)))
  fields = Fields { sequence, document: parse_document(cell(labels, cells, :field(:document))) }
  has_no_document = fields.document is none and labels.has(:field(:document))
  var row = Row { fields, text: cell(labels, cells, :docket_text), has_no_document }
  for written in cells { row.add_stamp(written) }
  row
}

// Returns "" if the table has no such column, or the row stops short of it.
fn cell(labels: [Label?], cells: [Text], label: Label) -> Text {
  column = labels.find(label) else return ""
  one_line(cells.get(column) else "")
}

// Finds the one row for a notice, by its sequence number if it has one, or else by its document.
pub fn Sheet.row_for(self, notice: Fields) -> Row? {
  candidates = @rows.filter(row => {
    if notice.sequence is not none and row.fields.sequence is not none {
      return row.fields.sequence == notice.sequence
    }

    if row.has_no_document and notice.document is some([_, ..]) { return false }
    notice.document is none or row.fields.document is none or row.fields.document == notice.document
  })

  if candidates is [only] { return only }
  if candidates.filter(row => row.fields.document == notice.document) is [only] { return only }
  none
}
