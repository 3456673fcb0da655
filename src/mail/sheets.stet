// Reads a docket sheet: labelled lines, and then perhaps a table with a row for each entry.
import csv
import history/notices { has_stamp }
import ./fields { Fields, Label, one_line, parse_document, parse_label, parse_number }

// `heading` has the sheet's court and docket.
pub data Sheet { heading: Fields, rows: List<Row> }

pub data Row {
  fields: Fields,
  text: Text,
  // The text alone, if `text` has a stamp from another cell added to it.
  own_text: Text? = none,
  // Whether its table has a column for a document, which the row leaves blank.
  has_no_document: Bool = false,
}

pub fn Sheet.parse(whole: Str) -> Sheet {
  text = whole.trim_prefix("\u{feff}")
  var heading = Fields {}, start = 0
  for line in text.split('\n') {
    if table_separator(line) is some(separator) {
      _ = heading.read_lines(text[..start])
      return Sheet { heading, rows: table_rows(text[start..], separator) }
    }

    start += line.size + 1
  }

  // With no table, the labelled lines are about one entry.
  docket_text = heading.read_lines(text)
  Sheet { heading, rows: [Row { fields: heading, text: docket_text }] }
}

// Returns the separator if this line names a table's columns.
fn table_separator(line: Str) -> csv.Separator? {
  separators: [csv.Separator; 3] = [',', '|', '\t']
  separators.first_where(separator => {
    labels = line.split(separator).filter_map(name => parse_label(name.replace("\"", "")))
    labels.size > 1 and labels.has(:field(:sequence))
  })
}

fn table_rows(text: Str, separator: csv.Separator) -> List<Row> {
  // Only CSV quotes its cells.
  lines = if separator == ',' {
    csv.rows(text, separator)
  } else {
    text.lines().map(line => line.split(separator).map(cell => copy cell))
  }

  labels = lines[0].map(name => parse_label(name))
  var rows = List<Row>(), follows_row = false
  for line in lines[1..] {
    cells = with_whole_text(labels, line, separator)
    more = cell(labels, cells, :docket_text)
    if parse_row(labels, cells) is some(row) {
      rows.push(row)
      follows_row = true
    } else if follows_row and not more.is_empty() and cells.count(it => not it.is_blank()) == 1 {
      edit row = rows[rows.size - 1]  // The row's text goes on in a line of its own.
      row.text.add(" {more}")
      row.own_text = row.own_text.map(own => "{own} {more}")
    } else {
      follows_row = false
    }
  }

  rows
}

// A line with too many cells has the separator in its text, so those cells are joined again.
fn with_whole_text(labels: [Label?], cells: [Text], separator: csv.Separator) -> List<Text> {
  start = labels.find(:docket_text) else return cells
  filled = (cells.find_last_where(it => not it.is_blank()) else 0) + 1
  size = if start == labels.size - 1 { filled } else { cells.size }
  if size <= labels.size { return cells }
  end = start + 1 + size - labels.size
  cells[..start] + [cells[start..end].join("{Char(separator)}")] + cells[end..]
}

// Returns none for a line with no sequence number, such as a rule or a footer.
fn parse_row(labels: [Label?], cells: [Text]) -> Row? {
  sequence = try parse_number(cell(labels, cells, :field(:sequence)))
  fields = Fields { sequence, document: parse_document(cell(labels, cells, :field(:document))) }
  has_no_document = fields.document is none and labels.has(:field(:document))
  text = cell(labels, cells, :docket_text)

  // A stamp counts anywhere in a row, so one in another cell is added to the text.
  if not has_stamp(text) and cells.first_where(it => has_stamp(one_line(it))) is some(stamp) {
    return Row { fields, text: one_line("{text} {stamp}"), own_text: text, has_no_document }
  }

  Row { fields, text, has_no_document }
}

// Returns "" if the table has no such column, or the row stops short of it.
fn cell(labels: [Label?], cells: [Text], label: Label) -> Text {
  column = labels.find(label) else return ""
  one_line(cells.get(column) else "")
}

// Finds the one row for a notice, by its sequence number if it has one, or else by its document.
pub fn Sheet.row_for(self, notice: Fields) -> Row? {
  candidates = @rows.filter(row => {
    if notice.sequence is not none and row.fields.sequence is not none {
      return row.fields.sequence == notice.sequence
    }

    if row.has_no_document and notice.document is some([_, ..]) { return false }
    notice.document is none or row.fields.document is none or row.fields.document == notice.document
  })

  if candidates is [only] { return only }
  if candidates.filter(row => row.fields.document == notice.document) is [only] { return only }
  none
}
