// Docket numbers, and the clerk's list of known dockets.
pub module

import unicode

// A docket's position in the sorted list.
pub type DocketId = Size

pub data Docket { court: Text, number: Text, title: Text }

// Returns the one spelling of a court's name that the program compares and prints.
pub fn normal_court(name: Str) -> Text { unicode.lower(name).words().list().join(" ") }

// Returns the one spelling of a docket number, or none if the word can't be one.
pub fn normal_number(word: Str) -> Text? {
  if not word.bytes.any(byte => byte.is_digit()) or word.words().count() != 1 { return none }
  federal_number(word) else word.lower_ascii()
}

// Reads a number such as 1:2024-CV-101-ABC as 1:24-cv-00101. The judges' initials are dropped,
// since they change when a case is reassigned. The office, before the colon, may be missing.
pub fn federal_number(word: Str) -> Text? {
  lower = word.lower_ascii()
  pieces = lower.split('-').list()
  [start, kind, serial, ..] = pieces else return none
  (office, year) = match start.cut(':') {
    (digits, some(rest)) => ("{try digits.parse_digits(10)}:", rest)
    (_, none) => ("", start)
  }

  if year.size != 2 and year.size != 4 or not is_digits(year) or not is_letters(kind) {
    return none
  }

  var number = "{office}{year.last_bytes(2)}-{kind}-{(try serial.parse_digits(10)).zero_pad(5)}"
  for suffix in pieces[3..] {
    if not is_letters(suffix) { number.add("-{suffix}") }  // A defendant has a docket of their own.
  }

  number
}

// Whether both are federal numbers, and the first has a later year, or else a higher serial number.
pub fn is_later(number: Str, other: Str) -> Bool {
  year_and_serial(number) is some(a) and year_and_serial(other) is some(b) and a > b
}

// The century isn't kept, so 69 to 99 are taken for the 1900s, as POSIX takes them.
fn year_and_serial(word: Str) -> (Int, Int)? {
  number = try federal_number(word)
  pieces = number.split('-').list()
  year = try pieces[0].last_bytes(2).to_int()
  (year + if year >= 69 { 1900 } else { 2000 }, try pieces[2].to_int())
}

fn is_digits(text: Str) -> Bool { text.size > 0 and text.bytes.all(byte => byte.is_digit()) }
fn is_letters(text: Str) -> Bool { text.size > 0 and text.bytes.all(byte => byte.is_letter()) }

pub type DocketList {
  pub readonly all: List<Docket>,
  ids: Map<(Text, Text), DocketId>,
  // The full numbers that each number without an office could stand for, by court.
  full_numbers: Map<(Text, Text), List<Text>>,
}
  claim every key, id in @ids {
    id < @all.size and @all[id].court == key.0 and @all[id].number == key.1
  }
  claim every id, docket in @all { @ids.get((docket.court, docket.number)) == id }

pub data BadLine { line_number: Int, problem: Text }

// Reads lines of the form `court | number | title`.
pub fn DocketList.parse(text: Str) -> DocketList fails BadLine {
  var all = List<Docket>(), seen = Set<(Text, Text)>()
  for index, line in text.trim_prefix("\u{feff}").lines() {
    invariant every docket in all { seen.has((docket.court, docket.number)) }
    invariant all.all_distinct(docket => (docket.court, docket.number))

    if line.is_blank() or line.trim().starts_with("#") { continue }
    line_number = index + 1
    docket = parse_line(line)
      else fail BadLine { line_number, problem: "expected COURT | DOCKET NUMBER | TITLE" }
    if seen.has((docket.court, docket.number)) {
      fail BadLine { line_number, problem: "{docket.number} is listed twice" }
    }

    seen.add((docket.court, docket.number))
    all.push(docket)
  }

  all.sort_by(docket => (docket.court[..], docket.number[..]))
  var list = DocketList { all, ids: Map(), full_numbers: Map() }
  for id, docket in all {
    list.ids[(docket.court, docket.number)] = id
    if docket.number.cut(':') is (_, some(short)) {
      list.full_numbers.get_or_insert((docket.court, short), []).push(docket.number)
    }
  }

  list
}

fn parse_line(line: Str) -> Docket? {
  (court, rest) = line.cut('|')
  (number, title) = (try rest).cut('|')
  if court.is_blank() { return none }
  Docket {
    court: normal_court(court),
    number: try normal_number(number.trim()),
    title: (title else "").trim(),
  }
}

// What `id` finds, for claims to use.
pub spec fn DocketList.position(self, court: Str, number: Str) -> DocketId? {
  @all.find_where(docket => docket.court == court and docket.number == number)
}

pub fn DocketList.id(self, court: Str, number: Str) -> DocketId? {
  claim result == @position(court, number)

  // It finds the docket with that court and number, if there is one.
  claim if result is some(id) {
    id < @all.size and @all[id].court == court and @all[id].number == number
  }

  claim every id, docket in @all {
    if docket.court == court and docket.number == number { result == id }
  }

  @ids.get((court, number))
}

// Adds the office to a number that has none, if just one listed docket fits.
pub fn DocketList.complete(self, court: Str, number: Str) -> Text {
  if @id(court, number) is none and @full_numbers.get((court, number)) is some([only]) {
    return only
  }

  number
}
