import random

// A day is in March 2024, and day 0 is a date that can't be read.
fn version(day: Int, text: Str, docket: Str = "a1") -> Version {
  Version.of(docket, time.Date.of(2024, 3, day), text)
}

test "another text on a later day replaces a notice, even one with no text" {
  first = version(4, each("ORDER.", "Order: A.", ""))
  expect find_replaced([first, version(5, "ORDER: A.")]) == [true, false]
  expect find_replaced([version(5, "ORDER: A."), first]) == [false, true]
}

test "the same day or text, no date, no text or another docket replaces nothing" {
  other =
    each(version(4, "B"), version(5, "A"), version(0, "B"), version(5, ""), version(5, "B", "b2"))
  expect find_replaced([version(4, "A"), other]) == [false, false]
}

test "a wording that's changed back replaces both earlier notices" {
  expect find_replaced([version(4, "A"), version(5, "B"), version(6, "A")]) == [true, true, false]
}

test "either of the last day's texts replaces an earlier notice" {
  expect find_replaced([version(4, each("A", "B")), version(5, "A"), version(5, "B")])
    == [true, false, false]
}

test "days are compared by year and month too, however far off" {
  day = each(time.Date.of(2024, 4, 1), time.Date.of(2025, 1, 1), time.Date.of(9999, 1, 1))
  expect find_replaced([Version.of("a1", day, "B"), version(31, "A")]) == [false, true]
}

test "dockets and texts are compared as the report shows them" {
  expect find_replaced([version(4, "A B\u{1}"), version(5, " A  B\u{2}")]) == [false, false]
  expect find_replaced([version(4, "A", "a1\u{1}"), version(5, "B", "a1\u{2}")]) == [true, false]
}

type Small = Int where 0 <= it <= 3
data Mail { is_lead: Bool, day: Small, size: Small }

fn replaced_among(mails: [Mail]) -> List<Mail> {
  flags = find_replaced(mails.map(it => version(it.day, "A".repeat(it.size), "{it.is_lead}")))
  List.filled_by(mails.size, at => at).filter(at => flags[at]).map(at => mails[at])
}

test "the replaced notices are those that comparing each pair finds, in any order" (
  mails: List<Mail>,
  seed: u32,
) {
  var shuffled = copy mails, rng = random.new(seed)
  rng.shuffle(edit shuffled)
  expect replaced_among(shuffled) == shuffled.filter(early => mails.any(late => {
    late.is_lead == early.is_lead
      and 0 < early.day < late.day
      and late.size != early.size
      and late.size > 0
  }))
}
