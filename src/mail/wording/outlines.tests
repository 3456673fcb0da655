// What may stand before an order's verb.
import ../shorthand { Choice }
import ./reading { Reading, read }
import ./samples { Letter, PlainOrder }

test "a plain order counts, with any heading, opening and case name" (order: PlainOrder) {
  expect read(order.pieces().join(" ")) == Reading { events: [order.event()] }
}

test "common variants of the plain wording count too" {
  text = each(
    "OPINION & ORDER - A1 is consolidated into L3.",
    "ORDER: IT IS THEREFORE ORDERED that A1 as well as L3 are consolidated into L3.",
    "ORDER: Pursuant to Federal Rule of Civil Procedure 42(a), A1 is consolidated into L3.",
    "ORDER: Pursuant to Rule 42 of the Federal Rules of Civil Procedure, A1 is consolidated into L3.",
    "ORDER: UNITED STATES V. 3M CO., A1, IS CONSOLIDATED INTO L3.",
    "ORDER: A1 is consolidated into L3 under Rule 42, and L3 is the lead case.",
  )
  expect read(text) == Reading { events: [:consolidation("a1", "l3")] }
  expect read("ORDER: Judge Kim recused in L3; case reassigned to Judge Lee.")
    == Reading { events: [:new_judge(none, "Judge Lee")] }
}

test "any other word before the verb leaves an order to the clerk" (
  order: PlainOrder,
  letters: List<Letter>,
  place: Choice,
) {
  var pieces = order.pieces()
  word = letters.into_text() else panic("letters are text")
  pieces.insert(1 + place % 3, "z{word},")
  expect read(pieces.join(" ")) == Reading { is_unclear: true }
}

test "a word with a capital isn't taken for a part of a case name" {
  lead_in = each("Count III of", "After", "Defendant Wants", "Acme Moved To Have")
  expect read("ORDER: {lead_in} Birch v. Acme, A1, severed from L3.")
    == Reading { is_unclear: true }
}

test "other words may stand in another clause, after the verb, or before a new judge" {
  text = each(
    "ORDER: Discovery is stayed; A1 is consolidated into L3.",
    "ORDER denying [4] Motion to Stay; granting [5] Acme's Motion to Consolidate A1 with L3.",
    "ORDER: The Court consolidates A1 with L3, as provided in Rule 42.",
    "Minute Entry for proceedings held before Judge Ann Lee: A1 consolidated with L3 for trial.",
  )
  expect read(text) == Reading { events: [:consolidation("a1", "l3")] }
  expect read("ORDER: Owing to a conflict, this case is reassigned to Judge Lee until June.")
    == Reading { events: [:new_judge(none, "Judge Lee")] }
}

test "a docket in the heading doesn't move with the one that the order names" {
  expect read("ORDER (B2): A1 is severed from L3.") == Reading { events: [:severance("a1", "l3")] }
}
