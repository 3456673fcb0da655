// A docket after the verb may belong to other words.
import ../shorthand { Choice, pick }
import ./reading { read_federal }
import ./samples { Letter }

test "words that follow an order move no other docket, and don't change its lead" (
  order: Choice,
  link: Choice,
  letters: List<Letter>,
  object: Choice,
) {
  orders = """
    ORDER severing #102|ORDER: #102 is severed from #101|ORDER: #102 is consolidated with #101|
    ORDER consolidating #102 with lead case #101|ORDER: #102 is reassigned to lead case #101|
    ORDER consolidating #102 and #103. The lead case is #101. ORDER severing #104
    """
  word = letters.into_text() else panic("letters are text")
  links = "and @ing|, @ing|, and the Clerk shall @|(@|and @ing a copy to|@ to|to @|(@) @ Cases:"
  objects = "#105|#105 and #106|#102 and #105|Birch v. Acme, #105|#102"
  text = pick(orders, order)
  rest = "{pick(links, link).replace("@", "z{word}")} {pick(objects, object)}"
  (alone, reading) = (read_federal(text), read_federal("{text} {rest}."))
  expect reading.events.all(event => alone.events.has(event))
  expect reading.is_unclear or reading == alone
}

test "a docket may be described, and the order may go on about the same ones" {
  text = each(
    "ORDER consolidating #102 (the Birch action) and #103 (the Cole action) into #101.",
    "ORDER consolidating #102 (S.D.N.Y.), #103 [4] into the earliest case, #101.",
    "ORDER consolidating later-filed cases #102 and #103 for discovery and trial with #101.",
    "ORDER: #102 and #103 are consolidated with #101 and shall proceed under #101.",
    "ORDER: #102 and #103 are consolidated with lead case #101, and the Clerk shall close #103.",
    "ORDER consolidating #102 and #103 and designating #101 as the lead case.",
  )
  expect read_federal(text) == read_federal("#102 and #103 are consolidated into #101.")
}
