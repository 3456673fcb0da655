// Only the court's own entries have events.
import ../shorthand { Choice, pick }
import ./reading { Reading, read }
import ./samples { Letter, PlainOrder }

const order_words: List<Text> = """
  A1 B2 L3 this case is are and , . lead into with from to consolidated consolidating severed
  reassigned Judge order ordered motion consolidate granted notice of
  """.words()
  .map(word => copy word)

test "a request, a refusal or a passing word does nothing" {
  text = each(
    "MOTION to Consolidate A1 with L3, filed by Acme.",
    "Joint MOTION for an order consolidating A1 into L3.",
    "PROPOSED ORDER: A1 is consolidated into L3.",
    "NOTICE of Proposed Order consolidating A1 into L3.",
    "MEMORANDUM in support of order consolidating A1 into L3.",
    "NOTICE OF APPEAL from [9] Order severing A1 from L3.",
    "ORDER denying [12] Motion to Consolidate A1 with L3.",
    "ORDER setting a schedule for the consolidated cases A1 and L3.",
    "ORDER on several motions in A1.",
  )
  expect read(text) == Reading {}
}

test "no motion or proposed order has an event, whatever it says" (choices: List<u8>) {
  text = choices.map(choice => order_words[choice % order_words.size]).join(" ")
  _ = read(text)
  expect read("MOTION {text}").events.is_empty()
  expect read("Proposed Order {text}").events.is_empty()
  expect read("ORDER denying {text.replace(".", "")}").events.is_empty()
}

test "the court's heading isn't taken for a party's, or a draft's for the court's" {
  expect read("MEMORANDUM DECISION AND ORDER: A1 is consolidated into L3.")
    == Reading { events: [:consolidation("a1", "l3")] }
  heading = each("LETTER ORDER", "ORDER (PROPOSED)", "Plaintiffs' Draft Order")
  expect read("{heading}. A1 is consolidated into L3.") == Reading { is_unclear: true }
}

test "whatever the heading, a court's order is never missed, and a party's is never obeyed" (
  order: PlainOrder,
  heading: Choice,
  is_court: Bool,
  is_upper: Bool,
) {
  courts = """
    Memorandum Decision and Order|Memorandum Decision|Memorandum Endorsement|Memorandum of Opinion|
    Memorandum - Order|Letter Order|Report and Order|Stipulation and Agreed Order|
    Stipulation of Consolidation and Order|Motion Hearing held before Judge Lee|Sua Sponte Order|
    First Amended Case Management Order|Order adopting proposed schedule
    """
  parties = """
    Order (Proposed)|Order [Proposed]|Draft Order|Acme's Unsigned Order|Notice of Lodging Order|
    Lodged Order|Stipulation and Proposed Order|Memorandum opposing Order|Motion for Order|
    Notice of Consolidation filed by Acme|Consolidation requested by Acme|Order (Draft)
    """
  text =
    "{pick(if is_court { courts } else { parties }, heading)}. {order.pieces()[1..].join(" ")}."
  reading = read(if is_upper { text.upper_ascii() } else { text })
  expect if is_court {
    reading.events == [order.event()] or reading == Reading { is_unclear: true }
  } else {
    reading.events.is_empty()
  }
}
