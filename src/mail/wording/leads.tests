// Which words name the lead.
import text/words { is_one_of }
import ../shorthand { Choice, pick }
import ./reading { Reading, read }

// Words that name L3 as the lead, on a copy that was mailed under L3.
data Naming { form: Choice, subject: Choice }

fn Naming.text(self) -> Text {
  forms = """
    @ is designated the lead case|@ shall be the lead case|@ shall serve as the lead case|
    @ will serve as the lead case|@ will be the lead case|@ will be designated as the lead case|
    @ is deemed the lead case|@ is hereby deemed the lead case for all purposes|
    @ shall serve as lead|the lead case is @|the lead case will be @
    """
  pick(forms, @form).replace("@", pick("L3|Case No. L3|this case|this action, L3,", @subject))
}

test "another sentence can name the lead plainly" {
  naming = each(
    "L3 is designated the lead case.",
    "The Court designates L3 as the lead case.",
    "All filings shall be made in lead case L3.",
  )
  expect read("ORDER: L3 is consolidated with A1. {naming}")
    == Reading { events: [:consolidation("a1", "l3")] }
}

test "the lead that an order names leads, in any of the forms and wherever they stand" (
  naming: Naming,
  frame: Choice,
  is_upper: Bool,
) {
  frames = """
    L3 is consolidated with A1. @|L3 is consolidated with A1; @|L3 is consolidated with A1, and @|
    @. L3 is consolidated with A1|A1 and L3 are consolidated. IT IS FURTHER ORDERED that @|
    L3 is consolidated with A1. Discovery is stayed in A1; @|L3 is consolidated with A1 (@)
    """
  text = "ORDER: {pick(frames, frame).replace("@", naming.text())}."

  // "This case" takes the place of the lead's number throughout.
  whole: Text = if naming.text().contains("L3") { text } else { text.replace("L3", "this case") }
  expect read(if is_upper { whole.upper_ascii() } else { whole }, "l3")
    == Reading { events: [:consolidation("a1", "l3")] }
}

test "the lead is the docket after the verb, though another stands before it" {
  expect read("ORDER: L3 is consolidated with A1 (the lead case is this action, L3).", "l3")
    == Reading { events: [:consolidation("a1", "l3")] }
}

test "the court's own words after the verb still choose the lead, as does a request that it grants" {
  rest = each(
    " and designating L3 as the lead case",
    " and directing that all motions be filed in lead case L3",
    ", as Acme asks, with L3 as the lead case",
    " and granting Acme's request that L3 serve as the lead case",
    ". The motion to have L3 designated the lead case is granted",
  )
  expect read("ORDER consolidating L3 with A1{rest}.")
    == Reading { events: [:consolidation("a1", "l3")] }
}

test "a request or a refusal doesn't choose the lead" {
  aside = each(
    "Acme asks that A1 be the lead case.",
    "The Court declines to make A1 the lead case.",
    "A1 is the lead case once the fee is paid.",
    "The Court declines to order B2 consolidated with lead case A1.",
  )
  expect read("ORDER: A1 is consolidated with L3. {aside}")
    == Reading { events: [:consolidation("a1", "l3")], is_unclear: true }
}

test "in a request, a refusal or a condition, no form names the lead, and each is marked" (
  naming: Naming,
  frame: Choice,
) {
  frames = """
    Acme contends that @|The Court declines to order that @|If nobody objects, @|@ once the fee is paid|
    The request that @ is denied|Acme seeks the following; @|@; this is subject to appeal
    """
  expect read(
    "ORDER: L3 is consolidated with A1. {pick(frames, frame).replace("@", naming.text())}.",
    "l3",
  ) == Reading { events: [:consolidation("l3", "a1")], is_unclear: true }
}

test "a request or a refusal chooses no lead, wherever it stands" (
  naming: Naming,
  request: Choice,
  gap: Choice,
) {
  requests = """
    Acme asks that @|Plaintiffs contend that @|Defendants request that @|Acme moved that @|
    Acme proposed that @|Acme argued that @|Acme objects to L3 as the lead case|
    the Court declines to order that @|Acme suggests that, for convenience, @|Acme wants L3 as the lead case|
    the Court refuses to make L3 the lead case|Acme asks that all filings be made in lead case L3|
    Acme's motion to have L3 serve as the lead case is pending|Acme moves to designate L3 as the lead case
    """
  asked = pick(requests, request).replace("@", naming.text())
  reading =
    read("ORDER: L3 is consolidated with A1{pick(".|;|, and|, although", gap)} {asked}.", "l3")

  // In the same clause, the request takes the order with it to the clerk. After a semicolon, words
  // with no verb such as "is" could be the rest of a list, so they're in the same clause too.
  has_own_verb = asked.words().any(word => is_one_of(word, "is be shall will"))
  is_apart = gap % 4 == 0 or gap % 4 == 1 and has_own_verb
  events: List<Event> = if is_apart { [:consolidation("l3", "a1")] } else { [] }
  expect reading == Reading { events, is_unclear: true }
}

test "the same words mean no more than before where they name no lead" {
  aside = each(
    "A1 shall serve the lead case defendants.",
    "Counsel in A1 will serve as lead class counsel.",
    "A1 will not be the lead case.",
    "The lead case will be stayed in A1.",
  )
  expect read("ORDER: A1 is consolidated with L3. {aside}")
    == Reading { events: [:consolidation("a1", "l3")] }

  future = each(
    "A1 will be consolidated with lead case L3.",
    "The lead case will be consolidated with A1.",
    "A1 is consolidated with L3, which will be the lead case.",
  )
  expect read("ORDER: {future}") == Reading { is_unclear: true }
}
