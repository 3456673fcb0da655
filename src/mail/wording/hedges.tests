// A request, a refusal, a condition or a limit holds an order back.
import ../shorthand { Choice, pick }
import ./reading { Reading, read }
import ./samples { PlainOrder }

test "no request, refusal or condition before the verb changes who is joined" (
  order: PlainOrder,
  lead_in: Choice,
  is_upper: Bool,
) {
  lead_ins = """
    The Court declines to order|Defendant moved to have|Acme contends|Acme asks that|When|After|
    Assuming|Nothing here means that|The parties shall brief how|Count III of|No|
    Defendant moved to have discovery stayed; and|Acme asks that discovery be stayed; that|
    Acme seeks the following; discovery is stayed;|Acme wants B2 consolidated with M4;|
    Once the fee is paid;|If nobody objects;|ORDER CONSOLIDATING CASES: Acme wants
    """
  var pieces = order.pieces()
  pieces[1] = pick(lead_ins, lead_in)

  // Before a number, "No" is short for "number".
  if pieces[1] == "No" { pieces[2] = "case in A1" }
  text = pieces.join(" ")
  expect read(if is_upper { text.upper_ascii() } else { text }) == Reading { is_unclear: true }
}

test "no order with a condition after its verb changes who is joined" (
  order: PlainOrder,
  mark: Choice,
  condition: Choice,
) {
  conditions = """
    until trial|once the fee is paid|in the event of a remand|but only once it is served|
    if nobody objects|unless Acme objects|provided that the fee is paid|subject to payment|
    upon payment|when the stay ends|on condition that Acme agrees|so long as Acme agrees|
    this takes effect once the fee is paid
    """
  text = "{order.pieces().join(" ")}{pick("|,|;", mark)} {pick(conditions, condition)}."
  expect read(text) == Reading { is_unclear: true }
}

test "a condition or a limit straight after an order leaves it to the clerk" {
  text = each(
    "ORDER: A1 is consolidated into L3 after the fee is paid.",
    "ORDER: A1 shall be consolidated into L3 absent objection.",
    "ORDER: A1 is severed from L3 as to Count III only.",
  )
  expect read(text) == Reading { is_unclear: true }
}

test "no order that's held back or narrowed by its next words changes who is joined" (
  order: PlainOrder,
  gap: Choice,
  limit: Choice,
) {
  limits = """
    after the fee is paid|only after service|effective after remand|pending payment|absent objection|
    assuming nobody objects|barring an appeal|whenever Acme asks|depending on the appeal|
    as to Count III|only as to Acme|with respect to the claims against Acme|for Count III|
    only for claims 1 and 2|insofar as it concerns Acme|to the extent stated|(entered in error)
    """
  text = "{order.pieces().join(" ")}{pick("|,| for all purposes", gap)} {pick(limits, limit)}."
  expect read(text) == Reading { is_unclear: true }
}

test "those words don't hold back an order where they're about something else" {
  text = each(
    "ORDER: A1 is consolidated into L3, and answers are due 21 days after service.",
    "ORDER: A1 is consolidated into L3 and all pending deadlines are stayed.",
    "ORDER: Discovery is stayed in B2 pending appeal; A1 is consolidated into L3.",
  )
  expect read(text) == Reading { events: [:consolidation("a1", "l3")] }
}

test "a judge isn't shown if the court declines to reassign the case" {
  expect read("ORDER: The Court declines to order this case reassigned to Judge Lee.")
    == Reading { is_unclear: true }
}

test "no request or refusal gives a case a new judge" (request: Choice, subject: Choice) {
  requests = """
    The Court declines to order @|The Court refuses to have @|Acme moved to have @|Acme wants @|
    Acme asks to have @|Acme seeks to have @|Acme's motion to have @|Acme objects to having @
    """
  asked = pick(requests, request).replace("@", pick("this case|A1|Birch v. Acme, A1,", subject))
  expect read("ORDER: {asked} reassigned to Judge Lee.") == Reading { is_unclear: true }
}
