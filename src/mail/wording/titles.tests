// When a first sentence that isn't understood is passed over.
import ../shorthand { Choice, pick }
import ./reading { Reading, read_federal }

table Deed      | kind: Str | sentence: Str                           | asked: Str       | noun: Str {
  consolidation | "join"    | "#104 is consolidated into #101."       | "consolidate"    | "CONSOLIDATION"
  severance     | "leave"   | "#102 is severed."                      | "sever"          | "SEVERANCE"
  undoing       | "leave"   | "#103 is deconsolidated."               | "de-consolidate" | "DECONSOLIDATION"
  new_judge     | "assign"  | "Case reassigned to Judge Lee."         | "reassign"       | "REASSIGNMENT"
  new_lead      | "assign"  | "#105 is reassigned to lead case #106." | "reassign"       | "REASSIGNMENT"
}

type Deeds = List<Deed> where 1 <= it.size <= 3

test "a first sentence that names no case is marked exactly if the rest leaves an action undone" (
  announced: Deeds,
  done: Deeds,
  frame: Choice,
) {
  frames = """
    ORDER granting motion to VERBS|ORDER granting [12] Motion to VERBS (Dkt. 112)|ORDER OF NOUNS|
    ORDER: The motion to VERBS is granted|NOTICE OF NOUNS|ORDER on NOUNS of the consolidated cases
    """
  first = pick(frames, frame)
    .replace("VERBS", announced.map(it => it.asked).join(" and "))
    .replace("NOUNS", announced.map(it => it.noun).join(" AND "))
  rest = done.map(it => it.sentence).join(" ")
  expect read_federal("{first}. {rest}") == Reading {
    events: read_federal("ORDER. {rest}").events,
    is_unclear: announced.any(wanted => not done.any(it => it.kind == wanted.kind)),
  }
}

test "a first sentence that names a case is never passed over" (
  announced: Deed,
  done: Deeds,
  name: Choice,
  frame: Choice,
) {
  names = """
    Birch v. Acme|In re Acme Litigation|BIRCH V. ACME|the Birch action|the Acme Pharm. case|24cv109|
    24 Civ. 109|Case No. 109|109
    """
  frames =
    "ORDER granting motion to VERB @|ORDER: The motion to VERB @ is granted|ORDER: @ is VERBed"
  first = pick(frames, frame)
    .replace("@", pick(names, name))
    .replace("VERBed", "{announced.asked.trim_suffix("e")}ed")
    .replace("VERB", announced.asked)
  rest = ([announced] + done).map(it => it.sentence).join(" ")
  expect read_federal("{first}. {rest}")
    == Reading { events: read_federal("ORDER. {rest}").events, is_unclear: true }
}

test "a count, a date or a document's number in a title names no case" {
  title = each(
    "ORDER SEVERING 2 CASES",
    "ORDER granting motion to sever [12]",
    "ORDER SEVERING CASE 3/4/2024",
    "CASE MANAGEMENT ORDER NO. 3: SEVERANCE",
    "Order Severing the Member Case",
    "ORDER severing the member case",
  )
  expect read_federal("{title}. #102 is severed.") == read_federal("#102 is severed.")
}
