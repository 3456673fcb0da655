// The main forms of an order. Each of the reader's other rules is tested beside its file, in
// wording/.
import random
import history/dockets { DocketList }
import ./shorthand { pick }
import ./wording/reading { Reading, read, read_in }

// The reader's indexes aren't proved, so these are words that it looks before, after or inside.
const awkward_words: List<Text> = """
  1:24-cv-1 1:24-cv-2 24-cv-3 1:24-cv-9 1:24-cv-2-4 24-cv -103 103 no.1:24-cv-2 ; ; : : , , . ( ) [ ]
  " # * - – é É de- un- ORDER Notice of Minute Entry by before Judge Lee v. In re Acme Inc. et al.
  this case action No. is are shall will be serve as deemed the lead counsel and through to into with
  from in hereby consolidated consolidating consolidation severed severs reassigned granting motion
  granted asks that if Mar. Civ. Lee. due referred judge well
  """.words()
  .map(word => copy word)

test "a consolidation is recognised" {
  text = each(
    "ORDER: Case A1 is consolidated into L3. Signed by Judge Lee on 3/4/2024.",
    "A1 is hereby CONSOLIDATED with lead case No. L3 for all purposes.",
    "Case consolidated with L3",
    "This case shall be consolidated under L3, and all filings shall be made in L3.",
    "ORDER consolidating A1 into L3 pursuant to Fed. R. Civ. P. 42(a).",
    "ORDER granting [12] Motion to Consolidate this action with L3.",
    "ORDER granting motion to stay, and consolidating A1 into L3.",
    "ORDER CONSOLIDATING CASES: A1 is consolidated into L3.",
    "ORDER CONSOLIDATING CASES. L3 (lead case), A1 are consolidated.",
    "MEMORANDUM AND ORDER: L3 is consolidated with A1, with L3 as the lead case.",
    "NOTICE OF CONSOLIDATION: A1 and L3 are consolidated. The lead case is L3.",
  )
  expect read(text) == Reading { events: [:consolidation("a1", "l3")] }
}

test "one order can join several dockets" {
  text = each(
    "ORDER: Birch v. Acme Inc., A1, and Cole v. Acme, B2, are consolidated into L3.",
    "ORDER: A1 is consolidated with B2 under lead case L3.",
    "ORDER: A1 is consolidated into L3; B2 is consolidated into L3.",
  )
  expect read(text) == Reading { events: [:consolidation("a1", "l3"), :consolidation("b2", "l3")] }
}

test "a severance is recognised" {
  text = each(
    "ORDER: A1 is severed from lead case L3.",
    "ORDER deconsolidating this case from L3",
    "ORDER: The motion to sever A1 from L3 is GRANTED.",
  )
  expect read(text) == Reading { events: [:severance("a1", "l3")] }
  expect read("Case severed.") == Reading { events: [:severance("a1", none)] }
}

test "a reassignment is to a judge or to a lead" {
  expect read("NOTICE OF CASE REASSIGNMENT. Case reassigned to Judge Ann B. Lee. Judge Kim is off.")
    == Reading { events: [:new_judge(none, "Judge Ann B. Lee")] }
  expect read("ORDER: A1 is reassigned from lead case L3 to lead case M4.")
    == Reading { events: [:new_lead("a1", "l3", "m4")] }
}

test "one sentence can do two things" {
  expect read("ORDER: A1 is severed from lead case L3 and consolidated with M4.")
    == Reading { events: [:severance("a1", "l3"), :consolidation("a1", "m4")] }
  expect read("ORDER severing A1 from L3 and consolidating B2 into M4")
    == Reading { events: [:severance("a1", "l3"), :consolidation("b2", "m4")] }
  expect read("ORDER: A1 is consolidated into L3 and is reassigned to Judge Lee.")
    == Reading { events: [:consolidation("a1", "l3"), :new_judge("a1", "Judge Lee")] }
}

test "the lead's copy of an order about this case does nothing" {
  text = each("This case is consolidated into L3.", "This case is severed from L3.")
  expect read(text, "l3") == Reading {}
}

test "wording that could mean something else is left to the clerk" {
  text = each(
    "ORDER: A1 is not consolidated into L3.",
    "ORDER TO SHOW CAUSE why A1 should not be consolidated into L3.",
    "ORDER: If nobody objects, A1 shall be consolidated into L3.",
    "ORDER vacating order consolidating A1 into L3.",
    "ORDER re [9] Order consolidating A1 into L3.",
    "ORDER: A1 was consolidated into L3 last year.",
    "ORDER granting in part motion to consolidate A1 and B2 with L3.",
    "ORDER granting leave to file a motion to consolidate A1 with L3.",
    "ORDER: The claims against Acme in A1 are severed.",
    "ORDER: A1 and B2 are consolidated.",
    "ORDER: A1 is consolidated with B2 and L3.",
    "ORDER: A1 is consolidated with lead case L3 and B2 is dismissed.",
    "ORDER: B2 is dismissed and A1 is consolidated into L3.",
    "ORDER dismissing B2 and consolidating A1 into L3.",
    "ORDER: Motion to consolidate A1 with L3 taken under advisement, extension granted.",
    "ORDER: A1 is consolidated with B2. Lead case L3 is stayed.",
    "ORDER granting motion to stay and denying motion to sever A1.",
    "ORDER denying motion to stay and granting motion to sever A1.",
    "Minute Entry: hearing held on consolidating A1 into L3.",
    "ORDER setting a hearing on Proposed Order Consolidating A1 into L3.",
    "ORDER on Motion for Order Appointing Counsel and Consolidating A1 into L3.",
    "ORDER OF CONSOLIDATION.",
    "STATUS UPDATE stating that A1 is consolidated into L3.",
    "LETTER asking to consolidate A1 with L3. SO ORDERED.",
  )
  expect read(text) == Reading { is_unclear: true }
}

test "a clear sentence counts beside an unclear one" {
  unclear = each(
    "Count 2 of B2 is severed.",
    "The remaining cases are severed.",
    "Motion for severance of B2: granted.",
  )
  expect read("ORDER: A1 is consolidated into L3. {unclear}")
    == Reading { events: [:consolidation("a1", "l3")], is_unclear: true }
}

test "no wording crashes the reader, or moves a docket that it doesn't name" (seed: u32) {
  dockets = DocketList.parse("c|1:24-cv-1\nc|1:24-cv-2\nc|1:24-cv-3\nc|1:24-cv-4")
  context = Context { dockets, court: "c", mailed_under: "1:24-cv-00001" }
  var rng = random.new(seed)
  for _ in 0..20 {
    opening = "|Notice of|ORDER:|ORDER: 1:24-cv-2 is consolidated into|Case severed"
    var words = pick(opening, rng.below(1000)).words().map(word => copy word)
    for _ in 0..rng.between(1, 12) {
      at = if rng.chance(0.8) { words.size } else { rng.below(words.size + 1) }
      words.insert(at, awkward_words[rng.below(awkward_words.size)])
    }

    text = words.join(" ")
    for event in read_in(text, context).events {
      for docket in event.leads() + [event.member() else context.mailed_under] {
        expect docket == context.mailed_under
          or text.contains("cv-{docket.cut_text("-0000").1 else "?"}")
      }
    }
  }
}
