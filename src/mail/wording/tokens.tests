// What each word is taken for, and that no verb of an order is passed over.
import history/dockets { DocketList }
import ../shorthand { Choice, pick }
import ./reading { Reading, read }
import ./samples { Letter }
import ./sentences { split_sentences }

fn tokens_of(text: Str, mailed_under: Str = "1:24-cv-00002") -> List<Token> {
  dockets = DocketList.parse("nysd | 1:24-cv-1\nnysd | 1:24-cv-2\nnysd | CV-0007")
  context = Context { dockets, court: "nysd", mailed_under }
  split_sentences(text).flat_map(sentence => tokens_in(tokenize(sentence, context)))
}

test "a docket is found however it's written" {
  text = each("1:24-cv-1.", "Case No. 1:24-CV-00001-ABC", "No.24-cv-1", "this case 1:24-cv-1")
  expect tokens_of(text) == [:docket("1:24-cv-00001")]
  expect tokens_of("this action") == [:docket(this_case)]
  expect tokens_of("CV-0007") == [:docket("cv-0007")]
}

test "an unlisted docket is found by its form, and other numbers aren't dockets" {
  expect tokens_of("9:99-cv-9") == [:docket("9:99-cv-00009")]
  expect tokens_of("CV-0008", "cv-0007") == [:docket("cv-0008")]
  expect tokens_of(each("04-Mar-2024", "2024-03-04", "12-1", "30-day")) == [:other]
}

test "an action that's taken is told from one that's only spoken of" {
  expect tokens_of("are hereby SEVERED").last() == :passive(:sever)
  expect tokens_of("ORDER severing").last() == :active(:sever)
  expect tokens_of("granting [4] Motion to Sever").last() == :active(:sever)
  expect tokens_of("the consolidated complaint") == [:other, :other]

  text = each("Motion to Sever", "granting leave to file motion to sever", "[4] Order severing")
  expect tokens_of(text).last() == :mention
}

test "a judge's name ends where the sentence goes on" {
  expect tokens_of("to Magistrate Judge Ann B. Lee for trial")
    .has(:judge("Magistrate Judge Ann B. Lee"))
  expect tokens_of("TO THE HON. ANN LEE FOR TRIAL").has(:judge("HON. ANN LEE"))
}

test "every spelling of a deconsolidation severs, in every form of the verb" {
  // Mail may be wrapped at the hyphen.
  stem = "{each("de", "un", "DE", "Un")}{each("", "-", "- ", "\u{2011}")}consolidat"
  text = each(
    "ORDER: A1 is {stem}ed from L3.",
    "Case {stem}ed from L3.",
    "ORDER {stem}ing A1 from L3.",
    "ORDER granting motion to {stem}e A1 from L3.",
    "ORDER: The Court {stem}es A1 from L3.",
  )
  expect read(text) == Reading { events: [:severance("a1", "l3")] }
  expect read("ORDER OF {stem}ion.") == Reading { is_unclear: true }
  expect read("ORDER denying motion to {stem}e A1 from L3.") == Reading {}
  expect read("ORDER setting a schedule for the {stem}ed cases A1 and B2.") == Reading {}
}

test "an order isn't passed over in silence for a word or a prefix before its verb" (
  letters: List<Letter>,
  gap: Choice,
  verb: Choice,
) {
  word = letters.into_text() else panic("letters are text")
  verbs = "consolidated with|severed from|reassigned to|re-assigned to"
  expect read("ORDER: A1 is z{word}{pick("|-| ", gap)}{pick(verbs, verb)} L3.")
    == Reading { is_unclear: true }
}

test "an order in words that aren't understood is marked" {
  text = each(
    "ORDER: A1 is therefore severed.",
    "ORDER: The Court has consolidated A1 with L3.",
    "ORDER: Case re-assigned to Judge Lee.",
    "ORDER denying motion to stay and consolidating A1 into L3.",
    "ORDER denying motion to sever and consolidating A1 into L3.",
  )
  expect read(text) == Reading { is_unclear: true }
}

test "no verb of an order is passed over, whatever is around it" (
  letters: List<Letter>,
  frame: Choice,
  verb: Choice,
) {
  frames = """
    A1 is ~ @ed|A1 is ~ ~ @ed today|A1 ~ @ed from L3|A1 ~ @ed|The Court ~ @ed A1|
    The Court ~ @ed this case|A1 is “@ed”|A1 is @ed!|A1 is @ed.Signed by Judge Lee|
    A1 ~-@ed with L3|The Court is re-@ing A1|The Clerk shall re-@e A1|
    The motion to ~ is denied, and the Clerk shall @e A1|
    The Clerk shall @e A1, and the motion to ~ is denied|denying motion to ~ and @ing A1|
    denying motion to ~ and directing @ion of A1
    """
  word = letters.into_text() else panic("letters are text")
  text = pick(frames, frame)
    .replace("~", "z{word}")
    .replace("@", pick("consolidat|sever|reassign", verb))
    .replace("severe ", "sever ")
    .replace("reassigne ", "reassign ")
    .replace("severion", "severance")
    .replace("reassignion", "reassignment")
  expect read("ORDER: {text}.") == Reading { is_unclear: true }
}

test "an adjective or a plain denial still isn't marked" {
  text = each(
    "ORDER: Answers are due in the consolidated action.",
    "ORDER: The Consolidated Amended Complaint is dismissed.",
    "ORDER on the consolidated and amended complaint.",
    "ORDER denying motion to stay and motion to sever A1.",
    "ORDER denying motion to sever and reassign A1.",
    "ORDER: The motion to consolidate A1 and B2 is denied.",
  )
  expect read(text) == Reading {}
}

test "a reassignment with no \"is\" is left to the clerk too, and isn't lost" {
  text = each(
    "Case reassigned due to Judge Kim's recusal to Judge Lee.",
    "ORDER: A1 reassigned because related to L3.",
    "ORDER: A1 is severed and reassigned due to Judge Kim's recusal to Judge Lee.",
  )
  expect read(text) == Reading { is_unclear: true }
}

test "whatever follows a bare \"reassigned\", the clerk is told that it goes somewhere" (
  subject: Choice,
  letters: List<Letter>,
  target: Choice,
) {
  word = letters.into_text() else panic("letters are text")
  start = pick("Case|ORDER:|ORDER: A1|ORDER: This action|ORDER: A1 and B2|ORDER: Cases", subject)
  rest = pick("L3|the judge handling L3|Judge Lee|Judge Lee and referred to Judge Kim", target)
  expect read("{start} reassigned z{word} to {rest}.") == Reading { is_unclear: true }
}

test "\"reassigned\" may still only describe a case" {
  text = each(
    "ORDER: Papers in the reassigned action go to Judge Lee.",
    "ORDER: Reassigned cases keep their dates, and papers go to Judge Lee.",
    "ORDER: Cases reassigned last week keep their dates.",
  )
  expect read(text) == Reading {}
}
