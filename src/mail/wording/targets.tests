// Which docket or judge a reassignment goes to.
import ../shorthand { Choice, pick }
import ./reading { Reading, read, read_federal }
import ./samples { Letter, Route }

const new_leads = """
  to #105|to lead case #105|to the new lead case, #105|into Civil Action No. #105|
  to In re Acme Litigation (#105)|under the lead docket: #105
  """

const judges = "Judge Ann Lee|the Hon. Ann B. Lee|U.S. District Judge Lee"

const second_judges = """
  and referred to Magistrate Judge Bo Kim for all pretrial proceedings|due to Judge Kim's recusal|
  and the motion is referred to Judge Kim|, owing to Judge Kim's leave|(with thanks to Judge Kim)|
  , with a copy to Judge Kim and to Judge Roe
  """

test "a reassignment gives a new lead if only the listed words stand before it" (
  route: Route,
  lead: Choice,
  rest: Choice,
) {
  rests = "| for all purposes| (Judge Lee)|, before Judge Lee|. The judge is unchanged"
  reading = read_federal("{route.pieces().join(" ")} {pick(new_leads, lead)}{pick(rests, rest)}.")
  expect reading.events.last() is some(:new_lead("1:24-cv-00102", _, "1:24-cv-00105"))
  expect not reading.is_unclear
}

test "any other word before a new lead leaves the reassignment to the clerk" (
  route: Route,
  lead: Choice,
  letters: List<Letter>,
  place: Choice,
) {
  word = letters.into_text() else panic("letters are text")
  (to, target) = pick(new_leads, lead).cut(' ')
  var pieces = route.pieces() + [copy to, target else ""]
  pieces.insert(1 + place % 3, "z{word},")
  expect read_federal(pieces.join(" ")) == Reading { is_unclear: true }
}

test "a change of judge never changes who is joined, or chooses another sentence's lead" (
  route: Route,
  change: Choice,
  docket: Choice,
  is_upper: Bool,
) {
  changes = """
    as related to @|as a related case to @|to the judge handling @|to the judge presiding over @|
    to the judge assigned to @|to the magistrate hearing @|to the chambers that heard @|
    to the lead case's judge, @|to Judge Lee, who has @|to Judge Lee as related to @|
    to the @ judge|to the @ (Cole v. Acme) judge for trial|to the @ magistrate judge|
    with #103 to the judge who has @|to the same judge as @
    """
  target = pick(changes, change).replace("@", pick("#105|lead case #105|this case", docket))
  text = "{route.pieces().join(" ")} {target}. {each("", "#104 and #106 are consolidated.")}"
  expect read_federal(if is_upper { text.upper_ascii() } else { text })
    == Reading { is_unclear: true }
}

test "a judge who's named later never takes the new judge's place" (
  route: Route,
  judge: Choice,
  second: Choice,
  is_upper: Bool,
) {
  start = "{route.pieces().join(" ")} to {pick(judges, judge)}"
  [alone, whole] = ["{start}.", "{start} {pick(second_judges, second)}."].map(
    text => read_federal(if is_upper { text.upper_ascii() } else { text })
  ) else panic("there are two")
  expect alone.events.last() is some(:new_judge(_, name)) and name.lower_ascii().ends_with(" lee")
  expect whole == alone
}

test "with two judges, any other word before the first leaves the sentence to the clerk" (
  route: Route,
  judge: Choice,
  second: Choice,
  letters: List<Letter>,
) {
  word = letters.into_text() else panic("letters are text")
  aside = each("z{word}", "from Judge Roe", "due to Judge Roe's z{word}")
  start = "{route.pieces().join(" ")} {aside} to {pick(judges, judge)}"
  expect read_federal("{start} {pick(second_judges, second)}.") == Reading { is_unclear: true }
}

test "a second verb's judge doesn't take the first one's place" {
  rest = "to Judge Lee and the referral is reassigned to Judge Kim."
  expect read("ORDER: B2 is reassigned {rest}")
    == Reading { events: [:new_judge("b2", "Judge Lee")] }
  expect read("ORDER: B2 is reassigned at random {rest}") == Reading { is_unclear: true }

  // Here B2 stands before the second verb, among other words.
  expect read("ORDER reassigning B2 {rest}") == Reading { is_unclear: true }
}

test "other words may stand before a judge who's the only one after the verb" {
  text = each(
    "Case is reassigned due to a conflict to Judge Lee.",
    "Case reassigned and referred to Judge Lee.",
    "Case is reassigned at random to Judge Lee, and all papers go to Judge Lee.",
    "ORDER: Due to Judge Kim's recusal, this case is reassigned at random to Judge Lee.",
  )
  expect read(text) == Reading { events: [:new_judge(none, "Judge Lee")] }
}

test "the second judge isn't shown because the new one isn't named, or isn't recognised" {
  text = each(
    "Case is reassigned due to Judge Kim's recusal.",
    "Case reassigned to Ann Lee owing to the Hon. Bo Kim's leave.",
    "Case reassigned to visiting Judge Lee and referred to Magistrate Judge Kim.",
  )
  expect read(text) == Reading { is_unclear: true }
}
