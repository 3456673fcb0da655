// Sentences that the tests of several rules draw from.
import history/notices { Event }
import ../shorthand { Choice, pick }

// A letter of a word that no rule knows.
pub type Letter = u8 where 'a' <= it <= 'z'

const headings = "ORDER:|Minute Entry:|MEMORANDUM OPINION AND ORDER:|AMENDED ORDER NO. 3:|ORDER."

const openings = """
  |IT IS ORDERED that|It is hereby ORDERED that|Accordingly,|For the reasons stated,|
  Pursuant to Rule 42(a),|Accordingly, pursuant to Fed. R. Civ. P. 42(a)(2), IT IS ORDERED that
  """

const plain_subjects = """
  A1|Case No. A1 (ABC)|Birch v. Acme, Inc., A1,|A1 (Bank of Utah et al. v. The Acme Co.)|
  In re Acme Widget Litigation, A1,|BIRCH V. ACME CORP., A1,
  """

// An order about A1 that has only what README.md allows before its verb.
pub data PlainOrder { heading: Choice, opening: Choice, subject: Choice, verb: Choice }

pub fn PlainOrder.pieces(self) -> List<Text> {
  verbs = "is consolidated with L3|shall be severed from L3|reassigned to lead case L3"
  [
    pick(headings, @heading),
    pick(openings, @opening),
    pick(plain_subjects, @subject),
    pick(verbs, @verb),
  ]
}

pub fn PlainOrder.event(self) -> Event {
  events: [Event; 3] = [
    :consolidation("a1", "l3"),
    :severance("a1", "l3"),
    :new_lead("a1", none, "l3"),
  ]
  events[@verb % 3]
}

// A sentence that reassigns 102, up to its last "to". It has only what README.md allows there.
pub data Route { verb: Choice, from: Choice }

pub fn Route.pieces(self) -> List<Text> {
  verbs = """
    ORDER: #102 is reassigned|ORDER reassigning #102|ORDER reassigning Case No. #102 (ABC)|
    ORDER granting motion to reassign member case Birch v. Acme, Inc., #102,|
    ORDER REASSIGNING CASE: #102 shall be reassigned|ORDER severing #102 and reassigning it
    """
  [pick(verbs, @verb), pick("|from #101|from the lead case, Alder v. Acme, #101,", @from)]
}
