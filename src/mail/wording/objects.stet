// Finds dockets that stand after a verb, but that other words may be about.
import ./outlines { Part, is_verb }

// Whether there's such a docket, as Y is in "severing X and staying Y". `leads` are the dockets
// that the clause calls the lead.
pub fn has_stray_docket(parts: [Part], leads: [Text]) -> Bool {
  var named = Set<Text>(), objects: Objects? = none, start = 0
  for at, part in parts {
    if is_verb(part) {
      is_severance =
        part is :token(:passive(verb) | :active(verb)) and verb is :sever | :deconsolidate
      objects = Objects { is_severance }
      start = at + 1
    } else if part is :token(:docket(number)) {
      if edit objects is some(it) and not it.add(number, parts[start..at], named, leads) {
        return true
      }

      named.add(number)
      start = at + 1
    }
  }

  false
}

// The dockets so far that the latest verb is about.
type Objects {
  is_severance: Bool,
  last: Text? = none,
  // One of them stood after a word such as "with" or "from".
  has_lead: Bool = false,
  // The sentence has gone on to something else, and has had such a word since.
  has_ended: Bool = false,
  is_redirected: Bool = false,
}

// Takes the next docket, with the gap before it. Returns false if it's a stray.
fn Objects.add(edit self, number: Str, gap: [Part], named: Set<Text>, leads: [Text]) -> Bool {
  is_directed = gap.any(part => is_direction(part))
  if not @has_ended and @reaches_across(gap) {
    @last = number
    if is_directed { @has_lead = true }
    return true
  }

  // It's harmless if it can't be given a new part to play.
  @has_ended = true
  if is_directed { @is_redirected = true }
  @last == number
    or named.has(number) and not @is_redirected
    or not @is_severance and leads.any(lead => lead == number)
}

// Whether any words in the gap only describe a docket, or the purpose of the order.
fn Objects.reaches_across(self, gap: [Part]) -> Bool {
  last_word = gap.find_last_where(part => is_other_word(part)) else return true
  if @last is not none and gap.first_where(part => part != :token(:pause)) == :token(:conjunction) {
    return false  // as in "X and staying Y"
  }

  if gap.find_last_where(part => is_direction(part)) is some(at) {
    return not @has_lead and not gap[at..].has(:token(:conjunction))
  }

  if @last is none { return not gap.has(:token(:conjunction)) }

  // A list goes on after "X (the Birch action) and" or "X (Birch),".
  rest = gap[last_word + 1..]
  rest.has(:token(:conjunction)) or rest.starts_with([:token(:pause), :token(:pause)])
}

pub fn is_direction(part: Part) -> Bool { part is :token(:preposition(:into | :alongside | :from)) }

// A number such as "[12]" only cites a document.
pub fn is_other_word(part: Part) -> Bool {
  part is :token(:mention | :judge(_)) or part is :unknown(word) and word.parse_digits(10) is none
}
