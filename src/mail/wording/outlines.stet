// Reduces a clause to its dockets, case names, verbs and the words that aren't understood.
// README.md lists the wording that's passed over here, so keep the two alike.
import history/notices { this_case }
import history/stamps { stamp_wordings }
import text/words { is_one_of }
import ./docket_numbers { Context }
import ./tokens { Token, Word, tokens_in }

pub type Part = token(Token) | case_name | condition | unknown(Text)

pub fn is_verb(part: Part) -> Bool { part is :token(token) and token.is_verb() }
pub fn has_verb(parts: [Part]) -> Bool { parts.any(part => is_verb(part)) }

pub fn outline(words: [Word], context: Context) -> List<Part> {
  var parts = List<Part>(), at = heading_size(words)
  names = case_names(words, at)
  while at < words.size {
    word = words[at]
    var size = 1
    if phrase_size(words[at..], set_phrases) is some(found) {
      size = found
    } else if phrase_size(words[at..], conditions) is not none {
      parts.push(:condition)
    } else if begins_limit(words[at..], context) and can_be_limited(parts) {
      parts.push(:token(:caveat))
    } else if names.get(at) is some(end) {
      parts.push(:case_name)
      size = end - at
    } else if word.token is some(token) and token != :other {
      parts.push(:token(token))
      if token is :judge(name) { size = name.words().count() }
    } else if not is_link(words, at) {
      parts.push(:unknown(word.plain))
    }

    at += size
  }

  parts
}

fn begins_limit(words: [Word], context: Context) -> Bool {
  phrase_size(words, limits) is not none
    or not context.stands and phrase_size(words, stamp_phrases) is not none
}

// Whether the next words would be about an order's verb, or its dockets.
fn can_be_limited(parts: [Part]) -> Bool {
  last = parts.last_where(part => part != :token(:pause)) else return false
  is_verb(last) or last is :token(:docket(_) | :lead | :granted) | :case_name
}

fn is_link(words: [Word], at: Int) -> Bool {
  word = words[at]
  if word.plain == "no" { return words.get(at + 1)?.token is some(:docket(_)) }
  word.token is none or is_initials(words, at) or is_one_of(word.plain, linking_words)
}

// Whether this is the "ABC" of "X (ABC)".
pub fn is_initials(words: [Word], at: Int) -> Bool {
  words[at].written.size <= 3
    and words[at].written.bytes.all(byte => byte is 'A'..='Z')
    and words.get(at - 2)?.token is some(:docket(_))
    and words[at - 1].plain == ","
    and words.get(at + 1)?.plain == ","
}

const linking_words = "both each these following related above-captioned matter matters designates"

// A phrase has a slot for each word, and pauses between them don't count. In a slot, | separates
// the choices, and ? at the end makes it optional. # is a number, 's is a possessive, and * is any
// word that isn't a key word.
data Slot { choices: List<Text>, is_optional: Bool }

type Phrase = List<Slot>

fn phrases(lines: Str) -> List<Phrase> {
  lines.lines().map(line => line.words().map(slot => Slot {
    choices: slot.trim_suffix("?").split('|').map(choice => copy choice),
    is_optional: slot.ends_with("?"),
  }))
}

const set_phrases = phrases("""
  it is so|therefore? ordered that?
  ordered that?
  accordingly|therefore
  for the reasons stated above|below|herein? on? the? record?
  for the foregoing reasons
  pursuant to rule # a|b? 1|2|3?
  pursuant to federal rule of civil procedure # a|b? 1|2|3?
  of the federal rules of civil procedure
  pursuant to fed r civ p # a|b? 1|2|3?
  the court orders? that?
  granting #? 's? joint|unopposed? motion to|for * and
  granting|grants the? #? 's? joint|unopposed? motion|motions to
  granting #? 's? joint|unopposed? motion for consolidation|severance
  's? joint|unopposed? motion|motions to
  motion is granted
  for all? further|pretrial? purposes|proceedings|trial
  as well as
  as provided
  upon consent
  """)

const conditions = phrases("""
  until|once|if|unless|when|upon|provided|conditioned|conditionally|contingent
  in the event
  subject to
  on the? condition
  as|so long|soon as
  """)

// These hold an order back, or narrow it, but only if they come straight after it.
const limits = phrases("""
  only|effective? after|pending|absent|assuming|barring|whenever
  depending|dependent on
  only? as to
  only? with respect|regard to
  only? insofar as
  only? to the extent
  only? for? count|counts|claim|claims|counterclaim|counterclaims
  """)

// So do a stamp's words, even with punctuation among them, unless the filing stands.
const stamp_phrases = phrases(stamp_wordings.join("\n"))

const askings = phrases("""
  ask|asks|asked|suggest|suggests|suggested|urge|urges|urged|propose|proposed that|to|for
  argue|argued|contend|contends|contended that
  decline|declines|declined|refuse|refuses|refused|object|objects|objected to
  move|moves|moved that|for
  move|moves|moved to have|make|name|deem|designate|appoint
  seeks|wants|prefers|opposes|rejects
  """)

const motions = phrases("""
  request|requested that
  motion|motions|request to have|make|name|deem|designate|appoint
  """)

// Finds where a request or a refusal begins. A motion that's granted isn't one.
pub fn request_start(words: [Word]) -> Int? {
  is_granted = words.any(word => word.token == :granted)
  for at in 0..words.size {
    if phrase_size(words[at..], askings) is not none
        or not is_granted and phrase_size(words[at..], motions) is not none {
      return at
    }
  }

  none
}

// Returns how many words the first phrase that fits takes up.
fn phrase_size(words: [Word], choices: [Phrase]) -> Int? {
  if (try words.first()).plain == "," { return none }
  for phrase in choices {
    if fit(words, phrase) is some(size) { return size }
  }

  none
}

fn fit(words: [Word], phrase: Phrase) -> Int? {
  var size = 0
  for slot in phrase {
    var next = size
    while words.get(next)?.plain == "," { next += 1 }
    if next < words.size and slot.choices.any(choice => is_choice(words[next], choice)) {
      size = next + 1
    } else if not slot.is_optional {
      return none
    }
  }

  size
}

fn is_choice(word: Word, choice: Str) -> Bool {
  match choice {
    "#" => word.token == :other and word.plain.parse_digits(10) is not none
    // The apostrophe of "plaintiffs'" has been trimmed.
    "'s" => ["'s", "’s", "s’"].any(it => word.plain.ends_with(it))
      or is_one_of(word.plain, "plaintiffs defendants parties")
    "*" => word.token == :other
    else => word.plain == choice
  }
}

const kinds = "order entry opinion notice"

pub const heading_words = """
  , & and minute memorandum decision stipulation stipulated consent agreed amended corrected text only
  text-only paperless electronic docket oral sealed scheduling pretrial case management transfer
  consolidation severance reassignment initial final first second third supplemental omnibus
  """

const heading_ends = phrases("""
  of|on|re|regarding case? consolidation|severance|deconsolidation|reassignment
  no|number? #
  for proceedings held?
  that|-|--|–|—
  """)

// Measures a heading such as "AMENDED ORDER NO. 3", or returns 0 if the words begin with none.
fn heading_size(words: [Word]) -> Int {
  run = words.find_where(
    word => not is_one_of(word.plain, heading_words) and not is_one_of(word.plain, kinds)
  )
  kind =
    words[..run else words.size].find_last_where(word => is_one_of(word.plain, kinds)) else return 0
  var size = kind + 1
  while (phrase_size(words[size..], heading_ends) else signature_size(words[size..]))
      is some(more) {
    size += more
  }

  size
}

// In "ORDER (X): Y is severed", X only says where the order was entered.
pub fn tokens_without_caption(words: [Word]) -> List<Token> {
  colon = words.find_where(word => word.written == ":") else 0
  verb = words.find_where(word => word.token is some(:passive(_))) else 0
  start = if colon < verb { heading_size(words) } else { 0 }
  is_caption = 0 < start < colon
    and words[start..colon].all(
      word => word.token is none | some(:docket(_) | :pause | :conjunction)
    )
    and words[colon..verb].any(word => word.token is some(:docket(number)) and number != this_case)
  if is_caption { tokens_in(words[..start]) + tokens_in(words[colon..]) } else { tokens_in(words) }
}

// Measures "before Judge Ann Lee", if a colon follows it.
fn signature_size(words: [Word]) -> Int? {
  if not is_one_of((try words.first()).plain, "by before") { return none }
  size = 1 + try words[1..].find_where(word => not is_name_word(word))
  if words[size].written == ":" and words[..size].any(word => word.plain == "judge") {
    size
  } else {
    none
  }
}

// Returns where each case name ends, by where it begins.
pub fn case_names(words: [Word], start: Int) -> Map<Int, Int> {
  var names = Map<Int, Int>(), free = start
  for at in start..words.size {
    if at <= free { continue }
    is_in_re = words[at - 1].plain == "in" and words[at].plain == "re"
    if not is_in_re and not is_one_of(words[at].plain, "v vs") { continue }

    before = if is_in_re { 1 } else { plaintiff_size(words[free..at]) }
    after = party_size(words[at + 1..])
    if before > 0 and after > 0 {
      free = at + 1 + after
      names[at - before] = free
    }
  }

  names
}

// Capitals tell a name from the words before it, so where all are capitals, it gets just one.
fn plaintiff_size(words: [Word]) -> Int {
  var size = 0, capitals = 0
  for at, word in reverse words {
    if is_party_word(word) {
      is_capitals = word.plain.size > 1 and word.written == word.written.upper_ascii()
      if is_capitals
          and not is_one_of(word.plain, name_ends)
          and not is_one_of(word.plain, bodies) {
        capitals += 1
      }

      if capitals > 1 { break }
      size = words.size - at
    } else if size == 0 or not is_inside_name(words, at) {
      break
    } else if word.plain == "of" and not is_one_of(words.get(at - 1)?.plain else "", bodies) {
      break  // as in "Count III of Birch v. Acme"
    }
  }

  if size == 0 and words.last()?.token == :other { 1 } else { size }
}

fn party_size(words: [Word]) -> Int {
  var size = 0
  for at, word in words {
    if is_party_word(word) or at == 0 and word.token == :other {
      size = at + 1
    } else if not is_inside_name(words, at) {
      break
    }
  }

  size
}

fn is_party_word(word: Word) -> Bool { is_name_word(word) or is_one_of(word.plain, name_ends) }

fn is_inside_name(words: [Word], at: Int) -> Bool {
  is_one_of(words[at].plain, "of the & de van ex rel")
    or words[at].written == "," and is_one_of(words.get(at + 1)?.plain else "", name_ends)
}

const bodies = """
  bank board city county department dept estate people state states trustees univ university
  """

const name_ends = "inc corp co ltd llc llp l.l.c l.p lp n.a p.c plc jr sr et al"

pub fn is_name_word(word: Word) -> Bool {
  first = word.written[0]
  word.token == :other
    and (first is 'A'..='Z' or first > 127)
    and not is_one_of(word.plain, not_names)
}

// These may have a capital for another reason, as in "After Birch v. Acme is consolidated".
const not_names = """
  v vs re after before when whenever where while although though because since assuming supposing
  suppose pending absent without had having until once upon provided that how for by order court
  plaintiff plaintiffs defendant defendants parties counsel movant motion request proposed
  """
