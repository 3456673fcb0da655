// Gives each word of a clause a token, which says what part it may play in an order.
import history/notices { this_case }
import text/words { has_digit, is_one_of }
import ./docket_numbers { Context }
import ./judges { judge_at }
import ./sentences { Sentence }
import ./vocabulary { Verb, has_verb_stem, is_case_word, plain_word }

pub type Preposition = into | alongside | from | within

pub type Token =
  | docket(Text)   // a number, or `this_case`
  | passive(Verb)  // "is severed"
  | active(Verb)   // "severing"
  | mention        // an action that's spoken of but not taken, as in "motion to sever"
  | preposition(Preposition)
  | lead  // "lead case"
  | judge(Text)
  | auxiliary  // "is"
  | conjunction
  | pause  // a comma, a colon or a bracket
  | granted
  | denial
  | caveat  // a word that may undo or limit the rest of the sentence
  | other

pub fn Token.is_verb(self) -> Bool { self is :passive(_) | :active(_) }

// A sentence in lower case, without the words that only add emphasis.
type Words {
  plain: List<Text>,
  written: List<Text>,
  dockets: List<Text?>,
  granted_at: Int?,
  requested_at: Int?,  // where a request that isn't being granted begins
}

// `plain` is in lower case, and is "," for every pause. A word such as "the" has no token.
pub data Word { written: Text, plain: Text, token: Token? }

pub fn tokenize(sentence: Sentence, context: Context) -> List<Word> {
  (written, plain) = spell(sentence)
  words = Words {
    dockets: plain.map(word => context.docket(word)),
    granted_at: granted_request(plain),
    requested_at: open_request(plain),
    plain,
    written,
  }

  var all = List.filled_by(words.plain.size, at => Word {
    written: words.written[at],
    plain: words.plain[at],
    token: if words.is_this_case(at) { :docket(this_case) } else { words.token(at) },
  })

  words.read_namings(edit all)
  all
}

// Between a docket and "the lead case", "will" is read as "shall", and "serve" and "deemed" are
// passed over, as "designated" is. Anywhere else, they keep their tokens.
fn Words.read_namings(self, edit all: [Word]) {
  var start = 0
  for end in 1..all.size {
    if all[end].token is none | some(:auxiliary | :pause) or @is_naming_verb(end) { continue }
    is_naming = match (all[start].token, all[end].token) {
      (some(:lead), some(:docket(_))) => true
      // "Lead class counsel" isn't a case.
      (some(:docket(_)), some(:lead)) =>
        all.get(end + 1)?.token != :other or @at(end + 2) != "counsel"
      else => false
    }

    for at in start + 1..end {
      if is_naming and @is_naming_verb(at) {
        all[at].token = if @at(at) == "will" { :auxiliary } else { none }
      }
    }

    start = end
  }
}

fn Words.is_naming_verb(self, at: Int) -> Bool {
  match @at(at) {
    "will" => @at(at + 1) == "be" or @at(at + 1) == "serve" and @at(at + 2) == "as"
    "serve" => @at(at + 1) == "as"
    "deemed" => true
    else => false
  }
}

// Returns the words as they're written and as they're compared. "De-consolidated" and
// "unconsolidated" are spelled as Verb does, even if a line of the mail ended at the hyphen.
fn spell(sentence: Sentence) -> (List<Text>, List<Text>) {
  var all_written = List<Text>(), all_plain = List<Text>()
  for written in sentence {
    var plain: Text = if written is ":" | ";" { "," } else { plain_word(written) }
    if plain[..] is "hereby" | "now" | "further" | "also" { continue }
    if plain.cut_text("consolidat") is (prefix, some(ending)) {
      is_wrapped = prefix.is_empty() and is_undoing(all_plain.last() else "")
      if is_wrapped { _ = (all_written.pop(), all_plain.pop()) }
      if is_wrapped or is_undoing(prefix) { plain = "deconsolidat{ending}" }
    }

    all_written.push(written)
    all_plain.push(plain)
  }

  (all_written, all_plain)
}

fn is_undoing(prefix: Str) -> Bool {
  is_one_of(prefix.trim_suffix("-").trim_suffix("\u{2010}").trim_suffix("\u{2011}"), "de un")
}

pub fn tokens_in(words: [Word]) -> List<Token> { words.filter_map(word => word.token) }

// Finds "sever" in "granting motion to sever" and "the motion to sever is granted", but not in
// "granting leave to file a motion to sever".
fn granted_request(words: [Text]) -> Int? {
  to = try words.find_where(word => is_one_of(word, "to for"))
  (before, after) = (words[..to], words[to..])
  if not is_one_of(try before.last(), "motion motions") { return none }
  if before.any(word => is_one_of(word, "granting grants")) { return to + 1 }

  verb = try after.find_where(word => is_one_of(word, "is are"))
  if after.get(verb + 1) is some("granted") { to + 1 } else { none }
}

fn open_request(words: [Text]) -> Int? {
  at = try words.find_where(
    word => word[..] is "motion" | "motions" | "proposed" | "request" | "application"
  )
  if words[..at].has("granting") { none } else { at }
}

// Returns "" before the first word and after the last.
fn Words.at(self, at: Int) -> Str { @plain.get(at) else "" }

fn Words.is_docket(self, at: Int) -> Bool { 0 <= at < @dockets.size and @dockets[at] is not none }

// Whether this is "case" in "this case" or "Case severed", with no number to say which.
fn Words.is_this_case(self, at: Int) -> Bool {
  if not is_single_case(@at(at)) { return false }
  if @at(at - 1) == "this" {
    var next = at + 1
    while is_one_of(@at(next), ", no number") { next += 1 }

    // In "this case, X and Y", X is the next in a list, and not this case's number.
    is_list = @at(at + 1) == "," and (@written[at + 1] == ";" or @at(next + 1) == "and")
    return is_list or not @is_docket(next)
  }

  verb = if @at(at + 1) == "is" { at + 2 } else { at + 1 }
  (at == 0 or is_one_of(@at(at - 1), ", the")) and Verb.all.any(it => it.participle == @at(verb))
}

// "This case" is never a plural, and may be "this matter".
fn is_single_case(word: Str) -> Bool { word is "case" | "action" | "matter" }

// Returns none for a word that may come between two others without changing how they relate.
fn Words.token(self, at: Int) -> Token? {
  if @dockets[at] is some(number) { return :docket(number) }
  word = @plain[at]
  for verb in Verb.all {
    if word == verb.participle { return @participle(at, verb) }
    if word == verb.infinitive and @granted_at == at { return :active(verb) }
    if word == verb.gerund and @is_own_act(at) { return :active(verb) }
    if word.strip_suffix("s") == verb.infinitive { return :active(verb) }
    if word == verb.infinitive or word == verb.gerund or word == verb.noun { return :mention }
  }

  if @is_unread_verb(at) { return :mention }
  if judge_at(@written, @plain, at) is some(name) { return :judge(name) }
  if word == "lead" and not is_one_of(@at(at + 1), "counsel plaintiff plaintiffs attorney") {
    return :lead
  }

  if word == "may" and @at(at + 1) == "be" or word == "part" and @at(at - 1) == "in" {
    return :caveat
  }

  if is_case_word(word) { return none }
  match word[..] {
    "into" | "to" | "under" => :preposition(:into)
    "with" => :preposition(:alongside)
    "from" => :preposition(:from)
    "in" | "of" | "on" | "against" => :preposition(:within)
    "is" | "are" | "shall" | "be" | "has" | "have" | "been" | "remains" | "remain" => :auxiliary
    "and" | "&" => :conjunction
    "," => :pause
    "granted" | "granting" | "grants" => :granted
    "deny" | "denies" | "denying" | "denied" => :denial
    "not" | "never" | "neither" | "nor" | "longer" | "except" | "but" | "if" | "unless" => :caveat
    "whether" | "why" | "should" | "would" | "will" | "was" | "were" | "previously" => :caveat
    "vacating" | "vacated" | "requests" | "argues" | "proposes" | "recommends" => :caveat
    "docket" | "dockets" | "civil" | "member" => none
    "no" | "nos" | "number" | "numbers" | "the" | "this" | "as" | "designated" => none
    "civ" | "dkt" if @leads_to_docket(at + 1) => none
    else => :other
  }
}

// Tells "Dkt. No. X" from "Dkt. No. 12", which cites a document.
fn Words.leads_to_docket(self, at: Int) -> Bool {
  var next = at
  while is_case_word(@at(next)) or is_one_of(@at(next), "no nos") { next += 1 }
  @is_docket(next)
}

// Tells "is consolidated" and "consolidated into" from "the consolidated complaint".
fn Words.participle(self, at: Int, verb: Verb) -> Token {
  (previous, next) = (@at(at - 1), @at(at + 1))
  if is_one_of(previous, "is are been") or previous == "be" and @at(at - 2) == "shall" {
    return :passive(verb)
  }

  if is_one_of(previous, "be not longer was were") { return :mention }
  has_subject =
    at == 0 or has_digit(previous) or is_case_word(previous) or is_one_of(previous, "and ,")
  is_verb = next.is_empty() or is_one_of(next, "into with under to from for as and ,")
  if has_subject and is_verb { return :passive(verb) }

  // As in "Case reassigned at random to X".
  goes_somewhere =
    verb == :reassign and has_subject and not is_case_word(next) and @plain[at..].has("to")
  if goes_somewhere or @is_unread_verb(at) { :mention } else { :other }
}

// Whether this may be the verb, as in "is reconsolidated", "stands severed" or "re-assigning".
fn Words.is_unread_verb(self, at: Int) -> Bool {
  if not has_verb_stem(@plain[at]) { return false }
  word = @plain[at].replace("-", "")
  Verb.all.any(verb => {
    [verb.infinitive, verb.gerund, verb.noun].any(form => word.ends_with(form))
      or word.contains(verb.participle) and not @is_adjective(at)
  })
}

// Whether a participle only describes the next word, as in "the consolidated complaint".
fn Words.is_adjective(self, at: Int) -> Bool {
  for before in reverse at - 3..at {
    if is_one_of(@at(before), "is are be been") { return false }
    if is_one_of(@at(before), "the a an all any in of on for to its this these") {
      if before == at - 1 { return true }
      break
    }
  }

  next = @at(at + 1)
  not next.is_empty()
    and not @is_docket(at + 1)
    and not is_one_of(next, ", and as by for from herewith into the these this to under with")
}

// Whether a word such as "severing" says what this order does. It doesn't in "hearing on severing",
// "the order severing" or "motion for an order staying and severing".
fn Words.is_own_act(self, at: Int) -> Bool {
  if at > 0 and not is_one_of(@at(at - 1), "order and ,") { return false }
  article = @at(at - 2)
  is_cited = @at(at - 1) == "order"
    and (is_one_of(article, "the an its prior court's re") or article.parse_digits(10) is not none)
  not is_cited and (@requested_at else at) >= at
}
