// Decides whether the dockets beside "reassigned to Judge Lee" are the ones that get that judge.
// Any words may stand before that verb, so a docket there may belong to them.
import history/notices { this_case }
import text/words { is_one_of }
import ./objects { is_direction, is_other_word }
import ./outlines { Part, is_verb }
import ./tokens { Word }

pub type Subjects =
  | one_list
  | only_this_case  // as in "X having settled, this case is reassigned"
  | unclear

pub fn find_subjects(words: [Word], parts: [Part]) -> Subjects {
  list = beside_last_verb(parts)
  gaps = list.split_where(part => part is :token(:docket(_)))
  if gaps.size < 2 { return :one_list }

  auxiliary = last_auxiliary(words)
  if not has_other_object(words, gaps, auxiliary)
      and begins_list(gaps[0])
      and gaps[1..gaps.size - 1].all(gap => continues_list(gap))
      and ends_list(gaps[gaps.size - 1]) {
    return :one_list
  }

  is_last = list.last_where(part => part != :token(:auxiliary)) == :token(:docket(this_case))
  is_alone = auxiliary == "is" or auxiliary == "" and not list.has(:token(:conjunction))
  if is_last and is_alone { :only_this_case } else { :unclear }
}

// Returns what stands before a passive verb, or between an active one and its "from" or "to".
fn beside_last_verb(parts: [Part]) -> [Part] {
  verb = parts.find_last_where(part => is_verb(part)) else return parts[..0]
  (before, after) = (parts[..verb], parts[verb + 1..])
  if parts[verb] is :token(:active(_)) {
    after[..after.find_where(part => is_direction(part)) else after.size]
  } else {
    before[(before.find_last_where(part => is_verb(part)) else -1) + 1..]
  }
}

// Returns the word before the last passive verb if it's one such as "is", or else "".
fn last_auxiliary(words: [Word]) -> Str {
  verb = words.find_last_where(word => word.token is some(:passive(_))) else return ""
  if words.get(verb - 1)?.token == :auxiliary { words[verb - 1].plain } else { "" }
}

// Whether the first of several dockets belongs to a word before it, as in "The Court dismisses X,
// and Y is reassigned" or "Judge Kim keeping X, Y and Z are reassigned".
fn has_other_object(words: [Word], gaps: [[Part]], auxiliary: Str) -> Bool {
  if gaps.size < 3 { return false }
  if auxiliary == "is" { return gaps[0].any(part => part is :unknown(_)) }

  first = words.find_where(word => word.token is some(:docket(_))) else return false
  gaps[0].last() is some(:unknown(word))
    and words.get(first - 1)?.plain == word
    and not gaps[1].has(:token(:conjunction))
}

// It doesn't in "all cases other than X" or "in lead case X".
fn begins_list(gap: [Part]) -> Bool {
  match gap.last_where(part => part != :token(:lead)) {
    some(:unknown(word)) => not is_one_of(word, "than besides excluding excepting save unlike")
    some(:token(:preposition(_))) => false
    else => true
  }
}

// It does in "X (the Birch action), Y" and "X and the later Y", but not in "X having settled, Y" or
// "X (lead case Y)".
fn continues_list(gap: [Part]) -> Bool {
  last = gap.find_last_where(part => is_wording(part)) else return true
  not is_wording(gap[0])
    and (gap.has(:token(:conjunction))
      or gap[last + 1..].starts_with([:token(:pause), :token(:pause)]))
}

// It does in "X, now before Judge Kim, is", but not in "X having settled, the rest are".
fn ends_list(gap: [Part]) -> Bool {
  last = gap.find_last_where(part => part is :token(:pause | :conjunction)) else return true
  not gap[last..].any(part => is_wording(part))
}

fn is_wording(part: Part) -> Bool {
  is_other_word(part) or part is :token(:lead | :preposition(_))
}
