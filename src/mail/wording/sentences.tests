// Where a sentence ends, and how an abbreviation is read.
import ../shorthand { Choice, pick }
import ./reading { Reading, moved, read, read_federal }
import ./samples { Letter }

// Each of these abbreviations is beside its word. README.md lists them.
const shortened = """
  Jan. January|Feb. February|Mar. March|Apr. April|Jun. June|Jul. July|Aug. August|Sep. September|
  Sept. September|Oct. October|Nov. November|Dec. December|Mr. Mister|Mrs. Mistress|Ms. Miz|
  Dr. Doctor|Pharm. Pharmaceutical|Sec. Securities|Litig. Litigation|Assn. Association|
  Bros. Brothers|Dept. Department|Ins. Insurance|Mfg. Manufacturing|Nat. National|St. Saint|
  Univ. University|Fed. Federal
  """

// Sentences with a word at @, and the dockets that each moves.
const frames_for_a_word: List<(Text, List<Int>)> = [
  ("ORDER: #102 is severed effective @ 15 unless Acme objects", []),
  ("ORDER: #102 is severed effective @ 15", [102]),
  ("ORDER: #102 is severed at the request of @ Birch; this is subject to appeal", []),
  ("ORDER: If Acme and @ Birch agree, #102 is severed", []),
  ("ORDER: #104 is consolidated into #101 (In re Acme @) once the fee is paid", []),
  ("ORDER severing #102, Birch v. Acme @ Holdings, and #103", [102, 103]),
  ("ORDER: #102 and @ Cole v. Acme, #103, are severed", [102, 103]),
  ("ORDER severing #102, Birch v. Acme @ Holdings, and all related cases", []),
]

test "a sentence ends at a period, but not at an abbreviation" {
  expect split_sentences("See No. 5 (Alder v. Acme). So ordered; [7] filed")
    == [["See", "No.", "5", ",", "Alder", "v.", "Acme", ","], ["So", "ordered", ";", "7", "filed"]]
}

test "a listed abbreviation never hides a condition, or part of a list" (
  word: Choice,
  frame: Choice,
  is_upper: Bool,
) {
  (text, dockets) = frames_for_a_word[frame % frames_for_a_word.size]
  for spelling in pick(shortened, word).words() {
    whole = "{text.replace("@", if is_upper { spelling.upper_ascii() } else { spelling })}."
    reading = read_federal(whole)
    expect moved(reading) == dockets and reading.is_unclear == dockets.is_empty()
  }
}

test "a sentence is read as if its abbreviation were written in full, whatever is against it" (
  word: Choice,
  frame: Choice,
  before: Choice,
) {
  frames = frames_for_a_word.map(it => it.0) + [
    "ORDER: @ of Utah v. Acme, #102, is severed",
    "ORDER: Effective @ 4, 2024, #102 and #103 are reassigned to Judge Lee",
  ]
  text = frames[frame % frames.size].replace("@", "{pick("|\"|“|[|mid-|15-|Acme/|—", before)}@")
  (short, some(full)) = pick(shortened, word).cut(' ') else panic("it has two words")
  expect read_federal("{text.replace("@", short)}.") == read_federal("{text.replace("@", full)}.")
}

test "the words before a docket's number may be shortened too" {
  kind = each("Civ. No.", "Civil No.", "Civ. Action", "Dkt. No.", "Dkt.", "Docket")
  order = each("@#102 is severed.", "#102 is reassigned to @#105.")
  expect read_federal("ORDER: {order.replace("@", "{kind} ")}")
    == read_federal("ORDER: {order.replace("@", "")}")
}

test "no full stop ends a sentence inside a pair of brackets" (
  letters: List<Letter>,
  aside: Choice,
) {
  word = letters.into_text() else panic("letters are text")
  asides = "(Birch v. @ Corp.)|(Birch v. @)|(Birch v. @ (Utah) @ Holdings)|(Birch v. Acme (@) @)"
  text = "ORDER severing #102 {pick(asides, aside).replace("@", "Z{word}.")}"
  expect read_federal("{text} unless Acme objects.") == Reading { is_unclear: true }
  expect read_federal("{text} and #103. Trial is stayed if Acme appeals.")
    == read_federal("ORDER severing #102 and #103.")
}

test "any other full stop ends a sentence, even after a bracket that has no pair" {
  text = each(
    "#102 is severed (see above. Trial is stayed if Acme appeals.",
    "#102 is severed. 2) Trial is stayed (if Acme appeals).",
    "#102 is severed (see above. Trial is stayed (if Acme appeals).",
    "#102 is severed on 15 May. If Acme appeals, trial is stayed.",
    "#102 is severed on the motion of Réal. If Acme appeals, trial is stayed.",
    "#102 is severed, as Acme's. If Acme appeals, trial is stayed.",
    "The Court severs #102-MS. If Acme appeals, trial is stayed.",
  )
  expect read_federal("ORDER: {text}") == read_federal("ORDER: #102 is severed.")
}

test "a full stop in brackets still ends a judge's name, and is no part of a docket" {
  expect read("ORDER (Case reassigned to Judge Ann B. Lee{each(".", ". Judge Kim is off.")})")
    == Reading { events: [:new_judge(none, "Judge Ann B. Lee")] }
  expect read("ORDER (A1 is severed from {each("L3.", "\"L3\".", "(L3).")})")
    == Reading { events: [:severance("a1", "l3")] }
}
