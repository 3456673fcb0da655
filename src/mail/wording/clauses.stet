// Splits a sentence at its semicolons, and gives each clause its tokens and its outline.
import text/words { is_one_of }
import ./docket_numbers { Context }
import ./doubts { Hedge }
import ./lists { split_outside_lists }
import ./outlines { Part, outline, request_start, tokens_without_caption }
import ./sentences { Sentence }
import ./tokens { Token, Word, tokenize }
import ./vocabulary { Verb }

pub data Clause {
  written: List<Text>,
  words: List<Word>,
  tokens: List<Token>,
  // Its outline. That's empty if it's a whole sentence that speaks of no action and no lead.
  parts: List<Part>,
  // This depends on the sentence's other clauses, so `add_hedges` sets it afterward.
  hedge: Hedge? = none,
}

pub fn split_clauses(sentence: Sentence, context: Context) -> List<Clause> {
  all = split_outside_lists(sentence, context)
  all.map(written => {
    words = tokenize(written, context)

    // Most sentences order nothing, and an outline is slow to make.
    is_needed = all.size > 1
      or words.any(word => word.token is some(:passive(_) | :active(_) | :mention | :lead))
    parts = if is_needed { outline(words, context) } else { List<Part>() }
    tokens = tokens_without_caption(words)
    Clause { written, words, tokens, parts }
  })
}

pub fn Clause.is_plain(self) -> Bool { @hedge is none }
pub fn Clause.has_verb(self) -> Bool { @tokens.any(token => token.is_verb()) }
pub fn Clause.has_judge(self) -> Bool { @tokens.any(token => token is :judge(_)) }

// Whether it takes an action, or speaks of one that it doesn't plainly deny.
pub fn Clause.may_order(self) -> Bool { @has_verb() or is_undecided(@words) }

// Whether a request or a refusal stands before its verb.
pub fn Clause.is_request(self) -> Bool {
  verb = @words.find_where(word => word.token is some(it) and it.is_verb()) else return false
  request_start(@words) is some(start) and start < verb
}

// Past an "and", a denial covers only what's asked for, and not "denying a stay and severing X".
fn is_undecided(words: [Word]) -> Bool {
  if not has_token(words, :mention) { return false }
  if has_token(words, :granted) or not has_token(words, :denial) { return true }

  pieces = words.split_where(word => word.token == :conjunction)
  for at, piece in pieces {
    mention = piece.find_where(word => word.token == :mention) else continue
    is_asked = piece[..mention].any(word => is_one_of(word.plain, requests))

    // As in "motion to sever and reassign".
    is_asked_too = Verb.all.any(verb => verb.infinitive == piece[0].plain)
      and pieces.get(at - 1)?.last()?.token == :mention
    if not (has_token(piece, :denial) or is_asked or is_asked_too) { return true }
  }

  false
}

const requests = "motion motions request application"

fn has_token(words: [Word], token: Token) -> Bool { words.any(word => word.token == token) }
