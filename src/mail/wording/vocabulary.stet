// The words that several of the reader's steps know.
import text/words { is_one_of }

// Returns a word as it's compared. The functions below take it in that form.
pub fn plain_word(word: Str) -> Text { word.lower_ascii().trim_suffix(".") }

// The verbs by which a court moves a case.
pub table Verb  | infinitive: Str | participle: Str  | gerund: Str       | noun: Str {
  consolidate   | "consolidate"   | "consolidated"   | "consolidating"   | "consolidation"
  sever         | "sever"         | "severed"        | "severing"        | "severance"
  deconsolidate | "deconsolidate" | "deconsolidated" | "deconsolidating" | "deconsolidation"
  reassign      | "reassign"      | "reassigned"     | "reassigning"     | "reassignment"
}

// Whether a text, in lower case, may have one of those verbs in any form.
pub fn has_verb_stem(text: Str) -> Bool {
  ["consolidat", "sever", "reassign", "re-assign"].any(stem => text.contains(stem))
}

// A few rules take "matter" or "docket" for a case too, and say so where they do.
pub fn is_case_word(word: Str) -> Bool { word is "case" | "cases" | "action" | "actions" }

pub fn is_month(word: Str) -> Bool {
  is_one_of(word, "jan feb mar apr may jun jul aug sep oct nov dec")
}
