// The words that several of the reader's steps know.
import text/words { is_one_of }

// Returns a word as it's compared. The functions below take it in that form.
pub fn plain_word(word: Str) -> Text { word.lower_ascii().trim_suffix(".") }

pub table Action | infinitive: Str | participle: Str  | gerund: Str       | noun: Str {
  consolidate    | "consolidate"   | "consolidated"   | "consolidating"   | "consolidation"
  sever          | "sever"         | "severed"        | "severing"        | "severance"
  deconsolidate  | "deconsolidate" | "deconsolidated" | "deconsolidating" | "deconsolidation"
  reassign       | "reassign"      | "reassigned"     | "reassigning"     | "reassignment"
}

// Whether a text may speak of an action. It's in lower case.
pub fn has_action(text: Str) -> Bool {
  ["consolidat", "sever", "reassign", "re-assign"].any(stem => text.contains(stem))
}

pub fn is_month(word: Str) -> Bool {
  is_one_of(word, "jan feb mar apr may jun jul aug sep oct nov dec")
}
