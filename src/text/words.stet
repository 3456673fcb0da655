// Small questions about a word, which know nothing of courts or of mail.
pub module

import unicode

// Spaces separate the choices.
pub fn is_one_of(word: Str, choices: Str) -> Bool { choices.words().has(word) }

pub fn has_digit(word: Str) -> Bool { word.bytes.any(byte => byte.is_digit()) }

pub fn has_letter_or_digit(text: Str) -> Bool {
  text.char_list().any(it => unicode.is_letter(it) or unicode.is_digit(it))
}
