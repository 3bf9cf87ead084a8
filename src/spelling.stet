// What the way a word is written says about it, whatever lists it's on.

import unicode

// As in "Ma", and not "MA", "ma" or "Ma.".
pub fn is_written_as_name(word: Str) -> Bool {
  starts_with_capital(word) and has_lower_case(word) and not word.ends_with(".")
}

pub fn starts_with_capital(word: Str) -> Bool {
  word.bytes.decode_char(0) is some((first, _)) and unicode.is_upper(first)
}

pub fn has_lower_case(word: Str) -> Bool {
  for char in word.chars {
    if unicode.is_lower(char) { return true }
  }

  false
}
