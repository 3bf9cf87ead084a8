// What the way a word is written says about it, whatever lists it's on.

import unicode

// As in "Ma", and not "MA", "ma", "Ma." or "PhD".
pub fn is_written_as_name(word: Str) -> Bool {
  starts_with_capital(word)
    and has_lower_case(word)
    and not word.ends_with(".")
    and word.char_list().count(unicode.is_upper) == 1
}

pub fn starts_with_capital(word: Str) -> Bool {
  word.bytes.decode_char(0) is some((first, _)) and unicode.is_upper(first)
}

pub fn has_lower_case(word: Str) -> Bool {
  for char in word.chars {
    if unicode.is_lower(char) { return true }
  }

  false
}

// As in "de" and "'t", and not "De" or "al-Din".
pub fn is_in_lower_case(word: Str) -> Bool {
  has_lower_case(word) and not word.char_list().any(unicode.is_upper)
}

// Publishers often set the second or the third.
fn is_hyphen(char: Char) -> Bool { char is '-' | '\u{2010}' | '\u{2011}' }

// As in "J", "J.", "J.R." and "J.-P.".
pub fn is_initials(word: Str) -> Bool {
  letters = unicode
    .split_where(word, char => char == '.' or is_hyphen(char))
    .filter(letter => not letter.is_empty())
  not letters.is_empty()
    and letters.all(letter => starts_with_capital(letter) and unicode.grapheme_count(letter) == 1)
}

// A lone "O" may be a family name, but "O." is nothing but an initial.
pub fn is_dotted_initials(word: Str) -> Bool { word.has('.') and is_initials(word) }

// Adds runs such as "JA" and "JRR", which may also be short names in capitals.
pub fn may_be_initials(word: Str) -> Bool { is_initials(word) or is_short_capitals(word) }

// In a name that's all in capitals, a short word is no likelier to be initials than any other.
pub fn counts_as_initials(word: Str, is_mixed_case: Bool) -> Bool {
  if is_mixed_case { may_be_initials(word) } else { is_initials(word) }
}

// One to three capitals with no periods, as in "JR". An accent may be a character of its own.
pub fn is_short_capitals(word: Str) -> Bool {
  1 <= unicode.grapheme_count(word) <= 3 and unicode.graphemes(word).all(starts_with_capital)
}

// Two or three capitals and one final period, as in "KB.".
pub fn is_capitals_with_period(word: Str) -> Bool {
  before_period(word) is some(capitals)
    and is_short_capitals(capitals)
    and unicode.grapheme_count(capitals) > 1
}

// One capital, then lower-case letters that include a vowel, then one period. "Dean." is, but
// "Mrs." and "Esq." aren't.
pub fn is_name_with_period(word: Str) -> Bool {
  name = before_period(word) else return false
  letters = unicode.graphemes(name).list()
  letters.size > 1
    and starts_with_capital(name)
    and letters[1..].all(is_in_lower_case)
    and letters[1..].any(is_vowel)
}

// Whether the word ends in a period that directly follows two letters, two digits or a closing
// brace. On a text's last word, that's a sentence's period.
pub fn may_end_sentence(word: Str) -> Bool {
  rest = before_period(word) else return false
  if rest.ends_with(`}`) { return true }

  [.., first, second] = unicode.graphemes(rest).filter_map(first_char) else return false
  (unicode.is_letter(first) and unicode.is_letter(second))
    or (unicode.is_digit(first) and unicode.is_digit(second))
}

fn first_char(text: Str) -> Char? { (try text.bytes.decode_char(0)).0 }

// The rest of a word that ends in exactly one period.
fn before_period(word: Str) -> Str? {
  rest = try word.strip_suffix(".")
  if rest.ends_with(".") { none } else { rest }
}

// As in "II" and "XIV".
pub fn is_numeral(word: Str) -> Bool { word.bytes.all(byte => byte is 'I' | 'V' | 'X') }

const consonants = ascii_set("bcdfghjklmnpqrstvwxzBCDFGHJKLMNPQRSTVWXZ")

// Any letter but one of those consonants, with or without an accent.
fn is_vowel(letter: Str) -> Bool {
  unicode.nfd(letter).get(0) is some(byte) and not consonants.has(byte)
}

// As in "Prof.", "Mrs" and "PhD".
pub fn is_abbreviation(word: Str) -> Bool {
  word.ends_with(".") or word.bytes.all(byte => consonants.has(byte))
}

// As in "1835-1910" and "(1947-)", which catalogs put after a name.
pub fn is_dates(word: Str) -> Bool {
  word.bytes.any(byte => byte.is_digit())
    and word.char_list()
      .all(char => is_hyphen(char) or char is '0'..='9' | '\u{2013}' | '(' | ')' | '?' | '.')
}

pub fn is_braced(word: Str) -> Bool { word.starts_with(`{`) and word.ends_with(`}`) }
