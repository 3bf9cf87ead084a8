// The rules in NOTES.md that are about a kind of text, or that compare two calls.

import ./personnames { Conventions, Name, Parser, Part }
import ./src/labels
import ./src/name { has_parts }
import ./src/short_names { has_initials_at, is_short_name }
import ./src/tokens { is_break, is_paired, tokenize }
import ./src/vocabulary { Term, Vocabulary, is_in_phrase }

// Rule 4. A text with no whitespace, comma or semicolon outside braces is one name, unless it's a
// listed separator.
pub proof fn a_single_word_is_a_name(conventions: Conventions, word: Str) {
  require word.size > 0, is_paired(word.bytes), every at in 0..word.size { not is_break(word, at) }
  require not is_in_phrase(tokenize(word), 0, conventions.separators)
  claim Parser(conventions).parse(word) is [only] and is_just(only, word)
  claim is_just(Parser(conventions).parse_name(word), word)

  tokens.one_word_is_one_token(word)
}

spec fn is_just(name: Name, word: Str) -> Bool {
  name.text == word
    and name.words is [only]
    and only.text == word
    and only.part is :family | :organization
}

// Rule 8.
pub proof fn a_short_name_may_be_a_person(conventions: Conventions, text: Str, at: Int) {
  require is_paired(text.bytes), is_short_name(Vocabulary(conventions).look_up(tokenize(text)), at)
  claim may_have_initials_at(Parser(conventions).parse_name(text), at)

  terms = Vocabulary(conventions).look_up(tokenize(text))
  prove labels.is_plain_name(terms)
  initials_are_returned(Parser(conventions).parse_name(text), terms, conventions, at)
}

// Whether one of the name's readings is the person whose initials are the word at `at`.
spec fn may_have_initials_at(name: Name, at: Int) -> Bool {
  any parts: List<Part> {
    has_initials_at(parts, at)
      and (has_parts(name, parts) or any other in name.other_readings {
        other.doubt != :grouping and other.names is [only] and has_parts(only, parts)
      })
  }
}

proof fn initials_are_returned(name: Name, terms: [Term], conventions: Conventions, at: Int) {
  require labels.is_labeled(name, terms, conventions), is_short_name(terms, at)
  claim may_have_initials_at(name, at)

  readings = labels.readings(terms, conventions)
  prove any parts in readings { has_initials_at(parts, at) }
  if readings.find_where(parts => has_initials_at(parts, at)) is some(index) {
    prove if index > 0 {
      has_parts(name.other_readings[index - 1].names[0], readings[index])
    }
  }
}
