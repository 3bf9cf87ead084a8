// The rules in NOTES.md that are about a kind of text, or that compare two calls.

import ./personnames { Conventions, Name, Parser }
import ./src/tokens { is_break, is_paired, tokenize }
import ./src/vocabulary { is_in_phrase }

// Rule 4. A text with no whitespace, comma or semicolon outside braces is one name, unless it's a
// listed separator.
pub proof fn a_single_word_is_a_name(conventions: Conventions, word: Str) {
  require word.size > 0, is_paired(word.bytes), every at in 0..word.size { not is_break(word, at) }
  require not is_in_phrase(tokenize(word), 0, conventions.separators)
  claim Parser(conventions).parse(word) is [only] and is_just(only, word)
  claim is_just(Parser(conventions).parse_name(word), word)

  tokens.one_word_is_one_token(word)
}

spec fn is_just(name: Name, word: Str) -> Bool {
  name.text == word
    and name.words is [only]
    and only.text == word
    and only.part is :family | :organization
}
