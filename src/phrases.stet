// Cuts a listed phrase into words, and gives each word the key that it's matched by.

import unicode
import ./tokens { Gap, Token, gap_of }

pub data PhraseWord { text: Str, gap: Gap }

// Cuts a phrase at its whitespace and commas.
pub fn words_of(phrase: Str) -> List<PhraseWord> {
  var found = List<PhraseWord>()
  for piece in unicode.split_where(phrase, char => gap_of(char) == :comma) {
    for at, text in unicode.words(piece) {
      found.push(PhraseWord { text, gap: if at == 0 { :comma } else { :space } })
    }
  }

  found
}

pub fn keys_of(phrase: Str) -> List<Text> { words_of(phrase).map(word => key_of(word.text)) }

// A single letter keeps its case, so that the initial "Y." isn't taken for the particle "y".
pub fn key_of(word: Str) -> Text {
  // Two words have the same key only if little more than case or a final period tells them apart.
  claim result == unicode.name_key(word.trim_suffix("."))
    or result == unicode.nfc(word.trim_suffix("."))

  bare = word.trim_suffix(".")
  if unicode.grapheme_count(bare) == 1 { unicode.nfc(bare) } else { unicode.name_key(bare) }
}

// The claims are written in terms of these definitions, which are never compiled.

// Whether the token at `at` is one of a run that spells one of the phrases.
pub spec fn is_in_phrase(tokens: [Token], at: Int, phrases: [Text]) -> Bool {
  is_key_of_phrase(tokens.map(token => key_of(token.text)), at, phrases)
}

pub spec fn is_key_of_phrase(keys: [Text], at: Int, phrases: [Text]) -> Bool {
  opaque
  any phrase in phrases {
    any start in 0..=at {
      end = start + keys_of(phrase).size
      at < end <= keys.size and keys[start..end] == keys_of(phrase)
    }
  }
}

// A phrase that ends before the last token, or is just that token, is a phrase of them all.
pub proof fn phrases_are_kept(tokens: [Token], phrases: [Text]) {
  require tokens.size > 0

  spec last = tokens.size - 1

  require any phrase in phrases { keys_of(phrase) == [key_of(tokens[last].text)] }

  claim is_in_phrase(tokens, last, phrases)
  claim every at in 0..last {
    if is_in_phrase(tokens[..last], at, phrases) { is_in_phrase(tokens, at, phrases) }
  }
}
