// Splits bylines into people, and names into titles, given names, particles, family names and
// suffixes, with the roles and notes beside them.

pub module

must not panic

import ./src/conventions as stated
import ./src/costs { Plan }
import ./src/credits { Credits, is_plain }
import ./src/grouping
import ./src/labels
import ./src/lookup { look_up }
import ./src/name
import ./src/phrases { is_in_phrase }
import ./src/source { Source }
import ./src/tokens { is_paired, tokenize }
import ./src/vocabulary { Vocabulary }

pub type Commas = stated.Commas
pub type Conventions = stated.Conventions
pub type Order = stated.Order
pub type Frequency = stated.Frequency

pub type Name = name.Name
pub type Word = name.Word
pub type Part = name.Part
pub type Role = source.Role
pub type Note = source.Note
pub type OtherReading = name.OtherReading
pub type Doubt = name.Doubt

pub type UnpairedBrace = tokens.UnpairedBrace

// The text is empty, or the conventions can only read it as several names.
pub data NotOneName {}

NotOneName is Shown {
  fn text(self) -> Text { "the text isn't exactly one name" }
}

// Make one and reuse it, since it indexes the lists.
pub type Parser { conventions: Conventions, vocabulary: Vocabulary }
  claim @vocabulary.conventions == @conventions

pub fn Parser.new(take conventions: Conventions) -> Parser {
  claim result.conventions == conventions

  Parser { vocabulary: Vocabulary(conventions), conventions }
}

// Returns a byline's names in the order that they're written.
pub fn Parser.parse(self, byline: Str) -> List<Name> fails UnpairedBrace {
  claim terminates
  claim fails == not is_paired(byline.bytes)

  // No word is lost: each is in a name's words, roles or notes, or is part of a listed separator.
  claim if succeeds {
    credits = Credits.of(byline, tokenize(byline), @vocabulary, @conventions)
    every token in tokenize(byline) {
      credits.has_as_separator(token, @conventions)
        or any found in result { name.has_token(found, token, byline) }
    }
  }

  // Each passage's words but its separators come back once and unchanged, in any reading.
  claim if succeeds {
    grouping.are_read_from(
      result,
      Credits.of(byline, tokenize(byline), @vocabulary, @conventions),
      @conventions,
    )
  }

  // A plain text is all one passage.
  claim if succeeds and is_plain(tokenize(byline), @vocabulary, @conventions) {
    words = tokenize(byline)
    grouping.is_reading(
      result,
      Source.plain(byline, words, look_up(@vocabulary, words)),
      words,
      look_up(@vocabulary, words),
      @conventions,
    )
  }

  // There, a word that's in no name is part of a separator that the caller listed.
  claim if succeeds and is_plain(tokenize(byline), @vocabulary, @conventions) {
    every at, token in tokenize(byline) {
      (any found in result { name.has_word(found, token) })
        or is_in_phrase(tokenize(byline), at, @conventions.separators)
    }
  }

  // Its names and their labelings depend on the terms alone. The rules in proved.stet rest on this.
  claim if succeeds and is_plain(tokenize(byline), @vocabulary, @conventions) {
    Plan.of(look_up(@vocabulary, tokenize(byline)), @conventions) returns _
  }

  claim if succeeds and is_plain(tokenize(byline), @vocabulary, @conventions) {
    words = tokenize(byline)
    terms = look_up(@vocabulary, words)
    grouping.follow_plan(
      result,
      Source.plain(byline, words, terms),
      words,
      terms,
      @conventions,
      Plan.of(terms, @conventions),
    )
  }

  credits = Credits.of(byline, tokenize(byline), @vocabulary, @conventions)
  names = grouping.names_in(credits, @conventions)
  prove every token in tokenize(byline) {
    credits.has_as_separator(token, @conventions)
      or any found in names { name.has_token(found, token, byline) }
  } by {
    grouping.no_token_is_lost(names, credits, @conventions, token)
  }

  names
}

// Parses a text that's known to be one name, such as a field of a contact.
pub fn Parser.parse_name(self, text: Str) -> Name fails UnpairedBrace | NotOneName {
  claim terminates
  claim if is_paired(text.bytes) { never fails UnpairedBrace } else { fails UnpairedBrace }

  // It's refused only if it isn't one passage, or has no labeling.
  claim if is_paired(text.bytes) {
    succeeds
      == (Credits.of(text, tokenize(text), @vocabulary, @conventions).passages is [passage]
        and passage.terms.size > 0
        and labels.readings(passage.terms, @conventions).size > 0)
  }

  // No word is lost: each is in the name's words, roles or notes.
  claim if succeeds {
    every token in tokenize(text) { name.has_token(result, token, text) }
  }

  // Each of the passage's words comes back once and unchanged, with each labeling that was found.
  claim if succeeds {
    credits = Credits.of(text, tokenize(text), @vocabulary, @conventions)
    credits.passages is [passage]
      and name.is_made_of(result, credits.source, passage.tokens, @conventions)
      and labels.is_labeled(result, passage.terms, @conventions)
  }

  // A plain text is all one passage, and a name that needs no inverting always has a labeling.
  claim if is_paired(text.bytes) and is_plain(tokenize(text), @vocabulary, @conventions) {
    terms = look_up(@vocabulary, tokenize(text))
    succeeds == (terms.size > 0 and labels.readings(terms, @conventions).size > 0)
      and (succeeds or not labels.is_plain_name(terms))
  }

  claim if succeeds and is_plain(tokenize(text), @vocabulary, @conventions) {
    words = tokenize(text)
    terms = look_up(@vocabulary, words)
    name.is_made_of(result, Source.plain(text, words, terms), words, @conventions)
      and labels.is_labeled(result, terms, @conventions)
  }

  credits = Credits.of(text, tokenize(text), @vocabulary, @conventions)
  [passage] = credits.passages else fail NotOneName {}
  if passage.terms.is_empty() { fail NotOneName {} }

  found = labels.readings(passage.terms, @conventions)
  if found.is_empty() { fail NotOneName {} }
  whole = name.with_readings(credits.source, passage.tokens, found, @conventions)
  prove every token in tokenize(text) { name.has_token(whole, token, text) } by {
    name.has_what_is_given(whole, credits.source, passage.tokens, token)
  }

  whole
}
