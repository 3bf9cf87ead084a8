// A text's tokens with the roles and notes that may be among them, and the passages between those.

import ./closing_periods
import ./conventions { Conventions }
import ./lookup { look_up, look_up_with_final_separator }
import ./phrases { is_in_phrase }
import ./roles { Reach }
import ./source { Source }
import ./terms { Term }
import ./tokens { Token, are_excerpts }
import ./vocabulary { Vocabulary }

// An address is a note in angle brackets.
pub type Kind = note | address | role(Reach)

// `end` is the index just after its last token. Only a role has an entry.
pub data Aside { kind: Kind, end: Size, entry: Str = "" }

// Words that are read as a byline of their own.
pub data Passage { tokens: List<Token>, terms: List<Term> } where terms.size == tokens.size

pub type Survey {
  pub readonly text: Str,
  pub readonly tokens: [Token],
  pub readonly vocabulary: read Vocabulary,

  // The aside that starts at each token. They may nest and overlap.
  pub readonly asides: List<Aside?>,

  // For each index up to the last token's end, where the notes that start there end.
  pub readonly after_notes: List<Size>,
}
  claim are_excerpts(@text, @tokens)
  claim @asides.size == @tokens.size and @after_notes.size == @tokens.size + 1
  claim every at, found in @asides {
    if found is some(aside) { at < aside.end <= @tokens.size }
  }

  claim every at, end in @after_notes { at <= end <= @tokens.size }

// It has no asides yet. asides.stet finds them.
pub fn Survey.new(text: Str, tokens: [Token], vocabulary: Vocabulary) -> Survey {
  proved require are_excerpts(text, tokens)

  Survey {
    text,
    tokens,
    vocabulary,
    asides: List.filled(tokens.size, none),
    after_notes: List.filled_by(tokens.size + 1, at => at),
  }
}

// Asides have to be added from the last to the first, so that a note sees the notes after it.
pub fn Survey.add(edit self, at: Size, take aside: Aside) {
  from aside
  require at < aside.end <= @tokens.size

  if aside.kind is :note | :address { @after_notes[at] = @after_notes[aside.end] }
  @asides[at] = aside
}

pub fn Survey.kind_at(self, at: Size) -> Kind? { (try try @asides.get(at)).kind }

// Whether there's a token here, with only whitespace before it.
pub fn Survey.has_word_at(self, at: Size) -> Bool { @tokens.get(at)?.gap == :space }

// Whether a credit has to end before this token: at the end of the text, at the next leading role,
// or at a semicolon if a leading role started it.
pub fn Survey.ends_credit(self, at: Size, is_led: Bool) -> Bool {
  at >= @tokens.size
    or @kind_at(at) == :role(:leading)
    or (is_led and @tokens[at].gap == :semicolon)
}

// Whether the word spells a separator, and stands directly before a leading role that starts at
// `end`. It separates there, though "And" and "AND" would be part of a name at the end of a text.
pub fn Survey.separates_before_role(self, word: Token, end: Size) -> Bool {
  @kind_at(end) == :role(:leading)
    and @has_word_at(end)
    and @tokens.get(end - 1)?.start == word.start
    and @vocabulary.is_separator(word.text)
}

// The token at `at`, as it would be without the notes after it.
pub fn Survey.word(self, at: Size) -> Token {
  require at < @tokens.size

  closing_periods.before_notes(@tokens[at], @tokens[@after_notes[at + 1] - 1])
}

// The passage of these words, which are all but the notes from `start` to `end`.
pub fn Survey.passage(self, take words: List<Token>, start: Size, end: Size) -> Passage {
  claim result.tokens.size == old words.size
    and result.has_listed_separators(@vocabulary.conventions)
  claim every at, word in result.tokens { word.is_same_word((old words)[at]) }

  // Once a text is cut, the marks at the end of each passage are dropped.
  is_cut = start > 0 or end < @tokens.size
  if is_cut and edit words.last() is some(last) { last = closing_periods.at_passage_end(last) }

  terms = if words.last() is some(last) and @separates_before_role(last, end) {
    look_up_with_final_separator(@vocabulary, words)
  } else {
    look_up(@vocabulary, words)
  }

  Passage { tokens: words, terms }
}

// The offset of each word that's no separator.
pub fn Passage.name_words(self) -> List<Size> {
  claim every offset in result { @has_name_word(offset) }
  claim every offset: Size {
    if @has_name_word(offset) { result.has(offset) }
  }

  var found = List<Size>()
  for at, term in @terms {
    if not term.listed.separator { found.push(@tokens[at].start) }
  }

  found
}

// The claims are written in terms of these definitions, which are never compiled.

pub spec fn Passage.has_name_word(self, offset: Int) -> Bool {
  any at, term in @terms { not term.listed.separator and @tokens[at].start == offset }
}

// Whether each of its separators is a word of a phrase that the caller listed as one.
pub spec fn Passage.has_listed_separators(self, conventions: Conventions) -> Bool {
  every at, term in @terms {
    if term.listed.separator { is_in_phrase(@tokens, at, conventions.separators) }
  }
}

// Whether the token is the word at `at`, or goes to the name that has that word.
pub spec fn Passage.gives(self, source: Source, at: Int, token: Token) -> Bool {
  0 <= at < @tokens.size
    and (@tokens[at].is_same_word(token)
      or (not @terms[at].listed.separator and source.brings(@tokens, at, token)))
}
