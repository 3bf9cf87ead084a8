// Finds the runs of tokens that have the form and the place of a note. Whether one has a name to
// belong to is left to credits.stet.

import ./brackets
import ./tokens { Token }
import ./vocabulary { Term, Vocabulary }

// An address is a note in angle brackets.
pub type Kind = note | address

// `end` is the index just after its last token.
pub data Aside { kind: Kind, end: Size }

// Words that are read as a byline of their own.
pub data Passage { tokens: List<Token>, terms: List<Term> }

pub type Survey {
  pub readonly text: Str,
  pub readonly tokens: [Token],
  pub readonly vocabulary: read Vocabulary,

  // The aside that starts at each token. They may nest and overlap.
  pub readonly asides: List<Aside?>,

  // For each index up to the last token's end, where the notes that start there end.
  after_notes: List<Size>,
}

pub fn Survey.new(text: Str, tokens: [Token], vocabulary: Vocabulary) -> Survey {
  round = brackets.ends(tokens, :round)
  square = brackets.ends(tokens, :square)
  angle = brackets.ends(tokens, :angle)
  var survey = Survey {
    text,
    tokens,
    vocabulary,
    asides: List.filled(tokens.size, none),
    after_notes: List.filled_by(tokens.size + 1, at => at),
  }

  for at in reverse 0..tokens.size {
    end = round[at] else square[at] else angle[at] else continue
    if at > 0 and tokens[at].gap == :space {
      survey.asides[at] = Aside { kind: if angle[at] is none { :note } else { :address }, end }
      survey.after_notes[at] = survey.after_notes[end]
    }
  }

  survey
}

// The token at `at`, as it would be without the notes after it.
pub fn Survey.word(self, at: Size) -> Token {
  require at < @tokens.size

  Token { ..@tokens[at], is_closing: @tokens[@after_notes[at + 1] - 1].is_closing }
}

// The passage of these words, which are all but the notes from `start` to `end`.
pub fn Survey.passage(self, take words: List<Token>, start: Size, end: Size) -> Passage {
  // Once a text is cut, the marks at the end of each passage are dropped.
  is_cut = start > 0 or end < @tokens.size
  if is_cut and edit words.last() is some(last) { last.is_closing = true }
  Passage { terms: @vocabulary.look_up(words), tokens: words }
}

// The offset of the first word that's no separator in the passage that starts here, notes aside.
pub fn Survey.first_name_word(self, start: Size) -> Size? {
  var words = List<Token>(), at = start
  while at < @tokens.size {
    if @asides[at] is some(aside) {
      if aside.kind != :note { break }
      at = aside.end
    } else {
      words.push(@word(at))
      at += 1

      // Whether "And" or "et" separates depends on what follows, but only as far as such a word.
      if not @vocabulary.may_separate(@tokens[at - 1].text) { break }
    }
  }

  @passage(words, start, at).first_name_word()
}

pub fn Passage.first_name_word(self) -> Size? {
  @terms.find_where(term => not term.listed.separator).map(at => @tokens[at].start)
}
