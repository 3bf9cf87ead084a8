// Finds the runs of tokens that have the form and the place of a role or a note. Whether one has a
// name before it to belong to is left to credits.stet.

import unicode
import ./brackets
import ./closing_periods
import ./conventions { Conventions }
import ./lookahead { Lookahead }
import ./lookup { look_up, look_up_before_role }
import ./phrases { PhraseWord, is_in_phrase, words_of }
import ./roles { Entry, Reach }
import ./source { Source }
import ./terms { Term }
import ./tokens { Token, are_excerpts, excerpt, gap_of }
import ./vocabulary { Vocabulary }

// An address is a note in angle brackets.
pub type Kind = note | address | role(Reach)

// `end` is the index just after its last token. Only a role has an entry.
pub data Aside { kind: Kind, end: Size, entry: Str = "" }

// Words that are read as a byline of their own.
pub data Passage { tokens: List<Token>, terms: List<Term> } where terms.size == tokens.size

pub type Survey {
  pub readonly text: Str,
  pub readonly tokens: [Token],
  pub readonly vocabulary: read Vocabulary,

  // The aside that starts at each token. They may nest and overlap.
  pub readonly asides: List<Aside?>,

  // For each index up to the last token's end, where the notes that start there end.
  after_notes: List<Size>,
}
  claim are_excerpts(@text, @tokens)
  claim @asides.size == @tokens.size and @after_notes.size == @tokens.size + 1
  claim every at, found in @asides {
    if found is some(aside) { at < aside.end <= @tokens.size }
  }

  claim every at, end in @after_notes { at <= end <= @tokens.size }

pub fn Survey.new(text: Str, tokens: [Token], vocabulary: Vocabulary, reads_notes: Bool) -> Survey {
  proved require are_excerpts(text, tokens)
  claim result.text == text and result.tokens == tokens
  claim result.vocabulary.conventions == vocabulary.conventions

  round = brackets.ends(tokens, :round)
  square = brackets.ends(tokens, :square)
  angle = brackets.ends(tokens, :angle)
  var survey = Survey {
    text,
    tokens,
    vocabulary,
    asides: List.filled(tokens.size, none),
    after_notes: List.filled_by(tokens.size + 1, at => at),
  }

  // This goes backward, since a role depends on what follows it.
  var ahead = Lookahead()
  for at in reverse 0..tokens.size {
    bracketed = round[at] else square[at]
    may_be_note = reads_notes and at > 0 and tokens[at].gap == :space
    if bracketed is some(end) and survey.role_in_brackets(at, end) is some(role) {
      survey.asides[at] = role
    } else if may_be_note and (bracketed else angle[at]) is some(end) {
      survey.asides[at] = Aside { kind: if bracketed is none { :address } else { :note }, end }
      survey.after_notes[at] = survey.after_notes[end]
    } else {
      survey.asides[at] = survey.bare_role(at, edit ahead)
    }
  }

  survey
}

// The single or group role that stands alone in the brackets around these tokens.
fn Survey.role_in_brackets(self, start: Size, end: Size) -> Aside? {
  require start < end <= @tokens.size
  claim if result is some(aside) { aside.end == end }

  // Each bracket may be a token. Reading longer runs would take too long where brackets nest.
  if end - start > @vocabulary.roles.max_words + 2 { return none }

  whole = excerpt(@text, @tokens[start..end]).trim_suffix(".")
  inside = unicode.trim(try whole.slice(1, whole.size - 1))
  if inside != unicode.trim_where(inside, char => gap_of(char) is not none) { return none }

  words = words_of(inside)
  for entry in @vocabulary.roles.starting_with((try words.first()).text) {
    if entry.reach != :leading and entry.matches(words) { return role(entry, end) }
  }

  none
}

// The longest role without brackets that starts at `start`, and may stand there.
fn Survey.bare_role(self, start: Size, edit ahead: Lookahead) -> Aside? {
  require start < @tokens.size
  claim if result is some(aside) { start < aside.end <= @tokens.size }

  for entry in @vocabulary.roles.starting_with(@tokens[start].text) {
    end = start + entry.size()
    if end > @tokens.size or not @is_place_for(entry.reach, start, end) { continue }

    // Terms have no closing period, so adding one to a text never makes a role.
    terms = look_up(@vocabulary, List.filled_by(entry.size(), at => @word(start + at)))
    if entry.matches(terms.map(term => PhraseWord { text: term.text, gap: term.gap })) {
      if entry.reach == :leading and not @starts_credit(end, edit ahead) { return none }
      return role(entry, end)
    }
  }

  none
}

fn Survey.is_place_for(self, reach: Reach, start: Size, end: Size) -> Bool {
  require start < end <= @tokens.size

  gap = @tokens[start].gap
  is_before_word = @has_word_at(@after_notes[end])
  match reach {
    :single | :group => gap == :comma and not is_before_word
    :leading => (end > start + 1 or start == 0 or gap != :space)
      and (is_before_word or @kind_at(end) == :address)
  }
}

// Whether a leading role that ends here would have a name. An address there becomes one.
fn Survey.starts_credit(self, at: Size, edit ahead: Lookahead) -> Bool {
  @kind_at(at) == :address or ahead.first_name_word(self, at, is_led: true) is not none
}

pub fn Survey.kind_at(self, at: Size) -> Kind? { (try try @asides.get(at)).kind }

// Whether there's a token here, with only whitespace before it.
fn Survey.has_word_at(self, at: Size) -> Bool { @tokens.get(at)?.gap == :space }

// Whether a leading role starts here, with only whitespace before it.
pub fn Survey.has_leading_role_at(self, at: Size) -> Bool {
  @kind_at(at) == :role(:leading) and @has_word_at(at)
}

fn role(entry: Entry, end: Size) -> Aside {
  Aside { kind: :role(entry.reach), end, entry: entry.text }
}

// The token at `at`, as it would be without the notes after it.
pub fn Survey.word(self, at: Size) -> Token {
  require at < @tokens.size

  closing_periods.before_notes(@tokens[at], @tokens[@after_notes[at + 1] - 1])
}

// The passage of these words, which are all but the notes from `start` to `end`.
pub fn Survey.passage(self, take words: List<Token>, start: Size, end: Size) -> Passage {
  claim result.tokens.size == old words.size
    and result.has_listed_separators(@vocabulary.conventions)
  claim every at, word in result.tokens { word.is_same_word((old words)[at]) }

  // Once a text is cut, the marks at the end of each passage are dropped.
  is_cut = start > 0 or end < @tokens.size
  if is_cut and edit words.last() is some(last) { last = closing_periods.at_passage_end(last) }

  is_before_role = @has_leading_role_at(end) and words.last()?.start == @tokens.get(end - 1)?.start

  terms = if is_before_role {
    look_up_before_role(@vocabulary, words)
  } else {
    look_up(@vocabulary, words)
  }

  Passage { tokens: words, terms }
}

// The offset of each word that's no separator.
pub fn Passage.name_words(self) -> List<Size> {
  claim every offset in result { @has_name_word(offset) }
  claim every offset: Size {
    if @has_name_word(offset) { result.has(offset) }
  }

  var found = List<Size>()
  for at, term in @terms {
    if not term.listed.separator { found.push(@tokens[at].start) }
  }

  found
}

// The claims are written in terms of these definitions, which are never compiled.

pub spec fn Passage.has_name_word(self, offset: Int) -> Bool {
  any at, term in @terms { not term.listed.separator and @tokens[at].start == offset }
}

// Whether each of its separators is a word of a phrase that the caller listed as one.
pub spec fn Passage.has_listed_separators(self, conventions: Conventions) -> Bool {
  every at, term in @terms {
    if term.listed.separator { is_in_phrase(@tokens, at, conventions.separators) }
  }
}

// Whether the token is the word at `at`, or goes to the name that has that word.
pub spec fn Passage.gives(self, source: Source, at: Int, token: Token) -> Bool {
  0 <= at < @tokens.size
    and (@tokens[at].is_same_word(token)
      or (not @terms[at].listed.separator and source.brings(@tokens, at, token)))
}
