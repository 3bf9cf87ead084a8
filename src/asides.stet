// Finds the runs of tokens that have the form and the place of a role or a note. Whether one has a
// name before it to belong to is left to credits.stet.

import unicode
import ./brackets
import ./lookahead { Lookahead }
import ./lookup { look_up }
import ./phrases { PhraseWord, words_of }
import ./roles { Entry, Reach }
import ./survey { Aside, Survey }
import ./tokens { Token, are_excerpts, excerpt, gap_of }
import ./vocabulary { Vocabulary }

pub fn survey_of(text: Str, tokens: [Token], vocabulary: Vocabulary, reads_notes: Bool) -> Survey {
  proved require are_excerpts(text, tokens)
  claim result.text == text and result.tokens == tokens
  claim result.vocabulary.conventions == vocabulary.conventions

  round = brackets.ends(tokens, :round)
  square = brackets.ends(tokens, :square)
  angle = brackets.ends(tokens, :angle)
  var survey = Survey(text, tokens, vocabulary)

  // This goes backward, since a role depends on what follows it.
  var ahead = Lookahead(tokens)
  for at in reverse 0..tokens.size {
    bracketed = round[at] else square[at]
    may_be_note = reads_notes and at > 0 and tokens[at].gap == :space
    if bracketed is some(end) and role_in_brackets(survey, at, end) is some(role) {
      survey.add(at, role)
    } else if may_be_note and (bracketed else angle[at]) is some(end) {
      survey.add(at, Aside { kind: if bracketed is none { :address } else { :note }, end })
    } else if bare_role(survey, at, edit ahead) is some(role) {
      survey.add(at, role)
    }
  }

  survey
}

// The single or group role that stands alone in the brackets around these tokens.
fn role_in_brackets(survey: Survey, start: Size, end: Size) -> Aside? {
  require start < end <= survey.tokens.size
  claim if result is some(aside) { aside.end == end }

  // Each bracket may be a token. Reading longer runs would take too long where brackets nest.
  if end - start > survey.vocabulary.roles.max_words + 2 { return none }

  whole = excerpt(survey.text, survey.tokens[start..end]).trim_suffix(".")
  inside = unicode.trim(try whole.slice(1, whole.size - 1))
  if inside != unicode.trim_where(inside, char => gap_of(char) is not none) { return none }

  words = words_of(inside)
  for entry in survey.vocabulary.roles.starting_with((try words.first()).text) {
    if entry.reach != :leading and entry.matches(words) { return role(entry, end) }
  }

  none
}

// The longest role without brackets that starts at `start`, and may stand there.
fn bare_role(survey: Survey, start: Size, edit ahead: Lookahead) -> Aside? {
  require start < survey.tokens.size
  proved require ahead.is_for(survey)
  claim if result is some(aside) { start < aside.end <= survey.tokens.size }

  for entry in survey.vocabulary.roles.starting_with(survey.tokens[start].text) {
    end = start + entry.size()
    if end > survey.tokens.size or not is_place_for(survey, entry.reach, start, end) { continue }

    // Terms have no closing period, so adding one to a text never makes a role.
    terms = look_up(survey.vocabulary, List.filled_by(entry.size(), at => survey.word(start + at)))
    if entry.matches(terms.map(term => PhraseWord { text: term.text, gap: term.gap })) {
      if entry.reach == :leading and not starts_credit(survey, end, edit ahead) { return none }
      return role(entry, end)
    }
  }

  none
}

fn is_place_for(survey: Survey, reach: Reach, start: Size, end: Size) -> Bool {
  require start < end <= survey.tokens.size

  gap = survey.tokens[start].gap
  is_before_word = survey.has_word_at(survey.after_notes[end])
  match reach {
    :single | :group => gap == :comma and not is_before_word
    :leading => (end > start + 1 or start == 0 or gap != :space)
      and (is_before_word or survey.kind_at(end) == :address)
  }
}

// Whether a leading role that ends here would have a name. An address there becomes one.
fn starts_credit(survey: Survey, at: Size, edit ahead: Lookahead) -> Bool {
  proved require ahead.is_for(survey)

  survey.kind_at(at) == :address or ahead.next_name_word(survey, at, is_led: true) is not none
}

fn role(entry: Entry, end: Size) -> Aside {
  Aside { kind: :role(entry.reach), end, entry: entry.text }
}
