// Turns a passage's tokens into terms: it takes off closing periods, and then matches the lists.

import ./closing_periods { differ_in_closing_periods, has_closing_period }
import ./phrases { is_in_phrase, is_key_of_phrase, key_of, phrases_are_kept }
import ./short_names
import ./terms { Listed, Term }
import ./tokens { Token }
import ./vocabulary { Vocabulary }

pub fn look_up(lists: Vocabulary, tokens: [Token]) -> List<Term> {
  claim result.size == tokens.size
  claim every at, term in result {
    period = if has_closing_period(lists, tokens, result, at) { "." } else { "" }
    tokens[at].text.bytes == term.text.bytes + period.bytes
      and term.gap == tokens[at].gap
      and term.follows_list_comma == tokens[at].follows_list_comma
  }

  // The lists are matched without closing periods.
  claim closing_periods.trim_all(lists, tokens) returns _
  claim with_lists(lists, closing_periods.trim_all(lists, tokens)) returns _
  claim every at, term in result {
    term.listed == with_lists(lists, closing_periods.trim_all(lists, tokens))[at].listed
  }

  // Only a word of a listed phrase is a separator, and so may be left out of every name.
  claim every at, term in result {
    if term.listed.separator { is_in_phrase(tokens, at, lists.conventions.separators) }
  }

  var terms = with_lists(lists, closing_periods.trim_all(lists, tokens))
  closing_periods.restore_after_separators(lists, tokens, edit terms)
  terms
}

// For tokens whose last has to be a separator, even if it could be part of a name.
pub fn look_up_with_final_separator(lists: Vocabulary, tokens: [Token]) -> List<Term> {
  proved require tokens.last() is some(word) and lists.is_separator(word.text)
  claim result.size == tokens.size
  claim every at, term in result {
    if term.listed.separator { is_in_phrase(tokens, at, lists.conventions.separators) }
  }

  terms = look_up(lists, tokens)
  last = terms[terms.size - 1]
  if last.listed.separator { return terms }

  proof phrases_are_kept(tokens, lists.conventions.separators)
  look_up(lists, tokens[..tokens.size - 1]) + [Term { ..last, listed: Listed { separator: true } }]
}

fn with_lists(lists: Vocabulary, take terms: List<Term>) -> List<Term> {
  from terms
  proved require every term in terms { not term.listed.separator }
  claim result.size == old terms.size
  claim every at, term in result { term == Term { ..(old terms)[at], listed: term.listed } }

  claim every at, term in result {
    if term.listed.separator {
      is_key_of_phrase((old terms).map(each => key_of(each.text)), at, lists.conventions.separators)
    }
  }

  keys = terms.map(term => key_of(term.text))

  // This goes backward, since an entry has to see the separators inside it and after it.
  for at in reverse 0..keys.size { lists.add_lists_at(edit terms, keys, at) }

  for at in short_names.separators_as_initials(terms) {
    terms[at].listed.separator = false
    terms[at].listed.separator_as_initials = true
  }

  terms
}

// The start of a passage that's looked up a word at a time, from its last to its first. It keeps
// just enough to find the first word that's no separator, so it's cheap to copy.
pub type Opening {
  // The first few words, which an entry that starts before them may still reach.
  terms: List<Term> = [],
  keys: List<Text> = [],
  offsets: List<Size> = [],

  // The offset of the first word beyond those that's no separator.
  far_name_word: Size? = none,
}
  claim @keys.size == @terms.size and @offsets.size == @terms.size

pub fn Opening.new() -> Opening { Opening {} }
pub fn Opening.is_empty(self) -> Bool { @terms.is_empty() }

pub fn Opening.push_front(edit self, lists: Vocabulary, word: Token, must_separate: Bool) {
  from word

  var term = closing_periods.trim(lists, word, is_first: true)
  term.listed.separator = must_separate
  @keys.insert(0, lists.short_key_of(term.text))
  @offsets.insert(0, word.start)
  @terms.insert(0, term)
  lists.add_lists_at(edit @terms, @keys, 0)

  reach = lists.max_words
  if @terms.get(reach) is some(far) and not far.listed.separator {
    @far_name_word = @offsets[reach]
  }

  @terms.truncate(reach)
  @keys.truncate(reach)
  @offsets.truncate(reach)
}

// That word's offset.
pub fn Opening.name_word(self) -> Size? {
  near = @terms.find_where(term => not term.listed.separator) else return @far_name_word
  @offsets[near]
}

pub proof fn closing_periods_change_no_term(lists: Vocabulary, closed: [Token], open: [Token]) {
  require differ_in_closing_periods(lists, closed, open, look_up(lists, closed))
  claim look_up(lists, closed) == look_up(lists, open)

  prove every at in 0..closed.size {
    closing_periods.trim_all(lists, closed)[at] == closing_periods.trim_all(lists, open)[at]
  }
}
