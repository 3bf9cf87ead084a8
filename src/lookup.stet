// Turns a passage's tokens into terms: it takes off closing periods, and then matches the lists.

import ./closing_periods { differ_in_closing_periods, has_closing_period }
import ./phrases { is_in_phrase, is_key_of_phrase, key_of, phrases_are_kept }
import ./short_names
import ./terms { Listed, Term }
import ./tokens { Token }
import ./vocabulary { Vocabulary }

pub fn look_up(lists: Vocabulary, tokens: [Token]) -> List<Term> {
  claim result.size == tokens.size
  claim every at, term in result {
    period = if has_closing_period(lists, tokens, result, at) { "." } else { "" }
    tokens[at].text.bytes == term.text.bytes + period.bytes
      and term.gap == tokens[at].gap
      and term.follows_list_comma == tokens[at].follows_list_comma
  }

  // The lists are matched without closing periods.
  claim closing_periods.trim_all(lists, tokens) returns _
  claim with_lists(lists, closing_periods.trim_all(lists, tokens)) returns _
  claim every at, term in result {
    term.listed == with_lists(lists, closing_periods.trim_all(lists, tokens))[at].listed
  }

  // Only a word of a listed phrase is a separator, and so may be left out of every name.
  claim every at, term in result {
    if term.listed.separator { is_in_phrase(tokens, at, lists.conventions.separators) }
  }

  var terms = with_lists(lists, closing_periods.trim_all(lists, tokens))
  closing_periods.restore_after_separators(lists, tokens, edit terms)
  terms
}

// For the words directly before a leading role. A separator that they end with stays one, though
// "And" and "AND" would be part of a name at the end of a text.
pub fn look_up_before_role(lists: Vocabulary, tokens: [Token]) -> List<Term> {
  claim result.size == tokens.size
  claim every at, term in result {
    if term.listed.separator { is_in_phrase(tokens, at, lists.conventions.separators) }
  }

  terms = look_up(lists, tokens)
  last = terms.last() else return terms
  if last.listed.separator or not lists.is_separator(tokens[tokens.size - 1].text) { return terms }

  proof phrases_are_kept(tokens, lists.conventions.separators)
  look_up(lists, tokens[..tokens.size - 1]) + [Term { ..last, listed: Listed { separator: true } }]
}

fn with_lists(lists: Vocabulary, take terms: List<Term>) -> List<Term> {
  from terms
  proved require every term in terms { not term.listed.separator }
  claim result.size == old terms.size
  claim every at, term in result { term == Term { ..(old terms)[at], listed: term.listed } }

  claim every at, term in result {
    if term.listed.separator {
      is_key_of_phrase((old terms).map(each => key_of(each.text)), at, lists.conventions.separators)
    }
  }

  keys = terms.map(term => key_of(term.text))

  // This goes backward, since an entry has to see the separators inside it and after it.
  for at in reverse 0..keys.size { lists.add_lists_at(edit terms, keys, at) }

  for at in short_names.separators_as_initials(terms) {
    terms[at].listed.separator = false
    terms[at].listed.separator_as_initials = true
  }

  terms
}

pub proof fn closing_periods_change_no_term(lists: Vocabulary, closed: [Token], open: [Token]) {
  require differ_in_closing_periods(lists, closed, open, look_up(lists, closed))
  claim look_up(lists, closed) == look_up(lists, open)

  prove every at in 0..closed.size {
    closing_periods.trim_all(lists, closed)[at] == closing_periods.trim_all(lists, open)[at]
  }
}
