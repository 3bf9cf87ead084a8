// Finds closing periods, and keeps them out of the terms.
//
// A closing period ends a text or a clause, but would make its word look abbreviated. There are
// four kinds, as in "Lee KB.", "Jack Ma.", "{Acme Corp}." and "Metin And.". Since no term has one,
// a text is read as it is without them.

import ./phrases { key_of }
import ./spelling
import ./terms { Listed, Term }
import ./tokens { Token }
import ./vocabulary { Vocabulary }

// Terms that are on no list yet, and lack each period that may be a closing one. That's certain
// except for capitals, so `restore_after_separators` has to follow once the separators are known.
pub fn trim_all(lists: Vocabulary, tokens: [Token]) -> List<Term> {
  from tokens
  claim result.size == tokens.size
  claim every at, term in result {
    term.text == tokens[at].text or term.text.bytes + ".".bytes == tokens[at].text.bytes
  }

  claim result.map(term => key_of(term.text)) == tokens.map(token => key_of(token.text))

  List.filled_by(tokens.size, at => trim(lists, tokens[at], is_first: at == 0))
}

// One such term.
pub fn trim(lists: Vocabulary, token: Token, is_first: Bool) -> Term {
  from token

  may_close =
    (not is_first and are_closed_capitals(token)) or is_closed_after_anything(lists, token)
  text = if may_close { token.text.trim_suffix(".") } else { token.text }
  Term { text, gap: token.gap, follows_list_comma: token.follows_list_comma, listed: Listed {} }
}

// Capitals after a separator have a period of their own, as in "Smith & CO.".
pub fn restore_after_separators(lists: Vocabulary, tokens: [Token], edit terms: List<Term>) {
  from tokens
  require terms.size == tokens.size

  for at in 1..terms.size {
    if terms[at - 1].listed.separator and not is_closed_after_anything(lists, tokens[at]) {
      terms[at].text = tokens[at].text
    }
  }
}

// Notes don't keep a period from closing, as in "Lee KB. (MIT)". So what follows the last token of
// the notes after a word counts as following the word.
pub fn before_notes(word: Token, last_of_notes: Token) -> Token {
  from word

  Token { ..word, followed_by: last_of_notes.followed_by }
}

// Nor does whatever follows a passage that was cut from a text, as in "Lee KB., editor".
pub fn at_passage_end(word: Token) -> Token { Token { ..word, followed_by: :stop } }

// As in "Lee KB.". They also need a word before them that's no separator.
fn are_closed_capitals(token: Token) -> Bool {
  token.gap == :space
    and token.followed_by == :stop
    and spelling.is_capitals_with_period(token.text)
}

// The other three kinds, which don't depend on the word before.
fn is_closed_after_anything(lists: Vocabulary, token: Token) -> Bool {
  if token.followed_by == :more_words { return false }

  token.text.ends_with(`}.`)
    or is_separator_as_name(lists, token.text)
    or (token.followed_by == :stop
      and spelling.is_name_with_period(token.text)
      and is_unabbreviated_affix(lists, token.text))
}

// Whether the word is a name and a period, and by itself spells a separator that's only listed
// without one.
fn is_separator_as_name(lists: Vocabulary, word: Str) -> Bool {
  name = word.strip_suffix(".") else return false
  listing = lists.listing_of(word)
  listing.is_separator
    and not listing.is_separator_with_period
    and spelling.is_written_as_name(name)
}

// Whether the word by itself spells a title or a suffix, and no list has it with a period.
fn is_unabbreviated_affix(lists: Vocabulary, word: Str) -> Bool {
  listing = lists.listing_of(word)
  listing.is_affix
    and not listing.has_period
    and not lists.roles.starting_with(word).any(entry => entry.size() == 1 and entry.has_period())
}

// The claims are written in terms of these definitions, which are never compiled.

// Whether the token at `at` has a closing period, as README.md defines one.
pub spec fn has_closing_period(lists: Vocabulary, tokens: [Token], terms: [Term], at: Int) -> Bool {
  token = tokens.get(at) else return false
  is_capitals = 0 < at < terms.size
    and spelling.is_capitals_with_period(token.text)
    and not terms[at - 1].listed.separator
    and token.gap == :space

  is_name = spelling.is_name_with_period(token.text) and is_unabbreviated_affix(lists, token.text)
  may_have_commas = token.text.ends_with(`}.`) or is_separator_as_name(lists, token.text)
  (token.followed_by == :stop and (is_capitals or is_name))
    or (token.followed_by is :stop | :last_comma and may_have_commas)
}

// Whether `open` is `closed` without some of its closing periods, given the terms of `closed`.
pub spec fn differ_in_closing_periods(
  lists: Vocabulary,
  closed: [Token],
  open: [Token],
  terms: [Term],
) -> Bool {
  closed.size == open.size and every at, token in closed {
    token.gap == open[at].gap
      and token.follows_list_comma == open[at].follows_list_comma
      and token.followed_by == open[at].followed_by
      and (token.text == open[at].text
        or (has_closing_period(lists, closed, terms, at)
          and token.text.bytes == open[at].text.bytes + "."))
  }
}
