// Looks a text's tokens up in the caller's lists.

import ./conventions { Conventions }
import ./phrases {
  PhraseWord, is_in_phrase, is_key_of_phrase, key_of, keys_of, phrases_are_kept, words_of,
}
import ./roles { Roles }
import ./short_names
import ./spelling
import ./terms { Listed, Term }
import ./tokens { Gap, Token }

type Kind = title | particle | suffix | organization_word | separator

// Each word has a key, and the gap that comes before it. The first word's gap doesn't count.
type Entry { kind: Kind, keys: List<Text>, gaps: List<Gap>, is_in_capitals: Bool, has_period: Bool }
  where keys.size > 0 and gaps.size == keys.size

// Each entry is filed under the key of its first word.
pub type Vocabulary {
  entries: Map<Text, List<Entry>>,
  separator_keys: Set<Text>,
  pub readonly max_words: Size,
  max_key_size: Size,
  pub readonly roles: Roles,
  pub readonly conventions: ProofOnly<Conventions>,
}
  // It has no role or separator that the caller didn't list.
  claim if roles.are_unlisted(@conventions) { @roles.max_words == 0 }
  claim every _, entries in @entries {
    every entry in entries {
      if entry.kind == :separator {
        any phrase in @conventions.separators { entry.keys == keys_of(phrase) }
      }
    }
  }

pub fn Vocabulary.new(conventions: Conventions) -> Vocabulary {
  claim result.conventions == conventions

  var vocabulary = Vocabulary {
    entries: Map(),
    separator_keys: Set.of(conventions.separators.flat_map(keys_of)),
    max_words: 0,
    max_key_size: 0,
    roles: Roles(conventions),
    conventions: proof_only(conventions),
  }

  vocabulary.add(:title, conventions.titles)
  vocabulary.add(:particle, conventions.particles)
  vocabulary.add(:suffix, conventions.suffixes)
  vocabulary.add(:organization_word, conventions.organization_words)
  vocabulary.add(:separator, conventions.separators)
  vocabulary
}

fn Vocabulary.add(edit self, kind: Kind, phrases: [Text]) {
  proved require kind != :separator or phrases == @conventions.separators

  for phrase in phrases {
    words = words_of(phrase)
    keys = keys_of(phrase)
    first = keys.first() else continue
    entry = Entry {
      kind,
      keys,
      gaps: words.map(word => word.gap),
      is_in_capitals: not spelling.has_lower_case(phrase),
      has_period: words[words.size - 1].text.ends_with("."),
    }

    @max_words = max(@max_words, keys.size)
    for key in keys { @max_key_size = max(@max_key_size, key.size) }
    @entries.get_or_insert(first, []).push(entry)
  }
}

pub fn Vocabulary.look_up(self, tokens: [Token]) -> List<Term> {
  claim result.size == tokens.size
  claim every at, term in result {
    period = if @has_closing_period(tokens, result, at) { "." } else { "" }
    tokens[at].text.bytes == term.text.bytes + period.bytes
      and term.gap == tokens[at].gap
      and term.follows_list_comma == tokens[at].follows_list_comma
  }

  // The lists are matched without closing periods.
  claim @unlisted_terms(tokens) returns _
  claim @with_lists(@unlisted_terms(tokens)) returns _
  claim every at, term in result {
    term.listed == @with_lists(@unlisted_terms(tokens))[at].listed
  }

  // Only a word of a listed phrase is a separator, and so may be left out of every name.
  claim every at, term in result {
    if term.listed.separator { is_in_phrase(tokens, at, @conventions.separators) }
  }

  var terms = @with_lists(@unlisted_terms(tokens))

  // Only now are the separators known. Capitals after one keep their period, as in "Smith & CO.".
  for at in 1..terms.size {
    if terms[at - 1].listed.separator and not @is_closed_name(tokens[at]) {
      terms[at].text = tokens[at].text
    }
  }

  terms
}

// For the words directly before a leading role. A separator that they end with stays one, though
// "And" and "AND" would be part of a name at the end of a text.
pub fn Vocabulary.look_up_before_role(self, tokens: [Token]) -> List<Term> {
  claim result.size == tokens.size
  claim every at, term in result {
    if term.listed.separator { is_in_phrase(tokens, at, @conventions.separators) }
  }

  terms = @look_up(tokens)
  last = terms.last() else return terms
  if last.listed.separator or not @is_separator(tokens[tokens.size - 1].text) { return terms }

  proof phrases_are_kept(tokens, @conventions.separators)
  @look_up(tokens[..tokens.size - 1]) + [Term { ..last, listed: Listed { separator: true } }]
}

// Whether the word by itself spells a separator.
pub fn Vocabulary.is_separator(self, word: Str) -> Bool {
  claim if result {
    any phrase in @conventions.separators { keys_of(phrase) == [key_of(word)] }
  }

  key = key_of(word)
  entries = @entries.get(key) else return false
  entries.any(entry => entry.kind == :separator and entry.keys == [key])
}

// Whether any separator has this word. If none does, it's a name's word wherever it stands.
pub fn Vocabulary.may_separate(self, word: Str) -> Bool { @separator_keys.has(key_of(word)) }

pub fn Vocabulary.unlisted_terms(self, tokens: [Token]) -> List<Term> {
  claim result.size == tokens.size
  claim every at, term in result {
    term.text == tokens[at].text or term.text.bytes + ".".bytes == tokens[at].text.bytes
  }

  claim result.map(term => key_of(term.text)) == tokens.map(token => key_of(token.text))

  List.filled_by(tokens.size, at => {
    token = tokens[at]
    text = if are_closed_capitals(tokens, at) or @is_closed_name(token) {
      token.text.trim_suffix(".")
    } else {
      token.text
    }

    Term { text, gap: token.gap, follows_list_comma: token.follows_list_comma, listed: Listed {} }
  })
}

fn Vocabulary.with_lists(self, take terms: List<Term>) -> List<Term> {
  from terms
  proved require every term in terms { not term.listed.separator }
  claim result.size == old terms.size
  claim every at, term in result { term == Term { ..(old terms)[at], listed: term.listed } }

  claim every at, term in result {
    if term.listed.separator {
      is_key_of_phrase((old terms).map(each => key_of(each.text)), at, @conventions.separators)
    }
  }

  keys = terms.map(term => key_of(term.text))

  // This goes backward, since an entry has to see the separators inside it and after it.
  for at in reverse 0..keys.size { @add_lists_at(edit terms, keys, at) }

  for at in short_names.separators_as_initials(terms) {
    terms[at].listed.separator = false
    terms[at].listed.separator_as_initials = true
  }

  terms
}

// Marks the words of each entry that starts at `at`, given the terms' keys.
pub fn Vocabulary.add_lists_at(self, edit terms: List<Term>, keys: [Text], at: Size) {
  require at < keys.size, terms.size == keys.size
  claim terms.size == old terms.size
  claim every index, term in terms { term == Term { ..(old terms)[index], listed: term.listed } }

  claim every index, term in terms {
    if term.listed.separator and not (old terms)[index].listed.separator {
      is_key_of_phrase(keys, index, @conventions.separators)
    }
  }

  if spelling.is_dates(terms[at].text) { mark(edit terms[at].listed, :suffix) }
  if @is_braced_organization(terms[at].text) { mark(edit terms[at].listed, :organization_word) }

  entries = @entries.get(keys[at]) else return
  for entry in entries {
    if keys[at..].starts_with(entry.keys) and entry.fits(terms[at..]) {
      end = at + entry.keys.size
      for index in at..end { mark(edit terms[index].listed, entry.kind) }

      if entry.kind != :separator {
        if entry.has_period { terms[end - 1].listed.with_period = true }

        // The "und" of the particle "von und zu" separates nothing.
        for index in at + 1..end - 1 { terms[index].listed.separator = false }
      }
    }
  }
}

// Whether the token has a closing period as "KB." does, provided that the word before it isn't a
// separator.
fn are_closed_capitals(tokens: [Token], at: Size) -> Bool {
  require at < tokens.size

  token = tokens[at]
  at > 0
    and token.gap == :space
    and token.followed_by == :stop
    and spelling.is_capitals_with_period(token.text)
}

// Whether it has one as "{Acme Corp}.", "And." or "Dean." does, whatever comes before it.
fn Vocabulary.is_closed_name(self, token: Token) -> Bool {
  if token.followed_by == :more_words { return false }
  if token.text.ends_with(`}.`) or @is_separator_as_name(token.text) { return true }

  token.followed_by == :stop
    and spelling.is_name_with_period(token.text)
    and @is_unabbreviated_affix(token.text)
}

// Whether the word is a name and a period, and by itself spells a separator that's only listed
// without one.
fn Vocabulary.is_separator_as_name(self, word: Str) -> Bool {
  name = word.strip_suffix(".") else return false
  entries = @entries.get(key_of(word)) else return false
  spelling.is_written_as_name(name)
    and @is_separator(word)
    and not entries.any(
      entry => entry.kind == :separator and entry.keys.size == 1 and entry.has_period
    )
}

// Whether the word by itself spells a title or a suffix, and no list has it with a period.
fn Vocabulary.is_unabbreviated_affix(self, word: Str) -> Bool {
  entries = @entries.get(key_of(word)) else return false
  entries.any(entry => entry.keys.size == 1 and entry.kind is :title | :suffix)
    and not entries.any(entry => entry.keys.size == 1 and entry.has_period)
    and not @roles.starting_with(word).any(entry => entry.size() == 1 and entry.has_period())
}

// Braces hide a word from the lists, as in "Charlotte {Church}". But several words in braces,
// such as "{Smith and Co.}", are an organization if one of them is listed.
fn Vocabulary.is_braced_organization(self, text: Str) -> Bool {
  if not spelling.is_braced(text) { return false }

  inside = text.replace(`{`, "").replace(`}`, "")
  words = words_of(inside)
  keys = words.map(word => key_of(word.text))
  if keys.size < 2 { return false }
  for start, key in keys {
    entries = @entries.get(key) else continue
    for entry in entries {
      if entry.kind == :organization_word
          and keys[start..].starts_with(entry.keys)
          and entry.has_commas_in(words[start..]) {
        return true
      }
    }
  }

  false
}

// Whether the words have each comma that the entry has. They may have others too.
fn Entry.has_commas_in(self, words: [PhraseWord]) -> Bool {
  require @keys.size <= words.size

  for at in 1..@keys.size {
    if @gaps[at] == :comma and words[at].gap != :comma { return false }
  }

  true
}

// The word's key, which is cut short a character after it's too long to match any entry.
pub fn Vocabulary.short_key_of(self, word: Str) -> Text {
  key = key_of(word)
  if key.size > @max_key_size { key.first_chars(@max_key_size + 1) } else { key }
}

// Whether the entry applies to the start of `terms`, given that their keys match.
fn Entry.fits(self, terms: [Term]) -> Bool {
  require @keys.size <= terms.size

  size = @keys.size
  for at in 1..size {
    if terms[at].gap != @gaps[at] { return false }
  }

  if not spelling.is_written_as_name(terms[size - 1].text) { return true }

  match @kind {
    // The names "Ma" and "Do" aren't the degrees "MA" and "DO".
    :suffix => not @is_in_capitals

    :separator => if terms.get(size) is some(next)
        and next.gap == :space
        and not next.listed.separator {
      // The "Al" of "et Al Gore" starts a name.
      size == 1 or not spelling.starts_with_capital(next.text)
    } else {
      // With no name right after it, a lone "And" is the family name in "Metin And".
      size > 1
    }

    :title | :particle | :organization_word => true
  }
}

fn mark(edit listed: Listed, kind: Kind) {
  match kind {
    :title => listed.title = true
    :particle => listed.particle = true
    :suffix => listed.suffix = true
    :organization_word => listed.organization_word = true
    :separator => listed.separator = true
  }
}

// The claims are written in terms of these definitions, which are never compiled.

// Whether the token at `at` has a closing period, as README.md defines one.
pub spec fn Vocabulary.has_closing_period(self, tokens: [Token], terms: [Term], at: Int) -> Bool {
  token = tokens.get(at) else return false
  is_capitals = 0 < at < terms.size
    and spelling.is_capitals_with_period(token.text)
    and not terms[at - 1].listed.separator
    and token.gap == :space

  is_name = spelling.is_name_with_period(token.text) and @is_unabbreviated_affix(token.text)
  may_have_commas = token.text.ends_with(`}.`) or @is_separator_as_name(token.text)
  (token.followed_by == :stop and (is_capitals or is_name))
    or (token.followed_by != :more_words and may_have_commas)
}

// Whether `open` is `closed` without some of its closing periods, given the terms of `closed`.
pub spec fn Vocabulary.differ_in_closing_periods(
  self,
  closed: [Token],
  open: [Token],
  terms: [Term],
) -> Bool {
  closed.size == open.size and every at, token in closed {
    token.gap == open[at].gap
      and token.follows_list_comma == open[at].follows_list_comma
      and token.followed_by == open[at].followed_by
      and (token.text == open[at].text
        or (@has_closing_period(closed, terms, at)
          and token.text.bytes == open[at].text.bytes + "."))
  }
}

pub proof fn closing_periods_change_no_term(lists: Vocabulary, closed: [Token], open: [Token]) {
  require lists.differ_in_closing_periods(closed, open, lists.look_up(closed))
  claim lists.look_up(closed) == lists.look_up(open)

  prove every at in 0..closed.size {
    lists.unlisted_terms(closed)[at] == lists.unlisted_terms(open)[at]
  }
}
