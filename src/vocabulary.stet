// Indexes the caller's lists, and matches their entries against a text's words.

import ./conventions { Conventions }
import ./phrases { PhraseWord, is_key_of_phrase, key_of, keys_of, words_of }
import ./roles { Roles }
import ./spelling
import ./terms { Listed, Term }
import ./tokens { Gap }

type Kind = title | particle | suffix | organization_word | separator

// Each word has a key, and the gap that comes before it. The first word's gap doesn't count.
type Entry { kind: Kind, keys: List<Text>, gaps: List<Gap>, is_in_capitals: Bool, has_period: Bool }
  where keys.size > 0 and gaps.size == keys.size

// Each entry is filed under the key of its first word.
pub type Vocabulary {
  entries: Map<Text, List<Entry>>,
  separator_keys: Set<Text>,
  pub readonly max_words: Size,
  max_key_size: Size,
  pub readonly roles: Roles,
  pub readonly conventions: ProofOnly<Conventions>,
}
  // It has no role or separator that the caller didn't list.
  claim if roles.are_unlisted(@conventions) { @roles.max_words == 0 }
  claim every _, entries in @entries {
    every entry in entries {
      if entry.kind == :separator {
        any phrase in @conventions.separators { entry.keys == keys_of(phrase) }
      }
    }
  }

pub fn Vocabulary.new(conventions: Conventions) -> Vocabulary {
  claim result.conventions == conventions

  var vocabulary = Vocabulary {
    entries: Map(),
    separator_keys: Set.of(conventions.separators.flat_map(keys_of)),
    max_words: 0,
    max_key_size: 0,
    roles: Roles(conventions),
    conventions: proof_only(conventions),
  }

  vocabulary.add(:title, conventions.titles)
  vocabulary.add(:particle, conventions.particles)
  vocabulary.add(:suffix, conventions.suffixes)
  vocabulary.add(:organization_word, conventions.organization_words)
  vocabulary.add(:separator, conventions.separators)
  vocabulary
}

fn Vocabulary.add(edit self, kind: Kind, phrases: [Text]) {
  proved require kind != :separator or phrases == @conventions.separators

  for phrase in phrases {
    words = words_of(phrase)
    keys = keys_of(phrase)
    first = keys.first() else continue
    entry = Entry {
      kind,
      keys,
      gaps: words.map(word => word.gap),
      is_in_capitals: not spelling.has_lower_case(phrase),
      has_period: words[words.size - 1].text.ends_with("."),
    }

    @max_words = max(@max_words, keys.size)
    for key in keys { @max_key_size = max(@max_key_size, key.size) }
    @entries.get_or_insert(first, []).push(entry)
  }
}

// What the entries of one word say of that word. Roles aren't among them.
pub data Listing {
  is_affix: Bool,
  is_separator: Bool,
  is_separator_with_period: Bool,
  has_period: Bool,
}

pub fn Vocabulary.listing_of(self, word: Str) -> Listing {
  entries = @entries.get(key_of(word)) else []
  Listing {
    is_affix: entries.any(entry => entry.is_one_word(:title) or entry.is_one_word(:suffix)),
    is_separator: entries.any(entry => entry.is_one_word(:separator)),
    is_separator_with_period: entries.any(
      entry => entry.is_one_word(:separator) and entry.has_period
    ),
    has_period: entries.any(entry => entry.keys.size == 1 and entry.has_period),
  }
}

fn Entry.is_one_word(self, kind: Kind) -> Bool { @keys.size == 1 and @kind == kind }

// Whether the word by itself spells a separator.
pub fn Vocabulary.is_separator(self, word: Str) -> Bool {
  claim if result {
    any phrase in @conventions.separators { keys_of(phrase) == [key_of(word)] }
  }

  key = key_of(word)
  entries = @entries.get(key) else return false
  entries.any(entry => entry.kind == :separator and entry.keys == [key])
}

// Whether any separator has this word. If none does, it's a name's word wherever it stands.
pub fn Vocabulary.may_separate(self, word: Str) -> Bool { @separator_keys.has(key_of(word)) }

// Marks the words of each entry that starts at `at`, given the terms' keys.
pub fn Vocabulary.add_lists_at(self, edit terms: List<Term>, keys: [Text], at: Size) {
  require at < keys.size, terms.size == keys.size
  claim terms.size == old terms.size
  claim every index, term in terms { term == Term { ..(old terms)[index], listed: term.listed } }

  claim every index, term in terms {
    if term.listed.separator and not (old terms)[index].listed.separator {
      is_key_of_phrase(keys, index, @conventions.separators)
    }
  }

  if spelling.is_dates(terms[at].text) { mark(edit terms[at].listed, :suffix) }
  if @is_braced_organization(terms[at].text) { mark(edit terms[at].listed, :organization_word) }

  entries = @entries.get(keys[at]) else return
  for entry in entries {
    if keys[at..].starts_with(entry.keys) and entry.fits(terms[at..]) {
      end = at + entry.keys.size
      for index in at..end { mark(edit terms[index].listed, entry.kind) }

      if entry.kind != :separator {
        if entry.has_period { terms[end - 1].listed.with_period = true }

        // The "und" of the particle "von und zu" separates nothing.
        for index in at + 1..end - 1 { terms[index].listed.separator = false }
      }
    }
  }
}

// Braces hide a word from the lists, as in "Charlotte {Church}". But several words in braces,
// such as "{Smith and Co.}", are an organization if one of them is listed.
fn Vocabulary.is_braced_organization(self, text: Str) -> Bool {
  if not spelling.is_braced(text) { return false }

  inside = text.replace(`{`, "").replace(`}`, "")
  words = words_of(inside)
  keys = words.map(word => key_of(word.text))
  if keys.size < 2 { return false }
  for start, key in keys {
    entries = @entries.get(key) else continue
    for entry in entries {
      if entry.kind == :organization_word
          and keys[start..].starts_with(entry.keys)
          and entry.has_commas_in(words[start..]) {
        return true
      }
    }
  }

  false
}

// Whether the words have each comma that the entry has. They may have others too.
fn Entry.has_commas_in(self, words: [PhraseWord]) -> Bool {
  require @keys.size <= words.size

  for at in 1..@keys.size {
    if @gaps[at] == :comma and words[at].gap != :comma { return false }
  }

  true
}

// The word's key, which is cut short a character after it's too long to match any entry.
pub fn Vocabulary.short_key_of(self, word: Str) -> Text {
  key = key_of(word)
  if key.size > @max_key_size { key.first_chars(@max_key_size + 1) } else { key }
}

// Whether the entry applies to the start of `terms`, given that their keys match.
fn Entry.fits(self, terms: [Term]) -> Bool {
  require @keys.size <= terms.size

  size = @keys.size
  for at in 1..size {
    if terms[at].gap != @gaps[at] { return false }
  }

  if not spelling.is_written_as_name(terms[size - 1].text) { return true }

  match @kind {
    // The names "Ma" and "Do" aren't the degrees "MA" and "DO".
    :suffix => not @is_in_capitals

    :separator => if terms.get(size) is some(next)
        and next.gap == :space
        and not next.listed.separator {
      // The "Al" of "et Al Gore" starts a name.
      size == 1 or not spelling.starts_with_capital(next.text)
    } else {
      // With no name right after it, a lone "And" is the family name in "Metin And".
      size > 1
    }

    :title | :particle | :organization_word => true
  }
}

fn mark(edit listed: Listed, kind: Kind) {
  match kind {
    :title => listed.title = true
    :particle => listed.particle = true
    :suffix => listed.suffix = true
    :organization_word => listed.organization_word = true
    :separator => listed.separator = true
  }
}
