// Looks a text's tokens up in the caller's lists.

import unicode
import ./conventions { Conventions }
import ./short_names
import ./spelling
import ./tokens { Gap, Token }

type Role = title | particle | suffix | organization_word | separator

// The lists that a token is on. Its place in a name decides which of them counts.
pub data Listed {
  title: Bool = false,
  particle: Bool = false,
  suffix: Bool = false,
  organization_word: Bool = false,
  separator: Bool = false,
}

// A token that has been looked up.
pub data Term { text: Str, start: Size, gap: Gap, listed: Listed }

type Entry { role: Role, keys: List<Text>, is_in_capitals: Bool }

// Each entry is filed under the key of its first word.
pub type Vocabulary { entries: Map<Text, List<Entry>> }

pub fn Vocabulary.new(conventions: Conventions) -> Vocabulary {
  var vocabulary = Vocabulary { entries: Map() }
  vocabulary.add(:title, conventions.titles)
  vocabulary.add(:particle, conventions.particles)
  vocabulary.add(:suffix, conventions.suffixes)
  vocabulary.add(:organization_word, conventions.organization_words)
  vocabulary.add(:separator, conventions.separators)
  vocabulary
}

fn Vocabulary.add(edit self, role: Role, phrases: [Text]) {
  for phrase in phrases {
    keys = unicode.words(phrase).map(word => key_of(word))
    first = keys.first() else continue
    entry = Entry { role, keys, is_in_capitals: not spelling.has_lower_case(phrase) }
    @entries.get_or_insert(first, []).push(entry)
  }
}

pub fn Vocabulary.look_up(self, tokens: [Token]) -> List<Term> {
  claim result.size == tokens.size
  claim every at, term in result {
    term.text == tokens[at].text and term.start == tokens[at].start
  }

  keys = tokens.map(token => key_of(token.text))
  var listed = List.filled(tokens.size, Listed {})
  for at, key in keys {
    if spelling.is_dates(tokens[at].text) { listed[at].add(:suffix) }
    if @is_braced_organization(tokens[at].text) { listed[at].add(:organization_word) }

    entries = @entries.get(key) else continue
    for entry in entries {
      if keys[at..].starts_with(entry.keys) and entry.fits(tokens[at..]) {
        for index in at..at + entry.keys.size { listed[index].add(entry.role) }
      }
    }
  }

  var terms = List.filled_by(tokens.size, at => {
    token = tokens[at]
    Term { text: token.text, start: token.start, gap: token.gap, listed: listed[at] }
  })

  for at in short_names.separators_as_initials(terms) { terms[at].listed.separator = false }
  terms
}

// Braces hide a word from the lists, as in "Charlotte {Church}". But several words in braces,
// such as "{Smith and Co.}", are an organization if one of them is listed.
fn Vocabulary.is_braced_organization(self, text: Str) -> Bool {
  if not spelling.is_braced(text) { return false }

  keys = unicode.words(text.replace(`{`, "").replace(`}`, "").replace(",", " "))
    .map(word => key_of(word))
  if keys.size < 2 { return false }
  for start, key in keys {
    entries = @entries.get(key) else continue
    if entries.any(
      entry => entry.role == :organization_word and keys[start..].starts_with(entry.keys)
    ) {
      return true
    }
  }

  false
}

// A single letter keeps its case, so that the initial "Y." isn't taken for the particle "y".
fn key_of(word: Str) -> Text {
  bare = word.trim_suffix(".")
  if unicode.grapheme_count(bare) == 1 { unicode.nfc(bare) } else { unicode.name_key(bare) }
}

// Whether the entry applies to the start of `tokens`, given that their keys match.
fn Entry.fits(self, tokens: [Token]) -> Bool {
  size = @keys.size
  if tokens[1..size].any(token => token.gap != :space) { return false }
  if not spelling.is_written_as_name(tokens[size - 1].text) { return true }

  match @role {
    // The names "Ma" and "Do" aren't the degrees "MA" and "DO".
    :suffix => not @is_in_capitals

    // With no word after it, "And" is the family name in "Metin And".
    :separator => tokens.get(size) is some(next) and next.gap == :space
    :title | :particle | :organization_word => true
  }
}

fn Listed.add(edit self, role: Role) {
  match role {
    :title => @title = true
    :particle => @particle = true
    :suffix => @suffix = true
    :organization_word => @organization_word = true
    :separator => @separator = true
  }
}
