// Matches words against the caller's lists of roles.

import unicode
import ./conventions { Conventions }
import ./phrases { PhraseWord, words_of }
import ./tokens { Gap }

// The list that an entry is on.
pub type Reach = leading | single | group

// `text` is the entry as it was listed.
pub type Entry { pub readonly reach: Reach, pub readonly text: Text, words: List<Spellings> }
  where words.size > 0

// The two ways to write a word of an entry, with each accent as a character of its own.
type Spellings { listed: Text, capitalized: Text, gap: Gap }

// Each entry is filed under the key of its first word, with the longest first.
pub type Roles { entries: Map<Text, List<Entry>>, pub readonly max_words: Size }

pub fn Roles.new(conventions: Conventions) -> Roles {
  claim if are_unlisted(conventions) { result.max_words == 0 }

  var roles = Roles { entries: Map(), max_words: 0 }
  roles.add(:single, conventions.single_roles)
  roles.add(:group, conventions.group_roles)
  roles.add(:leading, conventions.leading_roles)
  for _, edit entries in roles.entries {
    entries.sort_by(entry => (-entry.size(), not entry.has_period()))
  }

  roles
}

fn Roles.add(edit self, reach: Reach, phrases: [Text]) {
  claim if phrases.is_empty() { @max_words == old @max_words }

  for phrase in phrases {
    words = words_of(phrase).map(word => {
      Spellings {
        listed: unicode.nfd(word.text),
        capitalized: capitalized(word.text),
        gap: word.gap,
      }
    })

    if words.is_empty() { continue }
    @max_words = max(@max_words, words.size)
    key = key_of(words[0].listed)
    @entries.get_or_insert(key, []).push(Entry { reach, text: phrase, words })
  }
}

pub fn Roles.is_empty(self) -> Bool { @max_words == 0 }

// The entries that could start with this word, with the longest first.
pub fn Roles.starting_with(self, word: Str) -> [Entry] {
  from self

  @entries.get(key_of(word)) else []
}

// How many words it has.
pub fn Entry.size(self) -> Size {
  claim result > 0

  @words.size
}

pub fn Entry.has_period(self) -> Bool { @words[@words.size - 1].listed.ends_with(".") }

// Whether the entry is exactly these words. The gap before the first doesn't count.
pub fn Entry.matches(self, words: [PhraseWord]) -> Bool {
  if words.size != @words.size { return false }
  for at, word in words {
    if at > 0 and word.gap != @words[at].gap { return false }

    text = unicode.nfd(word.text)
    may_add_period = @reach != :leading and at == words.size - 1
    if not (@words[at].has(text) or (may_add_period and @words[at].has(text.trim_suffix(".")))) {
      return false
    }
  }

  true
}

fn Spellings.has(self, word: Str) -> Bool { word == @listed or word == @capitalized }

// It's the same for each way that a word may match.
fn key_of(word: Str) -> Text { capitalized(word.trim_chars(".")) }

fn capitalized(word: Str) -> Text {
  var found = "", is_after_letter = false
  for char in unicode.nfd(word).chars {
    found.push_char(if is_after_letter { char } else { unicode.title_char(char) })
    is_after_letter = is_after_letter or unicode.is_letter(char)
  }

  found
}

pub spec fn are_unlisted(conventions: Conventions) -> Bool {
  conventions.leading_roles.is_empty()
    and conventions.single_roles.is_empty()
    and conventions.group_roles.is_empty()
}
