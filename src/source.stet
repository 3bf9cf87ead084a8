// The text that's being parsed, and what was set aside from the words of its names.

import ./spelling
import ./terms { Term }
import ./tokens { Token }

// `text` is as it was written, with its brackets, and `start` is its byte offset.
pub data Note { text: Text, start: Size }

// `text` is as it was written, with any brackets, and `start` is its byte offset. `entry` is the
// one that it matched, as it was listed.
pub data Role { text: Text, start: Size, entry: Text }

// A note's tokens are needed if it turns out to lie inside an organization's name.
pub data SetAside { note: Note, tokens: List<Token> }

// These are keyed by a word's offset, so that they serve for any reading.
pub type NotesByWord = Map<Size, List<SetAside>>
pub type RolesByWord = Map<Size, List<Frozen<Role>>>
pub type SentenceEnds = Map<Size, SentenceEnd>

// A word that ends in a sentence's period.
pub data SentenceEnd { is_listed_with_period: Bool }

// Files a passage's last word, if it ends in a sentence's period.
pub fn add_sentence_end(edit ends: SentenceEnds, tokens: [Token], terms: [Term]) {
  if tokens.last() is some(last)
      and terms.last() is some(term)
      and spelling.may_end_sentence(last.text) {
    ends[last.start] = SentenceEnd { is_listed_with_period: term.listed.with_period }
  }
}

pub data Source {
  text: Str,
  sentence_ends: SentenceEnds = Map(),

  // The notes that go to whichever name has the word.
  notes: NotesByWord = Map(),

  // The roles of a name that ends with the word.
  roles: RolesByWord = Map(),
}

// For a text that's all one passage.
pub fn Source.plain(text: Str, tokens: [Token], terms: [Term]) -> Source {
  from text

  var sentence_ends: SentenceEnds = Map()
  add_sentence_end(edit sentence_ends, tokens, terms)
  Source { text, sentence_ends }
}

// The notes that are filed under any of the words, in order.
pub fn Source.notes_of(self, words: [Token]) -> List<SetAside> {
  claim result == @filed_under(words)

  words.flat_map(word => @notes.get(word.start) else [])
}

// The words, and the tokens of the notes between them, in order.
pub fn Source.with_inner_notes(self, words: [Token]) -> List<Token> {
  require words.size > 0
  claim @is_with_inner_notes(result, words)

  last = words[words.size - 1]
  inner =
    @notes_of(words).filter(each => each.note.start < last.start).flat_map(each => each.tokens)
  if inner.is_empty() { words } else { (words + inner).sorted_by(token => token.start) }
}

// The claims are written in terms of these definitions, which are never compiled.

pub spec fn Source.filed_under(self, words: [Token]) -> [SetAside] {
  words.flat_map(word => @notes.get(word.start) else [])
}

pub spec fn Source.inner_tokens(self, words: [Token]) -> [Token] {
  claim if @notes.is_empty() { result.is_empty() }

  last = words.last() else return []
  @filed_under(words).filter(each => each.note.start < last.start).flat_map(each => each.tokens)
}

pub spec fn Source.is_with_inner_notes(self, all: [Token], words: [Token]) -> Bool {
  inner = @inner_tokens(words)
  if inner.is_empty() { return all == words }
  all.size == words.size + inner.size
    and is_permutation(all, words + inner)
    and every at in 1..all.size { all[at - 1].start <= all[at].start }
}

// Whether the token lies in an excerpt that's exactly what the text has at `start`.
pub spec fn lies_in(token: Token, text: Str, excerpt: Str, start: Int) -> Bool {
  opaque
  0 <= start <= token.start < start + excerpt.size <= text.size
    and excerpt.bytes == text.bytes[start..start + excerpt.size]
}

pub spec fn SetAside.has(self, token: Token, text: Str) -> Bool {
  lies_in(token, text, @note.text, @note.start) and any each in @tokens { each.is_same_word(token) }
}

// Whether the token is in a note or a role that goes to whichever name has the word at `at`.
pub spec fn Source.brings(self, words: [Token], at: Int, token: Token) -> Bool {
  0 <= at < words.size
    and (is_role_of_each(token, @text, words[at..], @roles)
      or any each in (@notes.get(words[at].start) else []) { each.has(token, @text) })
}

// Whether the token lies in a role of a name that ends with any of the words.
pub spec fn is_role_of_each(token: Token, text: Str, words: [Token], roles: RolesByWord) -> Bool {
  every word in words {
    any role in (roles.get(word.start) else []) { lies_in(token, text, role.text, role.start) }
  }
}
