// The text that's being parsed, and what was set aside from the words of its names.

import ./tokens { Token }

// `text` is as it was written, with its brackets, and `start` is its byte offset.
pub data Note { text: Text, start: Size }

// `text` is as it was written, with any brackets, and `start` is its byte offset. `entry` is the
// one that it matched, as it was listed.
pub data Role { text: Text, start: Size, entry: Text }

// A note's tokens are needed if it turns out to lie inside an organization's name.
pub data SetAside { note: Note, tokens: List<Token> }

// Both maps are keyed by a word's offset, so that they serve for any reading.
pub data Source {
  text: Str,

  // The notes that go to whichever name has the word.
  notes: Map<Size, List<SetAside>> = Map(),

  // The roles of a name that ends with the word.
  roles: Map<Size, List<Frozen<Role>>> = Map(),
}

// The notes that are filed under any of the words, in order.
pub fn Source.notes_of(self, words: [Token]) -> List<SetAside> {
  var found = List<SetAside>()
  for word in words {
    if @notes.get(word.start) is some(notes) { found.extend(notes) }
  }

  found
}
