// The text that's being parsed, and what was set aside from the words of its names.

import ./tokens { Token }

// `text` is as it was written, with its brackets, and `start` is its byte offset.
pub data Note { text: Text, start: Size }

// A note's tokens are needed if it turns out to lie inside an organization's name.
pub data SetAside { note: Note, tokens: List<Token> }

// A note is filed under the offset of the last name's word before it. So it goes to whichever name
// has that word, in any reading.
pub data Source { text: Str, notes: Map<Size, List<SetAside>> = Map() }

// The notes that are filed under any of the words, in order.
pub fn Source.notes_of(self, words: [Token]) -> List<SetAside> {
  var found = List<SetAside>()
  for word in words {
    if @notes.get(word.start) is some(notes) { found.extend(notes) }
  }

  found
}
