// Takes the notes out of a text, and leaves the passages that its names are read from.

import ./asides { Passage, Survey }
import ./conventions { Conventions }
import ./source { Note, SetAside, Source }
import ./tokens { Token }
import ./vocabulary { Vocabulary }

pub data Credits { source: Source, passages: List<Passage> }

pub fn Credits.of(
  text: Str,
  tokens: [Token],
  vocabulary: Vocabulary,
  conventions: Conventions,
) -> Credits {
  if not conventions.reads_notes {
    passage = Passage { terms: vocabulary.look_up(tokens), tokens }
    return Credits { source: Source { text }, passages: [passage] }
  }

  Credit { passages, notes } = Credit.of(Survey(text, tokens, vocabulary))
  Credits { source: Source { text, notes: filed(notes, passages) }, passages }
}

type Credit { passages: List<Passage> = [], notes: List<SetAside> = [] }

fn Credit.of(survey: Survey) -> Credit {
  tokens = survey.tokens
  first_name_word = survey.first_name_word(0)
  var credit = Credit {}, has_name = false, at = 0
  var words = List<Token>(), words_start = 0
  while at < tokens.size {
    if has_name and survey.asides[at] is some(aside) {
      credit.notes.push(set_aside(survey.text, tokens[at..aside.end]))
      if aside.kind != :note {
        credit.add(survey.passage(replace(edit words, []), words_start, at))
        words_start = aside.end
      }

      at = aside.end
    } else {
      word = survey.word(at)
      has_name =
        has_name or first_name_word == word.start or not survey.vocabulary.may_separate(word.text)

      words.push(word)
      at += 1
    }
  }

  credit.add(survey.passage(words, words_start, at))
  credit
}

fn Credit.add(edit self, take passage: Passage) {
  if not passage.tokens.is_empty() { @passages.push(passage) }
}

fn set_aside(text: Str, tokens: [Token]) -> SetAside {
  require tokens.size > 0

  start = tokens[0].start
  last = tokens[tokens.size - 1]
  SetAside { note: Note { text: text[start..last.start + last.text.size], start }, tokens }
}

// Files each note under the last word before it that's no separator.
fn filed(take notes: List<SetAside>, passages: [Passage]) -> Map<Size, List<SetAside>> {
  from notes

  var found = Map<Size, List<SetAside>>()
  for passage in reverse passages {
    for at, word in reverse passage.tokens {
      if passage.terms[at].listed.separator { continue }
      earlier = notes.find_last_where(each => each.note.start < word.start).map(last => last + 1)
      later = notes.split_off(earlier else 0)
      if not later.is_empty() { found[word.start] = later }
    }
  }

  found
}
