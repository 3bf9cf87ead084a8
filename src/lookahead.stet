// Finds the first word that's no separator in the passage that would start at a token. Many such
// passages may share a long run of separators, so what's learned of it is kept.

import ./closing_periods
import ./survey { Survey }
import ./terms { Listed, Term }
import ./tokens { Gap, Token }

// It's for one survey. The key is where a passage starts, and whether a leading role is before it.
pub type Lookahead { known: Map<(Size, Bool), Opening> }

pub fn Lookahead.new() -> Lookahead { Lookahead { known: Map() } }

// That word's offset. Notes are skipped.
pub fn Lookahead.first_name_word(edit self, survey: Survey, start: Size, is_led: Bool) -> Size? {
  tokens = survey.tokens
  var unread = List<Size>(), opening = Opening {}, at = start
  while at < tokens.size and not (is_led and tokens[at].gap == :semicolon) {
    decreases tokens.size - at

    if @known.get((at, is_led)) is some(known) {
      opening = known
      break
    }

    aside = survey.asides[at]
    if aside is some(other) and other.kind != :note { break }

    // Whether "And" or "et" separates depends on what follows, but only as far as such a word.
    is_name_word = aside is none and not survey.vocabulary.may_separate(tokens[at].text)
    if is_name_word and at == start { return tokens[at].start }

    unread.push(at)
    if is_name_word { break }
    at = aside?.end else (at + 1)
  }

  for index in reverse unread {
    if survey.asides[index] is none { opening.push_front(survey, index) }
    @known[(index, is_led)] = opening
  }

  opening.near.first_where(word => not word.is_separator)?.start else opening.far_name_word
}

type Opening {
  // A passage's first few words, which an entry that starts before them may still reach.
  near: List<Word> = [],

  // The offset of the first word beyond those that's no separator.
  far_name_word: Size? = none,
}

// `text` leaves out a closing period. It's shared, since it may be long and in many openings.
type Word { text: Frozen<Text>, key: Text, gap: Gap, start: Size, is_separator: Bool }

fn Word.term(self) -> Term {
  listed = Listed { separator: @is_separator }
  Term { text: @text, gap: @gap, follows_list_comma: false, listed }
}

// Afterward, the first word that's no separator is the one that `Survey.passage` would find.
fn Opening.push_front(edit self, survey: Survey, at: Size) {
  require at < survey.tokens.size

  // The marks at a passage's end are dropped.
  word = survey.word(at)
  lists = survey.vocabulary
  placed = if @near.is_empty() { closing_periods.at_passage_end(word) } else { word }
  text = closing_periods.trim(lists, placed, is_first: true).text
  @near.insert(0, Word {
    text: Frozen.of(copy text),
    key: lists.short_key_of(text),
    gap: word.gap,
    start: word.start,
    is_separator: survey.has_leading_role_at(at + 1) and lists.is_separator(text),
  })

  var terms = @near.map(each => each.term())
  lists.add_lists_at(edit terms, @near.map(each => each.key), 0)
  are_separators = terms.map(term => term.listed.separator)
  for index, edit each in @near { each.is_separator = are_separators[index] }

  if @near.size > lists.max_words and @near.pop() is some(last) and not last.is_separator {
    @far_name_word = last.start
  }
}
