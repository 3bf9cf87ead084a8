// Finds the first word that's no separator in the passage that would start at a token. Many such
// passages may share a long run of separators, so what's learned of it is kept.

import ./closing_periods
import ./lookup { Opening }
import ./survey { Survey }
import ./tokens { Token }

pub type Lookahead {
  // The tokens of its one survey. Openings borrow these, since the survey may still gain asides.
  tokens: [Token],

  // The key is where a passage starts, and whether a leading role is before it.
  known: Map<(Size, Bool), Opening>,
}

pub fn Lookahead.new(tokens: [Token]) -> Lookahead { Lookahead { tokens, known: Map() } }

// That word's offset. Notes are skipped.
pub fn Lookahead.next_name_word(edit self, survey: Survey, start: Size, is_led: Bool) -> Size? {
  proved require @is_for(survey)

  tokens = survey.tokens
  var unread = List<Size>(), opening = Opening(), at = start
  while not survey.ends_credit(at, is_led) {
    decreases tokens.size - at

    if @known.get((at, is_led)) is some(known) {
      opening = known
      break
    }

    aside = survey.asides[at]
    if aside is some(other) and other.kind != :note { break }

    // Whether "And" or "et" separates depends on what follows, but only as far as such a word.
    is_name_word = aside is none and not survey.vocabulary.may_separate(tokens[at].text)
    if is_name_word and at == start { return tokens[at].start }

    unread.push(at)
    if is_name_word { break }
    at = aside?.end else (at + 1)
  }

  for index in reverse unread {
    if survey.asides[index] is none {
      var word = Token { ..@tokens[index], followed_by: survey.word(index).followed_by }
      if opening.is_empty() { word = closing_periods.at_passage_end(word) }
      opening.push_front(survey.vocabulary, word, survey.separates_before_role(word, index + 1))
    }

    @known[(index, is_led)] = opening
  }

  opening.name_word()
}

pub spec fn Lookahead.is_for(self, survey: Survey) -> Bool { @tokens == survey.tokens }
