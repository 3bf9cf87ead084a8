// Finds where a credit ends, and which of the asides in it have a name to belong to. The others are
// ordinary text.

import ./lookahead { Lookahead }
import ./survey { Aside, Survey }

// How many single and group roles in a row may end a credit.
const max_endings = 5

// A credit's tokens are those from `start` up to but not including `end`.
pub data Extent {
  start: Size,
  end: Size,

  // The index just after its first word that's no separator, or else `end`.
  named_from: Size,

  // Whether a note before that word can go to a name in an earlier credit.
  reaches_back: Bool,
}

pub fn Extent.at(survey: Survey, start: Size, follows_name: Bool, edit ahead: Lookahead) -> Extent {
  require start < survey.tokens.size
  proved require ahead.is_for(survey)
  claim result.start == start < result.end <= survey.tokens.size

  body = if survey.asides[start] is some(role) and role.kind == :role(:leading) {
    role.end
  } else {
    start
  }

  is_led = body > start

  // A note never reaches back past a leading role.
  reaches_back = follows_name and not is_led
  named_from = after_name_word(survey, body, is_led, reaches_back, edit ahead)
  Extent { start, end: end_of(survey, named_from, is_led), named_from, reaches_back }
}

// The role or the note that starts at this token, unless it's ordinary text.
pub fn Extent.aside_at(self, survey: Survey, at: Size) -> Aside? {
  from survey
  require at < survey.tokens.size

  aside = try survey.asides[at]
  has_owner = match aside.kind {
    :role(reach) => reach == :leading or at >= @named_from
    :note | :address => @reaches_back or at >= @named_from
  }

  if has_owner { aside } else { none }
}

// Passes over any separators, and the notes among them that reach back, and then over one word.
fn after_name_word(
  survey: Survey,
  start: Size,
  is_led: Bool,
  reaches_back: Bool,
  edit ahead: Lookahead,
) -> Size {
  require start <= survey.tokens.size
  proved require ahead.is_for(survey)
  claim start <= result <= survey.tokens.size
  claim result > start or survey.ends_credit(start, is_led)

  var at = start, expected = ahead.next_name_word(survey, start, is_led)
  while not survey.ends_credit(at, is_led) {
    decreases survey.tokens.size - at

    if reaches_back and survey.asides[at] is some(aside) and aside.kind is :note | :address {
      at = aside.end

      // An address starts another passage.
      if aside.kind == :address { expected = ahead.next_name_word(survey, at, is_led) }
    } else {
      word = survey.tokens[at]
      at += 1
      if expected == word.start or not survey.vocabulary.may_separate(word.text) { break }
    }
  }

  at
}

// Where a credit ends, if it has a name before `start`. After its first single or group role, it
// takes only notes and more such roles.
fn end_of(survey: Survey, start: Size, is_led: Bool) -> Size {
  require start <= survey.tokens.size
  claim start <= result <= survey.tokens.size

  var at = start, endings = 0
  while not survey.ends_credit(at, is_led) {
    decreases survey.tokens.size - at

    if survey.asides[at] is some(aside) {
      if aside.kind is :role(_) {
        if endings >= max_endings { break }
        endings += 1
      }

      at = aside.end
    } else {
      if endings > 0 { break }
      at += 1
    }
  }

  at
}
