import ./asides
import ./conventions { Conventions }
import ./tokens as tokenizer
import ./vocabulary { Vocabulary }

// The slow way, which looks the whole passage up.
fn reread_name_word(survey: Survey, start: Size, is_led: Bool) -> Size? {
  var words = List<Token>(), at = start
  while at < survey.tokens.size and not (is_led and survey.tokens[at].gap == :semicolon) {
    decreases survey.tokens.size - at

    if survey.asides[at] is some(aside) {
      if aside.kind != :note { break }
      at = aside.end
    } else {
      words.push(survey.word(at))
      at += 1
      if not survey.vocabulary.may_separate(survey.tokens[at - 1].text) { break }
    }
  }

  survey.passage(words, start, at).name_words().first()
}

const overlapping = Conventions {
  particles: ["with and with"],
  separators: ["and", "with", "et al.", "and, with et", "[et al.]"],
  leading_roles: ["with", "et with"],
  single_roles: ["ed."],
  reads_notes: true,
}

table Lookalike | text: Str {
  plain         | "Vega"
  separator     | "and"
  named         | "And"
  closed        | "And."
  initials      | "AND"
  shared        | "with"
  first_half    | "et"
  second_half   | "Al"
  phrase        | "et Al"
  bracketed     | "[et al.]"
  note          | "(x)"
  address       | "<a@b>"
  role          | "(ed.)"
}

table Interval | text: Str {
  space        | " "
  tab          | "\t"
  line         | "\n"
  comma        | ", "
  semicolon    | "; "
  both         | ",; "
}

test "a passage's first name word is the one that looking it all up finds" (
  items: List<(Lookalike, Interval)>,
) {
  text = items.map(((word, interval)) => "{word.text}{interval.text}").join("")
  tokens = tokenizer.tokenize(text)
  lists = Vocabulary(overlapping)
  survey = asides.survey_of(text, tokens, lists, overlapping.reads_notes)
  starts = List.filled_by(tokens.size + 1, at => at)
  var ahead = Lookahead(tokens)
  for start in each(starts, starts.reversed()) {
    for is_led in [false, true] {
      expect ahead.next_name_word(survey, start, is_led) == reread_name_word(survey, start, is_led)
    }
  }
}
