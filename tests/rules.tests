// The rules in NOTES.md, on generated bylines and conventions.

import personnames { Commas, Conventions, Order, Parser, UnpairedBrace }
import unicode
import ./helpers { as_one_name, usual }
import ./samples {
  Divider, Sample, Style, expect_sort_forms, expect_words_in_place, is_separator,
  outline_without_periods, words_in_names,
}

fn expect_rules(parser: Parser, items: [(Divider, Sample)], sorts_under_particle: Bool = false) {
  var byline = "", expected = List<(Int, Text)>()
  for (divider, sample) in items {
    byline.add(divider.text)
    expected.push((byline.size, sample.text))
    byline.add(sample.text)
  }

  names = parser.parse(byline)
  expect words_in_names(names) == expected
  expect_sort_forms(byline, names, sorts_under_particle)
  for name in names {
    expect_words_in_place(byline, name)
    expect name.is_organization() or name.words.any(word => word.part == :family)
    expect name.is_organization() or not name.words.any(word => is_separator(word.text))
    for other in name.other_readings {
      // Taking another reading loses no word and repeats none, and all that it replaces are marked.
      replaced = names.filter(each => other.replaces(each))
      expect words_in_names(other.names) == words_in_names(replaced)
      expect replaced.all(each => each.is_doubtful())
      expect name.other_readings.count(each => each == other) == 1
    }
  }
}

test "every word comes back once, unchanged and unsplit" (
  style: Style,
  items: List<(Divider, Sample)>,
) {
  expect_rules(style.parser(), items, style.sorts_under_particle)
}

test "every word of a long name comes back once, unchanged and unsplit" (
  style: Style,
  items: List<(Bool, Sample)>,
) {
  expect_rules(
    style.parser(),
    items.map(((is_comma, sample)) => {
      (if is_comma { Divider.comma } else { Divider.space }, sample)
    }),
    style.sorts_under_particle,
  )
}

test "every three words with spaces or commas between them come back once and unchanged" {
  set_time_limit(120s)
  parser = Parser(Conventions { ..usual, order: each(Order.all) })
  (second_divider, third_divider) =
    (each(Divider.space, Divider.comma), each(Divider.space, Divider.comma))
  for first in Sample.all {
    for second in Sample.all {
      for third in Sample.all {
        expect_rules(parser, [(:space, first), (second_divider, second), (third_divider, third)])
      }
    }
  }
}

test "any single word is a name" (style: Style, sample: Sample) {
  name = style.parser().parse_name(sample.text)
  expect name.text == sample.text and style.parser().parse(sample.text) == [name]
}

test "a byline is refused only for its braces" (style: Style, byline: Text) {
  var depth = 0, is_paired = true
  for char in byline.chars {
    if char == '{' { depth += 1 }
    if char == '}' { depth -= 1 }
    if depth < 0 { is_paired = false }
  }

  if is_paired and depth == 0 {
    names = style.parser().parse(byline)
    for name in names { expect_words_in_place(byline, name) }
    expect_sort_forms(byline, names, style.sorts_under_particle)
  } else {
    expect style.parser().parse(byline) fails UnpairedBrace { .. }
  }
}

test "marks and separators before the first name never change how a byline is read" (
  style: Style,
  strays: List<Divider>,
  items: List<(Sample, Divider)>,
) {
  byline = items.map(((sample, divider)) => "{sample.text}{divider.text}").join("")
  opening = strays.map(divider => divider.text).join("")
  expect outline_without_periods(style.parser().parse(opening + byline))
    == outline_without_periods(style.parser().parse(byline))
}

table Opening | text: Str {
  one         | "de"
  two         | "van der"
  letter      | "y"
  titled      | "Dr. de la"
}

table Unlisted | text: Str {
  one          | "Q"
  two          | "NG"
  three        | "VOS"
  accented     | "E\u{301}ØM"
}

// What follows a mark or a separator. It starts with `opening` and a family name in capitals.
data Stretch { opening: Opening, rest: List<(Divider, Sample)>, has_comma: Bool }

fn Stretch.text(self) -> Text {
  rest = @rest.map(((divider, sample)) => "{divider.text}{sample.text}").join("")
  "{@opening.text} VOSS{rest}{if @has_comma { ", " } else { " and " }}"
}

fn expect_read_as_longer(parser: Parser, text: Str, capitals: Unlisted) {
  short = text.replace("VOSS", capitals.text)
  expect outline_without_periods(parser.parse(short))
    == outline_without_periods(parser.parse(text)).replace("VOSS", capitals.text)
  expect outline_without_periods(as_one_name(parser, short))
    == outline_without_periods(as_one_name(parser, text)).replace("VOSS", capitals.text)
}

test "after particles that start a name, the number of capitals changes nothing" (
  style: Style,
  stretches: List<Stretch>,
  capitals: Unlisted,
) {
  text = stretches.map(stretch => stretch.text()).join("")
  expect_read_as_longer(style.parser(), text, capitals)
}

test "capitals after particles are read as longer ones, beside a short name or any word" {
  set_time_limit(120s)
  parser = Parser(Conventions { ..usual, order: each(Order.all), commas: each(Commas.all) })
  before = each("", "Smith JR, ", "Jones MD, ", "Okoro, ", "Lee KB and ")
  words = Sample.all.map(sample => sample.text) + ["JA", "MD", "AND", "Lee KB"]
  endings = words.flat_map(word => [" {word}", ", {word}", " {word}, Lee KB"])
  for opening in Opening.all {
    for capitals in Unlisted.all {
      expect_read_as_longer(parser, "{before}{opening.text} VOSS", capitals)
      for ending in endings {
        expect_read_as_longer(parser, "{before}{opening.text} VOSS{ending}", capitals)
      }
    }
  }
}

// Words that can be encoded in more than one way.
table Encoded | text: Str {
  name        | "García"
  lower_case  | "à"
  letter      | "É"
  dotted      | "Ž."
  capitals    | "ÉM"
  three       | "ÅÉÖ"
  closed      | "ÉM."
  hyphenated  | "J.-É."
  undotted    | "J-P"
  double      | "Vega-Núñez"
  dates       | "1835-1910"
}

test "the encoding of accents and hyphens never changes how a byline is read" (
  style: Style,
  items: List<(Sample, Divider, Encoded, Divider)>,
) {
  hyphen = each("-", "\u{2010}", "\u{2011}")
  byline = items.map(((a, b, c, d)) => "{a.text}{b.text}{c.text}{d.text}").join("")
  recoded = style.parser().parse(unicode.nfd(byline).replace("-", hyphen))
  expect unicode.nfc(outline_without_periods(recoded)).replace(hyphen, "-")
    == outline_without_periods(style.parser().parse(unicode.nfc(byline)))
}
