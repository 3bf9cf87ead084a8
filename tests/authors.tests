// Rule 5 in NOTES.md, on bylines that are written out from known authors. Their names and initials
// resemble what's on the lists, and each author still has to be among the readings.

import personnames { Conventions, Order, Parser, Part }
import unicode
import ./helpers { Joint, in_every_reading }

const conventions = Conventions {
  titles: ["Dr.", "M.", "King"],
  particles: ["van", "der", "de", "Ó"],
  suffixes: ["Jr.", "I", "V", "M.D.", "Senior", "MA"],
  organization_words: ["Church", "S.A.", "N.V."],
}

table Family | particles: Str | text: Str {
  plain      | ""             | "Smith"
  double     | ""             | "García Márquez"
  prefixed   | "van der"      | "Berg"
  capitals   | "DE"           | "Vries"
  short      | "de"           | "VOS"
  letter     | "Ó"            | "Briain"
  company    | ""             | "Church"
  title      | ""             | "King"
  suffix     | ""             | "Senior"
  degree     | ""             | "MA"
}

table Initials | text: Str {
  one          | "J."
  two          | "K. B."
  hyphenated   | "J.-P."
  company      | "S.A."
  with_company | "N.V. K."
  title        | "M."
  titles       | "M. M."
  suffix       | "M.D."
  suffixes     | "I. V."
  with_both    | "M. J. V."
}

type Form = inverted | particles_inside | particles_last | initials_first | initials_last

data Author { family: Family, initials: Initials }

fn Author.text(self, form: Form) -> Text {
  family = "{@family.particles} {@family.text}"
  match form {
    :inverted => "{family.trim()}, {@initials.text}"
    :particles_inside => "{@family.text}, {"{@family.particles} {@initials.text}".trim()}"
    :particles_last => "{@family.text}, {"{@initials.text} {@family.particles}".trim()}"
    :initials_first => "{@initials.text} {family.trim()}"
    :initials_last => "{family.trim()} {@initials.text}"
  }
}

// In the order of `Part`.
fn Author.parts(self) -> List<Text> {
  ["", @initials.text, @family.particles, @family.text, "", ""]
}

// A comma introduces titles and suffixes, so an author who has no other word needs a stronger mark.
fn Author.may_follow_comma(self) -> Bool {
  not (@family is :suffix | :degree and @initials is :title | :titles | :suffix | :suffixes)
}

fn expect_authors(parser: Parser, form: Form, joint: Joint, authors: [Author]) {
  var byline = "", starts = List<Size>()
  for at, author in authors {
    if at > 0 {
      byline.add(if author.may_follow_comma() { joint.text } else { " and " })
    }

    starts.push(byline.size)
    byline.add(author.text(form))
  }

  returned = in_every_reading(parser.parse(byline))
  for at, author in authors {
    text = author.text(form)
    is_returned = returned.any(name => {
      name.start == starts[at]
        and name.text == text
        and Part.all.map(part => name.part(part)) == author.parts()
    })

    missing = if is_returned { "" } else { "{text} in {byline}" }
    expect missing == ""
  }
}

test "each author of a byline is among its readings" (
  order: Order,
  form: Form,
  joint: Joint,
  authors: List<Author>,
) {
  expect_authors(Parser(Conventions { ..conventions, order }), form, joint, authors)
}

test "every two authors with a comma between them are among the readings" {
  set_time_limit(120s)
  parser = Parser(Conventions { ..conventions, order: each(Order.all) })
  form = each(Form.all)
  authors = Family.all.flat_map(family => Initials.all.map(initials => Author { family, initials }))
  for first in authors {
    for second in authors { expect_authors(parser, form, :comma, [first, second]) }
  }
}

test "an author whose first name is a title is among the readings, if initials follow it" {
  order = each(Order.all)
  parser = Parser(Conventions { ..conventions, order })
  initials = each("R.", "R", "RJ", "K. B.", "J.-P.", "E\u{301}.", "M. J.", "S.A.")

  // Where family names come first, "RJ Smith" starts with one.
  if order == :family_first and initials == "RJ" { return }

  given = "King {initials}"
  for family in Family.all {
    whole = "{family.particles} {family.text}".trim()
    for text in ["{given} {whole}", "{whole}, {given}", "Dr. {given} {whole}, Jr."] {
      is_returned = in_every_reading([parser.parse_name(text)]).any(name => {
        name.part(:given) == given and name.part(:family) == family.text
      })

      missing = if is_returned { "" } else { text }
      expect missing == ""
    }
  }
}

table Person | text: Str {
  plain      | "Ana Vega"
  inverted   | "Okoro, B."
  ends_in    | "Metin And"
  starts_in  | "And, Metin"
  others     | "Ben Others"
}

table Separator | text: Str {
  word          | "and"
  sign          | "&"
  abbreviated   | "et al."
  no_period     | "et al"
  two_words     | "and others"
}

type Case = lower | upper | each_word

fn Case.of(self, text: Str) -> Text {
  match self {
    :lower => text
    :upper => unicode.upper(text)
    :each_word => text.words().map(word => "{unicode.upper(word[..1])}{word[1..]}").join(" ")
  }
}

test "separators in any case add no author, and take no word from one" (
  case: Case,
  items: List<(Person, Separator)>,
) {
  byline = items
    .map(((person, separator)) => {
      // Without a comma, the last word of "Et Al" would start the next name.
      comma = if case == :each_word and separator is :no_period | :two_words { "," } else { "" }
      "{person.text} {case.of(separator.text)}{comma}"
    })
    .join(" ")

  // A lone "And" at the very end would be a name.
  closed = if items.last() is some((_, :word)) { "{byline} others" } else { byline }
  expect Parser(conventions).parse(closed).map(name => name.text)
    == items.map(((person, _)) => "{person.text}")
}

table FullName | text: Str {
  short        | "Al Gore"
  accented     | "E\u{301}mile Éluard"
  long         | "Anna Maria Louisa Vega"
  initials     | "Okoro B."
  cited        | "Lee KB"
  ends_in      | "Metin And"
}

test "a name is whole after a separator, though a longer separator spells how it starts" {
  (case, word, name) = (each(Case.all), each("and", "et", "&"), each(FullName.all))
  words = name.text.words().list()
  for count in 1..words.size {
    longer = "{word} {unicode.lower(words[..count].join(" "))}{each("", ".")}"
    parser = Parser(Conventions { separators: [word, longer, "and"] })
    for ending in ["", "; Cy Tan", " and Cy Tan"] {
      names = parser.parse("Bill Clinton {case.of(word)} {name.text}{ending}")
      expect names.first_items(2).map(each => each.text) == ["Bill Clinton", name.text]
    }
  }
}

test "a listed phrase is in one part of one name, whichever separator is inside it" (
  order: Order,
  case: Case,
  separator: Separator,
  joint: Joint,
) {
  phrase = "uno {separator.text} due"
  written = case.of(phrase)
  base = Conventions { order }
  part = each(Part.title, Part.particle, Part.suffix, Part.organization)
  (listing, text) = match part {
    :title => (Conventions { ..base, titles: [phrase] }, "{written} A. Vega")
    :particle => (Conventions { ..base, particles: [phrase] }, "A. {written} Vega")
    :suffix => (Conventions { ..base, suffixes: [phrase] }, "A. Vega {written}")
    else => (Conventions { ..base, organization_words: [phrase] }, "Acme {written}")
  }

  names = Parser(listing).parse("B. Okoro{joint.text}{text}{joint.text}C. Tan")
  expect names.map(name => name.text) == ["B. Okoro", text, "C. Tan"]
  expect names[1].part(part).ends_with(written)
}

table Degree | text: Str {
  no_vowel   | "PhD"
  vowel      | "MPhil"
  long       | "PharmD"
  dotted     | "Ph.D."
  one_period | "Ph.D"
  capitals   | "MBA"
}

test "a degree is a suffix first, in whichever case it's listed" {
  (case, degree) = (each(Case.all), each(Degree.all))
  parser = Parser(Conventions { suffixes: [case.of(unicode.lower(degree.text))] })
  text = each("Ben Okoro ", "Ben Okoro, ", "Okoro, B., ", "Okoro, ") + degree.text
  expect parser.parse(text).map(name => (name.part(:family), name.part(:suffix)))
    == [("Okoro", degree.text)]
}
