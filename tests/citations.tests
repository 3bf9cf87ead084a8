// The rules about short names in NOTES.md, on generated citations and lists of suffixes.

import personnames { Conventions, Frequency, Name, Order, Parser }

table Particles | text: Str {
  bare          | ""
  one           | "van"
  two           | "van der"
  capital       | "Van"
}

table CitedFamily | text: Str {
  plain           | "Smith"
  no_vowel        | "Ng"
  particle        | "Le"
  suffix          | "Senior"
  company         | "Church"
  braced          | `{García Márquez}`
}

table CitedInitials | text: Str   | is_numeral: Bool {
  one               | "C"         | false
  two               | "JR"        | false
  three             | "MBA"       | false
  accented          | "E\u{301}M" | false
  title             | "DR"        | false
  particle          | "LE"        | false
  company           | "CO"        | false
  separator         | "AND"       | false
  one_numeral       | "V"         | true
  two_numerals      | "II"        | true
  part_numeral      | "VM"        | false
}

table Suffixes | text: Str {
  bare         | ""
  one          | "Jnr"
  two          | "3rd PhD"
}

data CitedAuthor {
  particles: Particles,
  family: CitedFamily,
  initials: CitedInitials,
  suffixes: Suffixes,
}

fn CitedAuthor.text(self) -> Text {
  [@particles.text, @family.text, @initials.text, @suffixes.text]
    .filter(text => not text.is_empty())
    .join(" ")
}

fn CitedAuthor.is_read_in(self, name: Name) -> Bool {
  name.part(:particle) == @particles.text
    and name.part(:family) == @family.text
    and name.part(:given) == @initials.text
    and name.part(:suffix) == @suffixes.text
}

// Nothing is said about commas. Any of the initials may be listed as a suffix.
data Journal { order: Order, doubles: Frequency, unlisted: List<CitedInitials> }

fn Journal.lists(self, initials: CitedInitials) -> Bool { not @unlisted.has(initials) }

fn Journal.parser(self) -> Parser {
  listed = CitedInitials.all.filter(initials => @lists(initials)).map(initials => "{initials.text}")
  Parser(Conventions {
    order: @order,
    double_family_names: @doubles,
    titles: ["Dr."],
    particles: ["van", "der", "le"],
    suffixes: listed + ["Jnr", "3rd", "PhD", "Senior"],
    organization_words: ["Church", "Co."],
  })
}

test "a list of short names has the names that were written" (
  style: Journal,
  authors: List<CitedAuthor>,
  has_semicolon: Bool,
) {
  written = authors.map(author => author.text())
  byline = written.join(", ") + if has_semicolon { ";" } else { "" }
  expect style.parser().parse(byline).map(name => name.text) == written
}

fn expect_person(style: Journal, parser: Parser, author: CitedAuthor) {
  name = parser.parse_name(author.text())
  expect parser.parse(author.text()) == [name]

  readings = [name] + name.other_readings.map(other => other.names[0])
  expect readings.count(reading => author.is_read_in(reading)) == 1

  is_organization = author.family == :company or author.initials == :company
  expect name.is_organization() == is_organization

  is_listed = style.lists(author.initials)
  first_person = readings[if is_organization { 1 } else { 0 }]
  expect author.is_read_in(first_person) == not (is_listed and author.initials.is_numeral)
  if is_listed {
    expect readings.any(reading => reading.part(:suffix).starts_with(author.initials.text))
  }
}

test "every short name has the person whose initials those capitals are" {
  style = Journal {
    order: each(Order.all),
    doubles: :possible,
    unlisted: if each(true, false) { CitedInitials.all } else { [] },
  }

  parser = style.parser()
  for particles in Particles.all {
    for family in CitedFamily.all {
      for initials in CitedInitials.all {
        for suffixes in Suffixes.all {
          expect_person(style, parser, CitedAuthor { particles, family, initials, suffixes })
        }
      }
    }
  }
}

test "a cited author with a double family name is a reading, though the initials are listed" {
  style = Journal { order: each(Order.all), doubles: each(:possible, :usual), unlisted: [] }
  family = each("Martinez Gonzalez", "Ng McDonald", "Nu\u{301}ñez-Paz Жук", `{de la Vega} Ruiz`)
  (before, after) = (each("", "Lee KB, "), each("", ", Smith JR", "; Gao Y"))
  for initials in CitedInitials.all {
    // These separate, or are only a suffix.
    if initials is :separator | :two_numerals { continue }

    text = "{family} {initials.text}"
    names = style.parser().parse("{before}{text}{after}")
    whole = names + names.flat_map(name => name.other_readings.flat_map(other => other.names))
    readings = whole + whole.flat_map(name => name.other_readings.flat_map(other => other.names))
    is_returned = readings.any(name => {
      name.text == text and name.part(:family) == family and name.part(:given) == initials.text
    })

    missing = if is_returned { "" } else { text }
    expect missing == ""
  }
}
