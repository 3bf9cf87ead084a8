// Words and conventions to generate bylines from, and what has to hold of each name in one.

import personnames { Commas, Conventions, Frequency, Name, Order, Parser, Part, Word }
import unicode
import ./helpers { usual }

// One word of each kind that the parser tells apart.
pub table Sample   | text: Str {
  plain            | "Vega"
  accented         | "Jose\u{301}"
  caseless         | "王"
  capitals         | "LEE"
  letter           | "O"
  initials         | "J.R."
  short_title      | "Dr."
  whole_title      | "Dean"
  initial_title    | "M."
  particle         | "de"
  capital_particle | "Van"
  short_suffix     | "Jr."
  whole_suffix     | "Junior"
  initials_suffix  | "M.D."
  dates            | "1835-1910"
  short_company    | "Inc."
  whole_company    | "Church"
  braced           | `{a, b and {c; d}}`
  braced_company   | `{Acme Corp}`
}

pub table Divider | text: Str {
  space           | " "
  wide_space      | "\u{a0}\n"
  comma           | ", "
  tight_comma     | ","
  semicolon       | "; "
  conjunction     | " and "
  serial_comma    | ", & "
}

pub data Style { order: Order, commas: Commas, doubles: Frequency, sorts_under_particle: Bool }

pub fn Style.parser(self) -> Parser {
  Parser(Conventions {
    ..usual,
    order: @order,
    commas: @commas,
    double_family_names: @doubles,
    sorts_under_particle: @sorts_under_particle,
  })
}

pub fn is_separator(word: Str) -> Bool { word == "and" or word == "&" }

// The offset and text of each word that isn't a separator.
pub fn words_in_names(names: [Name]) -> List<(Int, Text)> {
  names
    .flat_map(name => name.words.map(word => (Int(word.start), word.text)))
    .filter(((_, text)) => not is_separator(text))
}

// Each name's words and parts and then its other readings, leaving out the words' final periods.
pub fn outline_without_periods(names: [Name]) -> Text {
  names
    .map(name => {
      words = name.words.map(word => "{word.part.name}={word.text.trim_suffix(".")}")
      others = name.other_readings.map(
        other => "({other.doubt.name}? {outline_without_periods(other.names)})"
      )
      (words + others).join(" ")
    })
    .join(" | ")
}

// The text of each part, found by dealing the words out one at a time.
fn expected_parts(name: Name) -> List<Text> {
  var texts = Part.all.map(_ => "".repeat(0))
  for word in name.words {
    edit text = texts[Int(word.part)]
    text.add(if text.is_empty() { word.text } else { " {word.text}" })
  }

  if name.is_organization() { texts[Int(Part.organization)] = name.text }
  texts
}

// The text without its braces, and with one space between its words.
fn evened(text: Str) -> Text {
  var out = "", is_after_space = false
  for char in text.chars {
    if char.is_space() {
      is_after_space = not out.is_empty()
    } else if char is not '{' | '}' {
      if is_after_space { out.add(" ") }
      out.push_char(char)
      is_after_space = false
    }
  }

  out
}

// Whether the word has the byline's sentence's period, and no right to keep it.
fn loses_period(byline: Str, word: Word) -> Bool {
  rest = byline[word.start + word.text.size..]
  if not unicode
      .trim_where(rest, char => char.is_space() or ",，、\u{60c};；\u{61b}".char_list().has(char))
      .is_empty() {
    return false
  }

  bare = word.text.strip_suffix(".") else return false
  ending = unicode.graphemes(bare).map(each => each.char_list()[0]).reversed()
  is_after_two =
    ending.size >= 2 and (ending[..2].all(unicode.is_letter) or ending[..2].all(unicode.is_digit))

  // Every parser here has the usual entries, and no other with a period.
  entries = usual.titles + usual.particles + usual.suffixes + usual.organization_words
  is_listed = entries.any(entry => unicode.name_key(entry) == unicode.name_key(word.text))
  (is_after_two or bare.ends_with(`}`)) and (word.part == :given or not is_listed)
}

pub fn expect_sort_forms(byline: Str, names: [Name], sorts_under_particle: Bool) {
  for name in names {
    var marked = copy name
    for edit word in marked.words {
      if loses_period(byline, word) {
        word.text = word.text.trim_suffix(".")
        marked.text = name.text.trim_suffix(".")
      }
    }

    [_, given, particles, family, suffixes, _] =
      expected_parts(marked)[..] else panic("there are six parts")
    fields: List<Text> = if family.is_empty() {
      [marked.text]
    } else if sorts_under_particle {
      ["{particles} {family}", given, suffixes]
    } else {
      [family, "{given} {particles}", suffixes]
    }

    expect name.sort_form
      == fields.map(field => evened(field)).filter(field => field != "").join(", ")
    for other in name.other_readings {
      expect_sort_forms(byline, other.names, sorts_under_particle)
    }
  }
}

pub fn expect_words_in_place(byline: Str, name: Name) {
  expect byline.slice(name.start, name.end()) == name.text
  expect name.start == name.words[0].start
    and name.text.ends_with(name.words[name.words.size - 1].text)
  for word in name.words {
    expect byline.slice(word.start, word.start + word.text.size) == word.text
    expect not byline[word.start + word.text.size..].starts_with(".")
    expect (word.part == :organization) == name.is_organization()
  }

  expect Part.all.map(part => name.part(part)) == expected_parts(name)

  for other in name.other_readings {
    for each in other.names { expect_words_in_place(byline, each) }
    if other.doubt != :grouping {
      expect other.names.size == 1 and words_in_names(other.names) == words_in_names([name])
      expect other.names[0].words != name.words
    }
  }
}
