// The period that ends a byline, as in "Ana Vega and Ben Okoro.", which no sorting form has.

import personnames { Commas, Conventions, Frequency, Name, Order, Parser, Part }
import ./helpers {
  credited, described, forms, forms_of, importer, in_every_reading, library, publisher,
}

// The sorting forms in each of a name's other readings.
fn other_forms(name: Name) -> List<List<Text>> {
  name.other_readings.map(other => forms_of(other.names))
}

test "the last author sorts without the period, but keeps it everywhere else" {
  names = Parser(library).parse("Ana Vega and Ben Okoro.")
  expect forms_of(names) == ["Vega, Ana", "Okoro, Ben"]
  expect names[1].text == "Ben Okoro." and names[1].part(:family) == "Okoro."
  expect names[1].words.map(word => word.text) == ["Ben", "Okoro."]
  expect forms("Plato.", library) == ["Plato"]
}

test "a sentence's period is left out of the sorting form in every reading" {
  names = Parser(library).parse("Vega, Ana.")
  expect forms_of(names) == ["Vega, Ana"] and other_forms(names[0]) == [["Vega", "Ana"]]

  millay = Parser(library).parse("Edna St. Vincent Millay.")
  expect forms_of(millay) == ["Millay, Edna St. Vincent"]
  expect other_forms(millay[0]) == [["Vincent Millay, Edna St."]]
}

test "a text that's given as one name sorts without its sentence's period" {
  text = "Dr. Ana de la Vega."
  expect Parser(library).parse_name(text).sort_form == "Vega, Ana de la"
  expect Parser(Conventions { ..library, sorts_under_particle: true }).parse_name(text).sort_form
    == "de la Vega, Ana"
}

test "initials sort without a sentence's period, even where the suffix they spell keeps it" {
  expect forms("Smith JA, Lee KB.", library) == ["Smith, JA", "Lee, KB"]

  smith = Parser(library).parse("Lee KB, Smith JR.")[1]
  expect smith.sort_form == "Smith, JR"

  suffixed = smith.other_readings
    .flat_map(other => other.names)
    .filter(name => described(name) == "family=Smith suffix=JR.")
  expect forms_of(suffixed) == ["Smith, JR."]
}

test "dates sort without a sentence's period, as do words that are listed without one" {
  expect forms("Twain, Mark, 1835-1910.", library) == ["Twain, Mark, 1835-1910"]
  expect forms("Ana Vega, PhD.", library) == ["Vega, Ana, PhD"]
  expect forms("World Health Organization.", library) == ["World Health Organization"]
}

test "an initial keeps its period, and so does a word that's listed with one" {
  text = each(
    "Okoro, Ben, Jr.",
    "Okoro, B. C.",
    "Okoro, J.-P.",
    "Acme Ltd.",
    "ACME LTD.",
    "Zola, É.",
    "Zola, E\u{301}.",
  )

  expect forms(text, library) == [text]
}

test "a period after braces is left out, and one inside them stays" {
  expect forms(`Gabriel {García Márquez}.`, library) == ["García Márquez, Gabriel"]
  expect forms("Okoro, Chas.", library) == ["Okoro, Chas"]
  expect forms(each(`Okoro, {Chas.}`, `Okoro, {Chas.}.`), library) == ["Okoro, Chas."]
}

test "only the byline's last word loses a period" {
  expect forms("Okoro, Chas.; Vega, Ana.", library) == ["Okoro, Chas.", "Vega, Ana"]
  expect forms("Chas. Chas. Chas.", library) == ["Chas, Chas. Chas."]
  expect forms("Ben Okoro. et al.", library) == ["Okoro., Ben"]
}

test "whitespace, commas and semicolons after a sentence's period don't matter" {
  text = "Ben Okoro." + each("\r\n", ",", " ;", ",;, ", "\u{a0}\u{ff0c}\u{61b}")
  expect forms(text, library) == ["Okoro, Ben"]
  expect Parser(library).parse_name(text).sort_form == "Okoro, Ben"
}

test "a sentence's period is left out wherever its word stands in the sorting form" {
  under_particle = Conventions { ..library, sorts_under_particle: true }
  expect forms("de la Vega, Jr., Ana.", library) == ["Vega, Ana de la, Jr."]
  expect forms("Vega, Jr., Ana de la.", library) == ["Vega, Ana de la, Jr."]
  expect forms("Vega, Jr., Ana de la.", under_particle) == ["de la Vega, Ana, Jr."]
  expect forms("Okoro Ben.", Conventions { order: :family_first }) == ["Okoro, Ben"]
}

test "a title's period goes with the title, and takes no other's place" {
  parser = Parser(Conventions { titles: ["Sir"] })
  expect parser.parse_name("Newton, I., Sir.").sort_form == "Newton, I."

  // A title sorts as itself in a reading that has no family name.
  expect other_forms(parser.parse_name("Sir.")) == [["Sir"]]
  expect other_forms(Parser(library).parse_name("Dr.")) == [["Dr."]]
}

test "a word keeps its period only where it ends a matching entry that has one" {
  conventions = Conventions {
    particles: ["St."],
    suffixes: ["Esq", "Esq.", "Ret. Col."],
    organization_words: ["Co., Ltd.", "Pty. Limited", "Inc"],
  }

  kept = each("Acme Co., Ltd.", "Okoro, Ben, Esq.", "Okoro, Ben, Ret. Col.", "St.")
  expect forms(kept, conventions) == [kept]

  lost = each("Acme Inc Ltd", "Acme Pty. Limited", "Acme Inc Pty", "Okoro, Col", "Acme Inc")
  expect forms("{lost}.", conventions) == [lost]
}

test "a separator's entry keeps no period in an organization that's given as one name" {
  expect Parser(library).parse_name("Acme Ltd. et al.").sort_form == "Acme Ltd. et al"
}

test "a name sorts as it does without the period, even after a space in braces" {
  expect forms(`Gabriel {García Márquez }.`, library) == ["García Márquez, Gabriel"]
  expect forms(`{World Health Organization }.`, library) == ["World Health Organization"]
  expect forms(`Ana {}.`, library) == ["Ana"]
}

test "each credit, and each side of an address, may end in one" {
  parser = Parser(publisher)
  expect credited(parser.parse("By Robert (Bob) Smith.")) == "Smith, Robert role=By note=(Bob)"
  expect credited(parser.parse("Ana Vega. Illustrated by Ben Okoro."))
    == "Vega, Ana | Okoro, Ben role=Illustrated by"
  expect credited(parser.parse("Ben Okoro. (MIT).")) == "Okoro, Ben note=(MIT)."
  expect credited(parser.parse("Ben Okoro., editor.")) == "Okoro, Ben role=editor."
  expect forms("Ana <a> Acme (UK) Ltd.", publisher) == ["Ana", "Acme (UK) Ltd."]
  expect forms("Acme Ltd. <a> Open (UK) University.", publisher)
    == ["Acme Ltd.", "Open (UK) University"]
}

test "a role or a note after the period doesn't keep it" {
  expect forms("Written by Ana Vega. Illustrated by Ben Okoro.", importer)
    == ["Vega, Ana", "Okoro, Ben"]
  expect forms(each("Ben Okoro., editor", "Ben Okoro. <ben@example>"), importer) == ["Okoro, Ben"]
  expect forms("Lee KB. (MIT)", importer) == ["Lee, KB"]

  names = Parser(importer).parse("Vega, Ana. (2020).")
  expect forms_of(names) == ["Vega, Ana"] and other_forms(names[0]) == [["Vega", "Ana"]]
}

test "before a note, a listed period stays, and so does one that doesn't end the credit" {
  expect forms("Okoro, Ben, Jr. (2020).", importer) == ["Okoro, Ben, Jr."]
  expect forms("Chas. (Charlie) Okoro", importer) == ["Okoro, Chas."]
}

// A period after any of these is a sentence's, and no list has one with it.
table LastWord | text: Str {
  plain        | "Vega"
  accented     | "Jose\u{301}"
  caseless     | "王伟"
  capitals     | "OKORO"
  particle     | "de"
  suffix       | "PhD"
  dates        | "1835-1910"
  company      | "Organization"
  braced       | `{St. John}`
  spaced       | `{St. John }`
}

table Filler  | text: Str {
  space       | " "
  comma       | ", "
  semicolon   | "; "
  conjunction | " and "
  initial     | " J. "
  suffix      | ", Jr., "
  note        | " (MIT). "
  address     | " <a@b> "
  ending      | ", editor; "
  leading     | " illustrated by "
}

fn placed_parts(name: Name) -> List<(Size, Part)> {
  name.words.map(word => (word.start, word.part))
}

test "nobody is filed apart for ending a sentence" (
  order: Order,
  commas: Commas,
  double_family_names: Frequency,
  sorts_under_particle: Bool,
  items: List<(LastWord, Filler)>,
  last: LastWord,
) {
  parser = Parser(Conventions {
    ..publisher,
    suffixes: library.suffixes,
    organization_words: library.organization_words,
    order,
    commas,
    double_family_names,
    sorts_under_particle,
  })

  byline = items.map(((word, filler)) => "{word.text}{filler.text}").join("") + last.text
  open =
    Map.of(in_every_reading(parser.parse(byline)), name => (placed_parts(name), name.sort_form))

  // The period may change which readings there are, since it makes a suffix look abbreviated.
  for name in in_every_reading(parser.parse("{byline}.")) {
    expect not name.sort_form.contains("{last.text.trim_chars(ascii_set(`{}`))}.")
    if open.get(placed_parts(name)) is some(form) { expect name.sort_form == form }
  }
}
