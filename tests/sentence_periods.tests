// The period that ends a byline, as in "Ana Vega and Ben Okoro.", which no sorting form has.

import personnames { Conventions, Name, Parser }
import ./helpers { described }

const library = Conventions {
  titles: ["Dr."],
  particles: ["de", "la"],
  suffixes: ["Jr.", "PhD"],
  organization_words: ["Ltd.", "Organization"],
}

fn forms_of(names: [Name]) -> List<Text> { names.map(name => name.sort_form) }

fn forms(byline: Str, conventions: Conventions = library) -> List<Text> {
  forms_of(Parser(conventions).parse(byline))
}

// The sorting forms in each of a name's other readings.
fn other_forms(name: Name) -> List<List<Text>> {
  name.other_readings.map(other => forms_of(other.names))
}

test "the last author sorts without the period, but keeps it everywhere else" {
  names = Parser(library).parse("Ana Vega and Ben Okoro.")
  expect forms_of(names) == ["Vega, Ana", "Okoro, Ben"]
  expect names[1].text == "Ben Okoro." and names[1].part(:family) == "Okoro."
  expect names[1].words.map(word => word.text) == ["Ben", "Okoro."]
  expect forms("Plato.") == ["Plato"]
}

test "it's left out in every reading" {
  names = Parser(library).parse("Vega, Ana.")
  expect forms_of(names) == ["Vega, Ana"] and other_forms(names[0]) == [["Vega", "Ana"]]

  millay = Parser(library).parse("Edna St. Vincent Millay.")
  expect forms_of(millay) == ["Millay, Edna St. Vincent"]
  expect other_forms(millay[0]) == [["Vincent Millay, Edna St."]]
}

test "it's left out of a text that's given as one name" {
  text = "Dr. Ana de la Vega."
  expect Parser(library).parse_name(text).sort_form == "Vega, Ana de la"
  expect Parser(Conventions { ..library, sorts_under_particle: true }).parse_name(text).sort_form
    == "de la Vega, Ana"
}

test "initials lose it, even where the suffix that they spell keeps it" {
  expect forms("Smith JA, Lee KB.") == ["Smith, JA", "Lee, KB"]

  smith = Parser(library).parse("Lee KB, Smith JR.")[1]
  expect smith.sort_form == "Smith, JR"

  suffixed = smith.other_readings
    .flat_map(other => other.names)
    .filter(name => described(name) == "family=Smith suffix=JR.")
  expect forms_of(suffixed) == ["Smith, JR."]
}

test "dates lose it, and so do words that are listed without a period" {
  expect forms("Twain, Mark, 1835-1910.") == ["Twain, Mark, 1835-1910"]
  expect forms("Ana Vega, PhD.") == ["Vega, Ana, PhD"]
  expect forms("World Health Organization.") == ["World Health Organization"]
}

test "an initial keeps its period, and so does a word that's listed with one" {
  text = each(
    "Okoro, Ben, Jr.",
    "Okoro, B. C.",
    "Okoro, J.-P.",
    "Acme Ltd.",
    "ACME LTD.",
    "Zola, É.",
    "Zola, E\u{301}.",
  )

  expect forms(text) == [text]
}

test "a period after braces is left out, and one inside them stays" {
  expect forms(`Gabriel {García Márquez}.`) == ["García Márquez, Gabriel"]
  expect forms("Okoro, Chas.") == ["Okoro, Chas"]
  expect forms(each(`Okoro, {Chas.}`, `Okoro, {Chas.}.`)) == ["Okoro, Chas."]
}

test "only the byline's last word loses a period" {
  expect forms("Okoro, Chas.; Vega, Ana.") == ["Okoro, Chas.", "Vega, Ana"]
  expect forms("Chas. Chas. Chas.") == ["Chas, Chas. Chas."]
  expect forms("Ben Okoro. et al.") == ["Okoro., Ben"]
}
