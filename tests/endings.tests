// What may follow a name without spoiling it: organization words, suffixes, dates and particles.

import personnames { Name, Parser }
import ./helpers { described, importer }

fn first_readings(byline: Str) -> List<Text> { Parser(importer).parse(byline).map(described) }
fn texts(names: [Name]) -> List<Text> { names.map(name => name.text) }

test "a publisher that ends in two organization words is one name" {
  text = each(
    "W. W. Norton & Company, Inc.",
    "W. W. Norton & Company Inc.",
    "W. W. Norton & Company, LLC",
    "John Wiley & Sons, Inc.",
  )

  expect first_readings(text) == ["organization={text}"]
}

test "an organization with a name of its own doesn't take in a person" {
  text = each("Acme, Inc.", "Acme Group, Inc.", "Acme Group, LLC")
  expect first_readings("J. Smith and {text}") == ["given=J. family=Smith", "organization={text}"]
}

test "two organization words don't take in the name after them" {
  text = each("Group, Inc.", "Group, LLC")
  expect texts(Parser(importer).parse("{text} and Ana Vega")) == [text, "Ana Vega"]
}

test "an organization has three pieces at most, however it ends" {
  parser = Parser(importer)
  expect texts(parser.parse("Smith, Jones & Company, LLC")) == ["Smith, Jones", "Company, LLC"]
  expect texts(parser.parse("J. Wiley & Sons, Group, LLC")) == ["J. Wiley & Sons", "Group, LLC"]
}
