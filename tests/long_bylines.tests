// Rule 13 in NOTES.md, under odd conventions. These would run out of time if the work grew faster
// than the text does.

import personnames { Conventions, Parser }
import ./helpers { credited }

test "a very long byline is parsed, though a separator is a leading role too" {
  set_time_limit(60s)
  parser = Parser(Conventions { separators: ["and", "with"], leading_roles: ["with"] })
  expect credited(parser.parse("Ana Vega" + ", with and".repeat(100_000))) == "Vega, Ana"
}

type Kind = title | particle | suffix | organization_word | separator | leading | single | group

fn listing(word: Str, kinds: [Kind]) -> Conventions {
  var conventions = Conventions { reads_notes: true }
  for kind in kinds {
    match kind {
      :title => conventions.titles.push(word)
      :particle => conventions.particles.push(word)
      :suffix => conventions.suffixes.push(word)
      :organization_word => conventions.organization_words.push(word)
      :separator => conventions.separators.push(word)
      :leading => conventions.leading_roles.push(word)
      :single => conventions.single_roles.push(word)
      :group => conventions.group_roles.push(word)
    }
  }

  conventions
}

test "so is one that repeats a word, whichever two lists share it" {
  (first, second) = (each(Kind.all), each(Kind.all))
  if Int(first) > Int(second) { return }

  parser = Parser(listing("with", [first, second]))
  byline = "Ana Vega; Ben" + each(", with", ", with and").repeat(25_000)
  expect parser.parse(byline)[0].text == "Ana Vega"
}

test "so is one with leading roles in notes that end in a separator's word" {
  parser =
    Parser(Conventions { ..listing("by", [:leading]), separators: ["and", "[et al.]", "(", ")"] })
  expect parser.parse("Ana" + " [a, by al.] and".repeat(40_000) + " Ben").size == 2
  expect parser.parse("Ana" + " [a, by al.]".repeat(20_000) + " B" + "e".repeat(500_000)).size == 1
  expect parser.parse("by" + " ( , by ) and".repeat(40_000) + " Ben").size == 40_001
}

test "so is one with many titles that are written as initials" {
  expect Parser(listing("H.E.", [:title])).parse("Vega" + ", H.E".repeat(150_000)).size == 1
}
