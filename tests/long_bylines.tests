// Rule 13 in NOTES.md. These would run out of time if the work grew faster than the text does.

import personnames { Commas, Conventions, Parser }
import ./helpers { credited, forms, library, medical, publisher, usual }

test "a very long byline or name is parsed" {
  set_time_limit(120s)
  parser = Parser(Conventions { ..usual, commas: each(Commas.unknown, Commas.within_names) })
  expect parser.parse("Okoro, Ben, ".repeat(10_000)).size == 10_000
  expect parser.parse("Okoro" + each(", Jr.", " de Vega", " and Co.").repeat(20_000)).size == 1
}

test "a very long citation or short name is parsed" {
  set_time_limit(120s)
  parser = Parser(medical)
  expect parser.parse("Smith JR, Lee AND, ".repeat(5_000)).size == 10_000
  expect parser.parse("Smith JR" + " Jr".repeat(20_000) + ", Jr".repeat(20_000)).size == 1
}

test "a very long text with closing periods is parsed" {
  set_time_limit(120s)
  parser = Parser(medical)
  expect parser.parse("Smith JR, Lee KB.; ".repeat(5_000)).size == 10_000
  expect parser.parse("Lee KB." + " ".repeat(200_000) + ";").map(name => name.sort_form)
    == ["Lee, KB"]
}

test "a very long text with a sentence's period is parsed" {
  set_time_limit(120s)
  word = each("Ab".repeat(100_000), "Ab" + "\u{301}".repeat(100_000))
  expect forms("Ana {word}." + ", ".repeat(100_000), library) == ["{word}, Ana"]
  expect forms("Okoro, Ben.; ".repeat(5_000), library).count(form => form == "Okoro, Ben.") == 4_999
}

test "a very long byline with roles and notes is parsed" {
  set_time_limit(120s)
  parser = Parser(Conventions { ..publisher, separators: ["and", "[et al.]"] })
  count = 10_000
  expect parser.parse("By Ana (a) <b>, editor; ".repeat(count)).size == count
  expect parser.parse("Ana" + each(" (a)", " <a>", " and (a)").repeat(count))[0].notes.size == count
  expect parser.parse("Acme" + " (a) Ltd.".repeat(count))[0].words.size == 2 * count + 1
  expect parser.parse("Ana" + ", editor".repeat(6 * count)).size == count + 1
  expect parser.parse("by (a; ".repeat(count) + "b) ".repeat(count) + "Ana").size == count + 1
  expect parser.parse("[et al.] ".repeat(count) + "and ".repeat(count)).is_empty()
}

test "a very long byline with many brackets, or a long role that many names share, is parsed" {
  set_time_limit(120s)
  parser = Parser(Conventions { ..publisher, reads_notes: false })
  expect parser.parse_name("( ".repeat(20_000) + each("", ") ").repeat(20_000)).roles.is_empty()

  names = parser.parse("Written" + " ".repeat(1_000_000) + "by " + "Ana and ".repeat(20_000))
  expect names.size == 20_000 and names.all(name => name.roles.size == 1)
}

test "a very long byline is parsed, though a separator is a leading role too" {
  set_time_limit(60s)
  parser = Parser(Conventions { separators: ["and", "with"], leading_roles: ["with"] })
  expect credited(parser.parse("Ana Vega" + ", with and".repeat(100_000))) == "Vega, Ana"
}

type Kind = title | particle | suffix | organization_word | separator | leading | single | group

fn listing(word: Str, kinds: [Kind]) -> Conventions {
  var conventions = Conventions { reads_notes: true }
  for kind in kinds {
    match kind {
      :title => conventions.titles.push(word)
      :particle => conventions.particles.push(word)
      :suffix => conventions.suffixes.push(word)
      :organization_word => conventions.organization_words.push(word)
      :separator => conventions.separators.push(word)
      :leading => conventions.leading_roles.push(word)
      :single => conventions.single_roles.push(word)
      :group => conventions.group_roles.push(word)
    }
  }

  conventions
}

test "a very long byline that repeats a word is parsed, whichever two lists share it" {
  (first, second) = (each(Kind.all), each(Kind.all))
  if Int(first) > Int(second) { return }

  parser = Parser(listing("with", [first, second]))
  byline = "Ana Vega; Ben" + each(", with", ", with and").repeat(25_000)
  expect parser.parse(byline)[0].text == "Ana Vega"
}

test "a very long byline is parsed, with leading roles in notes that end in a separator's word" {
  parser =
    Parser(Conventions { ..listing("by", [:leading]), separators: ["and", "[et al.]", "(", ")"] })
  expect parser.parse("Ana" + " [a, by al.] and".repeat(40_000) + " Ben").size == 2
  expect parser.parse("Ana" + " [a, by al.]".repeat(20_000) + " B" + "e".repeat(500_000)).size == 1
  expect parser.parse("by" + " ( , by ) and".repeat(40_000) + " Ben").size == 40_001
}

test "a very long byline with many titles that are written as initials is parsed" {
  expect Parser(listing("H.E.", [:title])).parse("Vega" + ", H.E".repeat(150_000)).size == 1
}
