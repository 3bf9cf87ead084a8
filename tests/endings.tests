// What may follow a name without spoiling it: organization words, suffixes, dates and particles.

import personnames { Commas, Conventions, Name, Order, Parser, Part }
import ./helpers { credited, first_readings, importer, readings, readings_of }

fn texts(names: [Name]) -> List<Text> { names.map(name => name.text) }

test "a publisher that ends in two organization words is one name" {
  text = each(
    "W. W. Norton & Company, Inc.",
    "W. W. Norton & Company Inc.",
    "W. W. Norton & Company, LLC",
    "John Wiley & Sons, Inc.",
  )

  expect first_readings(text, importer) == ["organization={text}"]
}

test "an organization with a name of its own doesn't take in a person" {
  text = each("Acme, Inc.", "Acme Group, Inc.", "Acme Group, LLC")
  expect first_readings("J. Smith and {text}", importer)
    == ["given=J. family=Smith", "organization={text}"]
}

test "two organization words don't take in the name after them" {
  text = each("Group, Inc.", "Group, LLC")
  expect texts(Parser(importer).parse("{text} and Ana Vega")) == [text, "Ana Vega"]
}

test "an organization has three pieces at most, however it ends" {
  parser = Parser(importer)
  expect texts(parser.parse("Smith, Jones & Company, LLC")) == ["Smith, Jones", "Company, LLC"]
  expect texts(parser.parse("J. Wiley & Sons, Group, LLC")) == ["J. Wiley & Sons", "Group, LLC"]
}

// Each way to write up to two of the pieces, with one of the joints after each.
fn openings(pieces: [Str], joints: [Str]) -> List<Text> {
  single = pieces.flat_map(piece => joints.map(joint => "{piece}{joint}"))
  single.flat_map(first => single.map(second => first + second)) + single + [""]
}

// The first reading is that of the byline alone, and its last name has gained the ending.
fn expect_same_names(parser: Parser, byline: Str, ending: Str, rest: Str) {
  expected = parser.parse("{byline}{rest}")
    .map(name => name.text + if name.end() == byline.size { ending } else { "" })
  expect texts(parser.parse("{byline}{ending}{rest}")) == expected
}

test "more organization words never cut an organization that ends in a lone one" {
  set_time_limit(120s)
  parser = Parser(Conventions { ..importer, commas: each(Commas.all) })
  rest = each("", "; Cy Tan")
  pieces = ["Wiley", "John Wiley", "J. Wiley", "Dr. Tan", "Acme Group", "Group", `{Barnes}`]
  for opening in openings(pieces, [", ", " & "]) {
    byline = "{opening}Sons"
    for ending in [" Inc.", ", Inc.", " & Inc.", " Inc., Inc."] {
      expect_same_names(parser, byline, ending, rest)
    }

    // Each of these is another piece, and a name has three at most.
    last = parser.parse(byline).last() else panic("Sons is in a name")
    if last.text.count(",") + last.text.count("&") > 1 { continue }
    for ending in [", LLC", ", LLC, Inc.", ", Inc., LLC", ", Group Inc."] {
      expect_same_names(parser, byline, ending, rest)
    }
  }
}

// The readings of a text that's one name first, whether or not it's known to be one.
fn agreed_readings(text: Str) -> List<Text> {
  found = readings(text, importer)
  expect Parser(importer).parse(text).map(readings_of) == [found]
  found
}

test "a title or a suffix may be a given name before suffixes or particles" {
  expect agreed_readings("Salinger, J.D. Jr.")
    == ["given=J.D. family=Salinger suffix=Jr.", "suffix? family=Salinger suffix=J.D. Jr."]
  expect agreed_readings("Berg, Dean van der")[0] == "given=Dean particle=van der family=Berg"
  expect agreed_readings("Koontz, Dean V.").first_items(2)
    == ["given=Dean family=Koontz suffix=V.", "suffix? given=Dean V. family=Koontz"]
  expect agreed_readings("Smith, MD PhD")
    == ["family=Smith suffix=MD PhD", "suffix? given=MD family=Smith suffix=PhD"]
}

test "a given name that spells a title or a suffix sorts as one, and takes in no author" {
  parser = Parser(importer)
  expect credited(parser.parse("Martin, Dean Jr.")) == "Martin, Dean, Jr."
  expect credited(parser.parse("Salinger, J.D. Jr., K. Lee, and A. Vega"))
    == "Salinger, J.D., Jr. | Lee, K. | Vega, A."
}

table Trailer | text: Str        | parts: List<Part> {
  suffix      | " Jr."           | [:suffix]
  numeral     | " V"             | [:suffix]
  degrees     | " MD PhD"        | [:suffix, :suffix]
  dates       | " 1919-2010"     | [:suffix]
  particles   | " van der"       | [:particle, :particle]
  both        | " le Jr., 1919-" | [:particle, :suffix, :suffix]
}

// The parts in each reading of the whole text as one name, in order.
fn labelings_of(text: Str, names: [Name]) -> List<List<Part>> {
  names.flat_map(name => {
    own: List<List<Part>> = if name.text == text { [name.words.map(word => word.part)] } else { [] }
    own + name.other_readings.flat_map(other => labelings_of(text, other.names))
  })
}

test "what follows an inverted name's given name never takes that reading away, or its first place" {
  set_time_limit(120s)
  titles = importer.titles + ["M."]
  parser = Parser(Conventions { ..importer, titles, order: each(Order.all) })
  family = each("Berg", "van Gogh", "Lloyd Webber", "Dr. Berg", "Berg Jr.")
  short = "{family}, {each("Ben", "Dean", "J.D.", "MD", "V", "M.", "M. V.", "M. M.", "J.D. V.")}"
  before = labelings_of(short, [parser.parse_name(short)])
  comma = family.words().count()
  for trailer in Trailer.all {
    long = short + trailer.text
    as_one = labelings_of(long, [parser.parse_name(long)])
    in_byline = labelings_of(long, parser.parse(long))
    for parts in before.filter(parts => parts[comma..].has(:given)) {
      // Suffixes trail, so the "V." of "M. V." is only a given name before particles.
      var expected = parts + trailer.parts
      if trailer.parts[0] == :particle { expected[parts.size - 1] = :given }

      is_kept = as_one.has(expected) and in_byline.has(expected)
      expect (long, parts, is_kept) == (long, parts, true)
    }

    if before[0].find(:given) is some(at) and at >= comma {
      expect (long, as_one[0][at]) == (long, Part.given)
    }
  }
}

test "suffixes or dates after an inverted name's initial add no author" {
  expect first_readings("Le Guin, Ursula K., 1929-2018", importer)[0]
    .starts_with("given=Ursula K. ")

  (text, form) = each(
    ("Le Guin, Ursula K., 1929-2018", "Guin, Ursula K. Le, 1929-2018"),
    ("Lloyd Webber, Andrew J., Jr.", "Lloyd Webber, Andrew J., Jr."),
    ("Lloyd Webber, Andrew J. Jr.", "Lloyd Webber, Andrew J., Jr."),
  )

  names = Parser(importer).parse(text)
  expect credited(names) == form
  expect names[0].other_readings.map(other => other.names.size) == [2]
}

test "a suffix after a comma doesn't join the two people before it" {
  names =
    each(["Smith JA", "Lee K., Jr."], ["Ana Vega", "Ben Okoro, Jr."], ["anh le, phd", "ben okoro"])

  expect texts(Parser(importer).parse(names.join(", "))).join(" | ") == names.join(" | ")
}

test "a comma that inverts first for the ending after it still does before suffixes and dates" {
  set_time_limit(120s)
  suffixes = importer.suffixes + ["DER"]
  parser = Parser(Conventions { ..importer, suffixes, order: each(Order.all) })
  given = each("Andrew J.", "Dr. Ana J. K.", "A. J.", "Ana van", "Ana May van der", "Dean le")
  for opening in openings(["Plato", "Ana Vega", "Okoro, Ben", "J. Smith"], [", ", " and "]) {
    byline = "{opening}Lloyd Webber, {given}"
    for rest in ["", ", Cy Tan", "; Cy Tan"] {
      // Initials by themselves invert by another rule, even where their ending wouldn't be enough.
      spelled = "Lloyd Webber, {given.replace("A. ", "Andrew ")}"
      if not texts(parser.parse(opening + spelled + rest)).has(spelled) { continue }

      for ending in [" Jr.", ", Jr.", " 1948-", ", 1929-2018", " Jr., MD PhD"] {
        expect_same_names(parser, byline, ending, rest)
      }
    }
  }
}
