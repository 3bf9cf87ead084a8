// Names such as "Smith JR", whose initials may spell a listed word.

import personnames { Conventions, Order, Parser }
import ./helpers { catalog, described, first_readings, medical, readings_of, split }

test "initials that spell a suffix are given names first" {
  names = Parser(Conventions { ..medical, order: each(Order.all) }).parse("Smith JR, Lee KB")
  expect names.map(described) == ["given=JR family=Smith", "given=KB family=Lee"]
  expect names.map(name => name.sort_form) == ["Smith, JR", "Lee, KB"]
  expect readings_of(names[0])[1] == "suffix? family=Smith suffix=JR"
}

test "no author of a citation drops out" {
  expect first_readings("Smith JR, Jones MD", medical)
    == ["given=JR family=Smith", "given=MD family=Jones"]
  expect first_readings("Okoro BC, Jones MD, van der Berg SR, Tan C", medical) == [
    "given=BC family=Okoro",
    "given=MD family=Jones",
    "given=SR particle=van der family=Berg",
    "given=C family=Tan",
  ]

  expect first_readings("Smith JR Jr, Lee KB; Tan C", medical)
    == ["given=JR family=Smith suffix=Jr", "given=KB family=Lee", "given=C family=Tan"]
}

test "a listed Roman numeral stays a suffix first" {
  expect first_readings("Elizabeth II", medical) == ["family=Elizabeth suffix=II"]
  expect first_readings("Smith IV", medical) == ["given=IV family=Smith"]

  names = Parser(medical).parse("Smith II, Lee KB")
  expect names.map(described) == ["family=Smith suffix=II", "given=KB family=Lee"]
  expect readings_of(names[0])[1] == "suffix? given=II family=Smith"
}

test "a comma separates a short name from any name that ends in initials" {
  next = each("Lee K. B.", "Lee J-P", "LEE KB", "Ana Vega MD", "Dr. Jones MD", "Lee KB, PhD")
  expect split("Smith JR, {next}", medical) == "Smith JR | {next}"
  expect split("Smith JR, {next}; Plato", medical) == "Smith JR | {next} | Plato"

  // Nor does an organization reach across that comma for a lone word.
  expect split("Church GM, Gao Y, Plato", medical) == "Church GM | Gao Y | Plato"
}

test "a comma after a short name may still invert it, and does if commas are within names" {
  text = "Okoro JR, Ben A"
  inverted = "given=Ben A family=Okoro suffix=JR"
  names = Parser(medical).parse(text)
  expect names.size == 2
  expect names.all(
    name => name.other_readings.any(other => other.names.map(described) == [inverted])
  )
  expect described(Parser(medical).parse_name(text)) == inverted
  expect first_readings(text, Conventions { ..medical, commas: :within_names }) == [inverted]
}

test "a comma beside capitals that spell a suffix stays in the name, if no cited name follows" {
  expect first_readings("Okoro JR, Ben", medical) == ["given=Ben family=Okoro suffix=JR"]
  expect first_readings("Okoro Jr., Ben A", medical) == ["given=Ben A family=Okoro suffix=Jr."]

  text = each(
    "Okoro JR, Ben Carl",
    "Okoro JR, B. C.",
    "Okoro JR, BC",
    "Okoro JR, Dr. B.",
    "Lloyd Webber, Andrew JR",
    "Smith JA, MD",
    "Smith JA, PhD MD",
  )

  expect split(text, medical) == text
}

test "in a name that isn't short, the capitals are a suffix first" {
  text =
    each("Ana Vega MD", "Dr. Jones MD", "Smith, MD", "JONES MD", "Jones MD, Dr.", "Smith, Al MD")
  expect Parser(medical).parse(text).map(name => name.part(:suffix)) == ["MD"]
}

test "a run of capitals in a name that has no lower case follows the order" {
  expect first_readings("SMITH JA", medical) == ["given=SMITH family=JA"]
  expect first_readings("SMITH JA", Conventions { ..medical, order: :family_first })
    == ["given=JA family=SMITH"]
}

test "a listed title is a short name's family name only where it couldn't be a title" {
  conventions = Conventions { ..medical, titles: ["King", "Professor"] }
  expect first_readings("King JR, Lee KB", conventions)
    == ["given=JR family=King", "given=KB family=Lee"]
  expect first_readings("Professor WU", conventions) == ["title=Professor family=WU"]
}

test "a short name with an organization word may be a person" {
  names = Parser(medical).parse("Church GM, Gao Y")
  expect names.map(described) == ["organization=Church GM", "given=Y family=Gao"]
  expect readings_of(names[0]).get(1) == "organization? given=GM family=Church"
  expect readings_of(Parser(medical).parse_name("Silva CO")).first_items(2)
    == ["organization=Silva CO", "organization? given=CO family=Silva"]
}

test "a name that's short in two ways has the earlier capitals as its initials" {
  conventions = Conventions { particles: ["van", "de"], suffixes: ["Senior", "MD"] }
  readings = readings_of(Parser(conventions).parse_name("van DE Senior MD"))
  expect readings[0] == "given=DE family=van suffix=Senior MD"
  expect not readings.any(reading => reading.contains("given=MD"))
}

test "an organization whose name isn't short isn't marked" {
  text = each("Free Church UK", "CHURCH GM", "Silva Co", "Silva Co.", "Silva, CO")
  expect readings_of(Parser(medical).parse_name(text)) == ["organization={text}"]
}

test "initials that spell a separator are kept, if only suffixes follow them" {
  conventions = Conventions { ..medical, separators: ["and", "et", "et al."] }
  expect first_readings("Smith AND, Lee KB and van der Berg ET", conventions)
    == ["given=AND family=Smith", "given=KB family=Lee", "given=ET particle=van der family=Berg"]

  expect split("Smith AND Lee", conventions) == "Smith | Lee"
  expect split(each("Smith ET AL", "Smith et AL", "Smith and"), conventions) == "Smith"
  expect split("Ana Vega AND, SMITH AND", conventions) == "Ana Vega | SMITH"
}

test "unlisted capitals after particles in lower case are a family name" {
  parser = Parser(catalog)
  expect parser.parse("van der POL, B., de VOS, J.").map(name => name.sort_form)
    == ["POL, B. van der", "VOS, J. de"]
  expect readings_of(parser.parse_name("de VOS, Jan")) == ["given=Jan particle=de family=VOS"]
  expect readings_of(parser.parse_name("Dr. de VOS")) == ["title=Dr. particle=de family=VOS"]
}

test "capitals after a particle are initials first, wherever they aren't a family name" {
  expect first_readings("Le KB, van Berg JA", catalog)
    == ["given=KB family=Le", "given=JA particle=van family=Berg"]
  expect first_readings("de Le KB, Van der JA, le MD, de J.", catalog) == [
    "given=KB particle=de family=Le",
    "given=JA particle=Van family=der",
    "given=MD family=le",
    "given=J. family=de",
  ]

  expect first_readings("le AND, van der ET", catalog)
    == ["given=AND family=le", "given=ET particle=van family=der"]
  expect first_readings("Berg, van der JA", catalog) == ["given=JA particle=van der family=Berg"]
  expect readings_of(Parser(catalog).parse_name("Jan de VOS"))
    == ["given=VOS family=Jan de", "family_name? given=Jan particle=de family=VOS"]
}

test "capitals that spell a suffix may be the initials of a double family name" {
  period = each("", ".")
  name = Parser(catalog).parse("Lee KB, Martinez Gonzalez MA{period}")[1]
  expect readings_of(name) == [
    "given=Martinez family=Gonzalez suffix=MA{period}",
    "suffix? given=MA{period} family=Martinez Gonzalez",
  ]

  expect name.other_readings[0].names[0].sort_form == "Martinez Gonzalez, MA"
}

test "a suffix that can't be a double family name's initials isn't doubted" {
  text = each(
    "Ana Vega III",
    "Ana Vega PhD",
    "Dr. Ana Vega MD",
    "Ana Vega, MD",
    "Ana Vega MD PhD",
    "Ana VEGA MD",
    "Ana de Vega MD",
  )

  expect Parser(catalog).parse(text).map(name => name.is_doubtful()) == [false]

  never_double = Parser(Conventions { ..catalog, double_family_names: :never })
  expect not never_double.parse_name("Ana Vega MD").is_doubtful()
}
