// Answers that may surprise an importer, and the ways round them.

import personnames { Conventions, NotOneName, Parser }
import ./helpers { credited, described, readings_of }

const archive = Conventions {
  titles: ["Dr.", "Mr.", "Mrs.", "Dean"],
  particles: ["de", "la", "van", "der"],
  suffixes: ["Jr.", "PhD", "M.D.", "V"],
  organization_words: ["Company", "Inc.", "LLC", "Üniversitesi"],
  leading_roles: ["illustrated by"],
}

test "a name that spells a separator needs a comma or braces before a leading role" {
  parser = Parser(archive)
  expect credited(parser.parse("Metin And. Illustrated by Ben Okoro"))
    == "Metin | Okoro, Ben role=Illustrated by"

  kept = each("Metin And.,", `Metin {And}.`)
  expect credited(parser.parse("{kept} Illustrated by Ben Okoro"))
    == "And, Metin | Okoro, Ben role=Illustrated by"
}

test "a publisher with initials needs a comma or braces, if its last word isn't abbreviated" {
  parser = Parser(archive)
  expect parser.parse("W. W. Norton & Company LLC").map(described)
    == ["given=W. W. family=Norton", "organization=Company LLC"]
  expect parser.parse("W. W. NORTON & COMPANY INC.").map(described)
    == ["given=W. W. family=NORTON", "organization=COMPANY INC."]

  whole = each("W. W. NORTON & COMPANY, INC.", `{W. W. Norton & Company LLC}`)
  expect parser.parse(whole).map(described) == ["organization={whole}"]
}

test "a word in Turkish capitals matches only if that spelling is listed too" {
  parser = Parser(archive)
  expect parser.parse("Ankara Üniversitesi").map(described) == ["organization=Ankara Üniversitesi"]

  text = "ANKARA ÜNİVERSİTESİ"
  expect parser.parse(text).map(described) == ["given=ANKARA family=ÜNİVERSİTESİ"]

  organization_words = archive.organization_words + ["ÜNİVERSİTESİ"]
  expect Parser(Conventions { ..archive, organization_words }).parse(text).map(described)
    == ["organization={text}"]
}

test "a given name that spells a particle needs braces before other particles" {
  parser = Parser(Conventions { ..archive, particles: archive.particles + ["ben"] })
  expect readings_of(parser.parse_name("Berg, Ben van der"))
    == ["particle=Ben van der family=Berg", "particle? given=Ben van der family=Berg"]

  braced = parser.parse_name(`Berg, {Ben} van der`)
  expect described(braced) == `given={Ben} particle=van der family=Berg`
  expect not braced.is_doubtful()
}

test "a suffix that could be a given name inverts first, though commas are between names" {
  parser = Parser(Conventions { ..archive, commas: :between_names })
  names = parser.parse("Okoro, V")
  expect names.map(readings_of) == [["given=V family=Okoro", "suffix? family=Okoro suffix=V"]]
  expect names[0].other_readings.size == 1

  expect parser.parse("Okoro, B").map(described) == ["family=Okoro", "family=B"]
  expect parser.parse("Okoro, B.").map(described) == ["given=B. family=Okoro"]
}

test "two people never share a family name that's written once" {
  parser = Parser(archive)
  titled = parser.parse("Mr. and Mrs. Okoro")
  expect credited(titled) == "Mr. | Okoro"
  expect readings_of(titled[0]) == ["family=Mr.", "title? title=Mr."]
  expect titled[0].other_readings.size == 1

  named = parser.parse("Ana and Ben Okoro")
  expect credited(named) == "Ana | Okoro, Ben"
  expect not named.any(name => name.is_doubtful())
}

test "initials that spell a suffix join two authors first, unless a cited name comes next" {
  parser = Parser(archive)
  expect credited(parser.parse("Smith JR, Ana Vega")) == "Smith, Ana Vega, JR"

  (first, second) = each(("Smith JR", "Ana Vega"), ("Smith JR, PhD", "Lee KB"))
  [name] = parser.parse("{first}, {second}") else panic("it's one name first")
  expect not name.is_organization()
  expect name.other_readings.map(other => other.names.map(each => each.text)) == [[first, second]]
}

test "some particles with capitals, and a suffix after another, aren't doubted" {
  (text, parts) = each(
    ("Ana De La Vega", "given=Ana particle=De La family=Vega"),
    ("Van Morrison, George", "given=George particle=Van family=Morrison"),
    ("Smith, Jr., M.D.", "family=Smith suffix=Jr. M.D."),
  )

  name = Parser(archive).parse_name(text)
  expect described(name) == parts and not name.is_doubtful()
}

test "two people who are given as one name are refused, and the error says why" {
  expect Parser(archive).parse_name("Ana and Ben") fails NotOneName {}
  expect "{NotOneName {}}" == "the text isn't exactly one name"
}
