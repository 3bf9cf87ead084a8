// One name at a time, as a caller sees it.

import personnames { Conventions, NotOneName, Order, Parser, UnpairedBrace }
import ./helpers { catalog, described, readings, readings_of, usual }

test "each part is labeled" {
  name = Parser(usual).parse_name("Dr. Ana de la Vega")
  expect described(name) == "title=Dr. given=Ana particle=de la family=Vega"
  expect name.sort_form == "Vega, Ana de la" and not name.is_doubtful()
  expect readings("Prof. Dr. Ben Okoro Jr. PhD", usual)
    == ["title=Prof. Dr. given=Ben family=Okoro suffix=Jr. PhD"]
  expect readings("Lord Justice Ben King", usual) == ["title=Lord Justice given=Ben family=King"]
}

test "the family name comes first if the caller says so" {
  expect readings("Dr. Mao Zedong Jr.", Conventions { ..usual, order: :family_first })
    == ["title=Dr. given=Zedong family=Mao suffix=Jr."]
}

test "a single word is a name" {
  expect readings("Plato", usual) == ["family=Plato"]
  expect readings("Dr Okoro Jr", usual) == ["title=Dr family=Okoro suffix=Jr"]
  expect readings("King Jr.", usual)[0] == "family=King suffix=Jr."
  expect readings("Mr.", usual) == ["family=Mr.", "title? title=Mr."]
}

test "a title or a suffix that leaves no given name may be part of the name" {
  expect readings("Dean Martin", usual)
    == ["title=Dean family=Martin", "title? given=Dean family=Martin"]
  expect readings("JACK MA", usual) == ["family=JACK suffix=MA", "suffix? given=JACK family=MA"]
  expect readings("Jack Ma", usual) == ["given=Jack family=Ma"]
}

test "a title or a suffix may be a name if only initials, or initials and one name, are left" {
  expect readings("K. B. Junior", usual).has("suffix? given=K. B. family=Junior")
  expect readings("King J. A.", usual).has("title? given=J. A. family=King")
  expect readings("Dean M. Smith", usual).has("title? given=Dean M. family=Smith")
  expect readings("John V. Junior", usual).has("suffix? given=John V. family=Junior")
}

test "a title before given names that are all initials may be a given name" {
  text = each("Dean R. Koontz", "Koontz, Dean R.")
  conventions = Conventions { ..catalog, order: each(Order.all) }
  name = Parser(conventions).parse(text)[0]
  expect readings_of(name)
    == ["title=Dean given=R. family=Koontz", "title? given=Dean R. family=Koontz"]
  expect name.other_readings[0].names[0].sort_form == "Koontz, Dean R."

  expect readings("Dr. Dean R. García Márquez", conventions).last()
    == "title? title=Dr. given=Dean R. family=García Márquez"
}

test "a title is no given name if it's abbreviated, or is before a spelled-out name or a comma" {
  text = each(
    "Dr. R. Koontz",
    "Sir Isaac Newton",
    "Koontz, Dean R. Ray",
    "DEAN RAY KOONTZ",
    "Koontz, Dean, R.",
    "Dean Koontz, R.",
  )

  expect not Parser(catalog).parse_name(text).is_doubtful()
}

test "a title may be an initial" {
  expect readings("M. J. Smith", usual)
    == ["title=M. given=J. family=Smith", "title? given=M. J. family=Smith"]
}

test "a suffix may be an initial, where given names may come last" {
  expect readings("Smith J. V.", usual)
    == ["given=J. family=Smith suffix=V.", "suffix? given=J. V. family=Smith"]
  expect readings("Ivanov Ivan V.", Conventions { ..usual, order: :family_first }) == [
    "given=Ivan family=Ivanov suffix=V.",
    "suffix? given=Ivan V. family=Ivanov",
    "suffix? given=V. family=Ivanov Ivan",
  ]
  expect readings("J. Smith V", usual) == ["given=J. family=Smith suffix=V"]
}

test "several titles or suffixes in a row may all be initials" {
  expect readings("M. M. Smith", usual).has("title? given=M. M. family=Smith")
  expect readings("Ivanov V. V.", usual).has("suffix? given=V. V. family=Ivanov")
  expect readings("Smith, J. V. V.", usual).has("suffix? given=J. V. V. family=Smith")
}

test "a doubtful particle or family name is marked" {
  expect readings("Van Morrison", usual)
    == ["given=Van family=Morrison", "particle? particle=Van family=Morrison"]
  expect readings("Gabriel García Márquez", usual)
    == ["given=Gabriel García family=Márquez", "family_name? given=Gabriel family=García Márquez"]
}

test "braces settle a doubt" {
  expect readings(`{Van} Morrison`, usual) == [`given={Van} family=Morrison`]
  expect readings(`{Dean} Ray Koontz`, usual)[0] == `given={Dean} Ray family=Koontz`
  expect readings(`Gabriel {García Márquez}`, usual) == [`given=Gabriel family={García Márquez}`]
}

test "what isn't one name is refused" {
  parser = Parser(usual)
  expect parser.parse_name(each("", " , ", "Ana and Ben", "Okoro; Ben")) fails NotOneName {}
  expect parser.parse_name(`Ana {Vega`) fails UnpairedBrace { at: 4 }
}

test "a comma inverts a name, whatever the order is" {
  conventions = Conventions { ..usual, order: each(Order.all) }
  expect readings("Okoro, Ben", conventions) == ["given=Ben family=Okoro"]
  expect readings("García Márquez, Gabriel", conventions) == ["given=Gabriel family=García Márquez"]
  expect readings(each("de la Vega, Dr. Ana", "Vega, Dr. Ana de la"), conventions)
    == ["title=Dr. given=Ana particle=de la family=Vega"]
  expect readings("García, María del Carmen", usual) == ["given=María del Carmen family=García"]
  expect readings("O, Sadaharu", usual) == ["given=Sadaharu family=O"]
}

test "a particle may start the given names that follow a family name" {
  expect readings("Berg, van der A.", usual) == ["given=A. particle=van der family=Berg"]
  expect Parser(usual).parse_name("Berg, van der A.").sort_form == "Berg, A. van der"
  expect readings("Gogh van Vincent", Conventions { ..usual, order: :family_first })
    == ["given=Vincent particle=van family=Gogh"]
  expect readings("Nguyen, Van Anh", usual)
    == ["given=Van Anh family=Nguyen", "particle? given=Anh particle=Van family=Nguyen"]
}

test "a suffix may stand in any of its usual places" {
  text =
    each("Okoro, Ben, Jr.", "Okoro, Jr., Ben", "Okoro Jr., Ben", "Okoro, Ben Jr.", "Ben Okoro, Jr.")
  expect readings(text, usual) == ["given=Ben family=Okoro suffix=Jr."]
  expect Parser(usual).parse_name(text).sort_form == "Okoro, Ben, Jr."
}

test "a catalog may put a title or dates after a comma" {
  expect readings("Newton, Isaac, Sir, 1642-1727", usual)
    == ["title=Sir given=Isaac family=Newton suffix=1642-1727"]
  expect readings("Okoro, Dr.", usual) == ["title=Dr. family=Okoro"]
  expect readings("Okoro, Jr", usual) == ["family=Okoro suffix=Jr"]
}

test "what's listed may be a given name after a comma" {
  expect readings("Smith, M.D.", usual)
    == ["given=M.D. family=Smith", "suffix? family=Smith suffix=M.D."]
  expect readings("Smith, MD", usual) == ["family=Smith suffix=MD", "suffix? given=MD family=Smith"]
  expect readings("Martin, Dean", usual)
    == ["given=Dean family=Martin", "title? title=Dean family=Martin"]
  expect readings("Ana Vega, M.D.", usual)
    == ["given=Ana family=Vega suffix=M.D.", "suffix? given=M.D. family=Ana Vega"]
  expect readings("Ana Vega, MD", usual) == ["given=Ana family=Vega suffix=MD"]
  expect readings("Smith, John V", usual)
    == ["given=John family=Smith suffix=V", "suffix? given=John V family=Smith"]
}

test "a degree with a capital inside it isn't written as a name" {
  conventions = Conventions { suffixes: ["PHD", "MPhil"] }
  expect readings("Ben Okoro, PhD", conventions) == ["given=Ben family=Okoro suffix=PhD"]
  expect readings("Okoro, MPhil", conventions)[0] == "family=Okoro suffix=MPhil"
}

test "a name is inverted only once, and never after initials" {
  text = each("Okoro, Ben, Ana", "J. Smith, K. Lee", "Smith J, Lee K", "Smith JA, Lee KB")
  expect Parser(usual).parse_name(text) fails NotOneName {}
}

test "a listed particle in capitals isn't an initial that comes before the comma" {
  conventions = Conventions { particles: ["Ó", "Y", "de"] }
  expect readings("Ó Briain, Seán", conventions) == ["given=Seán particle=Ó family=Briain"]
  expect readings("ORTEGA Y GASSET, José", conventions) == ["given=José family=ORTEGA Y GASSET"]
  expect readings("DE Vries J.", conventions)[0] == "given=J. particle=DE family=Vries"

  text = each("Ó. Gunnarsson, Ana", "Ó Briain JA, Lee KB", "Gao Y, Lee K")
  expect Parser(conventions).parse_name(text) fails NotOneName {}
}

test "an organization word keeps a name whole" {
  text = each("Acme, Inc.", "Food and Agriculture Organization", "University de la Paz", "IBM Corp")
  name = Parser(usual).parse_name(text)
  expect described(name) == "organization={text}" and name.sort_form == text
  expect name.is_organization() and not name.is_doubtful()
}

test "an organization with a title or an initial may be a person" {
  expect readings("Church, C.", usual)
    == ["organization=Church, C.", "organization? given=C. family=Church"]
  expect readings("Dr. Charlotte Church", usual)[1]
    == "organization? title=Dr. given=Charlotte family=Church"
}

test "an organization whose listed word is also initials or a suffix may be a person" {
  conventions = Conventions { suffixes: ["PA"], organization_words: ["S.A.", "PA"] }
  expect readings("Smith, S.A.", conventions)
    == ["organization=Smith, S.A.", "organization? given=S.A. family=Smith"]
  expect readings("Ana Vega, PA", conventions)
    == ["organization=Ana Vega, PA", "organization? given=Ana family=Vega suffix=PA"]
}

test "braces hide one organization word, but not an organization" {
  expect readings(`Charlotte {Church}`, usual) == [`given=Charlotte family={Church}`]
  expect readings(`{Smith, Jones and Co.}`, usual) == [`organization={Smith, Jones and Co.}`]
  expect readings(`{Barnes and Noble}`, usual) == [`family={Barnes and Noble}`]
}
