// Bylines with any number of names, as a caller sees them.

import personnames { Commas, Conventions, Parser, UnpairedBrace }
import ./helpers { barred, catalog, described, split, usual }

test "each comma separates people, inverts a name or introduces a suffix" {
  names = Parser(usual).parse("Dr. Ana de la Vega, Okoro, Ben, Jr.")
  expect names.map(name => (name.text, name.start, described(name))) == [
    ("Dr. Ana de la Vega", 0, "title=Dr. given=Ana particle=de la family=Vega"),
    ("Okoro, Ben, Jr.", 20, "given=Ben family=Okoro suffix=Jr."),
  ]
}

test "the usual styles of list are split into their names" {
  names = each(
    "Ana Vega, | Ben Okoro, and | Cy Tan",
    "Ana Vega, PhD, | Ben Okoro, Jr., | Cy Tan",
    "Okoro, Ben, | Ana Vega, and | Cy Tan",
    "Okoro, Ben, | Vega, Ana de la, | King, Stephen",
    "Okoro, B., | de la Vega, A. M., Jr., & | Tan, C.",
    "Smith, M.D., | Jones, V., | Ma, Y.-Y.",
    "Okoro BC, | de la Vega A, | Tan C",
    "Okoro B., | Vega A.",
    "B. Okoro, | A. Vega",
    "Okoro, Jr., Ben and | van der Berg, Anna Maria",
    "García Márquez, Gabriel J., | Ortega Ruiz, Ana de la",
    "García Márquez, Gabriel José; | Okoro, Ben",
    "Newton, Isaac, Sir, | Twain, Mark, 1835-1910",
    "Dr. Vega, | Dr. Okoro and | Plato",
    "王 伟、 | 李 娜",
  )

  expected = names.split_text(" | ").map(name => {
    name.trim_suffix(" and").trim_suffix(" &").trim_suffix(",").trim_suffix(";").trim_suffix("、")
  })

  expect split(names.replace(" | ", " "), usual) == expected.join(" | ")
}

test "a suffix between two sets of initials is the next author's family name" {
  conventions = Conventions { ..usual, commas: each(Commas.all) }
  expect split("Smith, J., Junior, A., Lee, K.", conventions) == "Smith, J. | Junior, A. | Lee, K."
  expect split("SMITH, J., MA, Y., LEE, K.", conventions) == "SMITH, J. | MA, Y. | LEE, K."

  byline = each("Okoro, Junior, B.", "Okoro, III, B.", "J. Smith, MA, M.D.", "Smith, J., Junior")
  expect split(byline, conventions) == byline
}

test "a suffix stays with a name that doesn't end in initials, whatever follows it" {
  expect split("John A. Smith, MD, F.A.C.S.", usual) == "John A. Smith, MD | F.A.C.S."
}

test "initials may have an accent that's a character of its own, or a typeset hyphen" {
  initials = each("E\u{301}M", "J.\u{2010}P.", "J\u{2011}P")
  expect Parser(usual).parse("García Márquez {initials}, Lee K.").map(described)
    == ["given={initials} family=García Márquez", "given=K. family=Lee"]
}

test "a byline may have no names, and stray marks belong to none" {
  expect split(each("", " ", ",;", "et al."), usual) == ""
  expect split(", Ana Vega,, Ben Okoro et al.;", usual) == "Ana Vega | Ben Okoro"
  expect split(each("; ", "and; ") + "Ana Vega, Ben Okoro", usual) == "Ana Vega | Ben Okoro"
}

test "a separator of several words is one in any case" {
  expect split("Ana Vega " + each("and Others", "And Others", "Et Al", "et Al"), usual)
    == "Ana Vega"
}

test "a given name that spells a separator's last word is kept" {
  expect Parser(catalog).parse("Bill Clinton et Al Gore").map(described)
    == ["given=Bill family=Clinton", "given=Al family=Gore"]
}

test "a separator keeps its last word, unless that's written as a name and a name follows" {
  ending = each("Et Al;", "Et Al,", "et al", "et Al.", "ET AL", "Et Al And", "et Al &")
  expect split("Ana Vega {ending} Ben Okoro", catalog) == "Ana Vega | Ben Okoro"
  expect split("Smith et Al", catalog) == "Smith"
  expect split("Smith et Al 2019", catalog) == "Smith | 2019"
}

test "a family name that spells a separator is kept before a real one" {
  expect split("Metin And and Ana Vega", usual) == "Metin And | Ana Vega"
  expect split("Metin And " + each("et al.", "& Ana Vega"), usual).starts_with("Metin And")
}

test "a separator that matches is never a name, unless it's in braces" {
  expect split("Lee K, And M", catalog) == "Lee K | M"
  expect split("Bill Clinton " + each("et AL Gore", "et al Gore"), catalog) == "Bill Clinton | Gore"
  expect split("Bill Clinton et Al de Gore", catalog) == "Bill Clinton | de Gore"
  expect Parser(catalog).parse(`Lee K, {And} M`).map(described)
    == ["given=K family=Lee", `given=M family={And}`]
}

test "a separator inside a listed phrase belongs to that phrase" {
  conventions = Conventions {
    particles: ["von und zu"],
    organization_words: ["GmbH & Co. KG"],
    separators: ["und", "&"],
  }

  names = Parser(conventions).parse("Karl von und zu Guttenberg und Ana Vega; Acme GmbH & Co. KG")
  expect names.map(described) == [
    "given=Karl particle=von und zu family=Guttenberg",
    "given=Ana family=Vega",
    "organization=Acme GmbH & Co. KG",
  ]
}

test "an entry's comma matches a comma, and its words don't match singly" {
  expect Parser(catalog).parse("Samsung Electronics Co., Ltd.; Ana Co").map(described)
    == ["organization=Samsung Electronics Co., Ltd.", "given=Ana family=Co"]
  expect Parser(catalog).parse_name(`{Samsung Co., Ltd.}`).is_organization()

  text = each("Acme Co. Ltd.", "Acme Co.; Ltd.", "Acme, Ltd.", `{Acme Co. Ltd.}`, `{Acme, Ltd.}`)
  expect not Parser(catalog).parse(text).any(name => name.is_organization())
}

test "a comma at either end of an entry is ignored" {
  conventions = Conventions { separators: [each(", and", "and,", ",and ,")] }
  expect split(each("Ana Vega, and Ben Okoro", "Ana Vega and Ben Okoro"), conventions)
    == "Ana Vega | Ben Okoro"
}

test "an organization takes in a lone word beside it, but not a person" {
  organization = each(
    "Food and Agriculture Organization",
    "Ministry of Agriculture, Fisheries and Food",
    "University of California, Berkeley",
    "Smith, Jones & Co.",
    "J. P. Morgan, Corp",
  )

  expect split(organization, usual) == organization
  expect split("Okoro, Ben and Acme, Inc., Ana Vega", usual) == "Okoro, Ben | Acme, Inc. | Ana Vega"
  expect split("Dr. Okoro and Acme Corp; Plato", usual) == "Dr. Okoro | Acme Corp | Plato"
}

test "text in braces is never split, and no organization takes it in" {
  expect split(`{Barnes and Noble} and Acme Corp`, usual) == `{Barnes and Noble} | Acme Corp`
  expect split(`{Smith, Jones; and Co.}, Plato`, usual) == `{Smith, Jones; and Co.} | Plato`
  expect Parser(usual).parse(`Ana and Ben}`) fails UnpairedBrace { at: 11 }
}

test "the caller may say what commas do" {
  within = Conventions { ..usual, commas: :within_names }
  expect split("Lloyd Webber, Ana May and Plato", within) == "Lloyd Webber, Ana May | Plato"

  between = Conventions { ..usual, commas: :between_names }
  expect split("Plato, Homer, Jr., Okoro, B.", between) == "Plato | Homer, Jr. | Okoro, B."
}

// For each name, the other ways to group its words.
fn regrouped(byline: Str, conventions: Conventions = usual) -> List<List<Text>> {
  Parser(conventions).parse(byline).map(name => {
    name.other_readings.filter(other => other.doubt == :grouping).map(other => barred(other.names))
  })
}

test "a comma that may invert a name or separate two gives both readings" {
  expect regrouped("Okoro, Ben, Jr.") == [["Okoro | Ben, Jr."]]
  expect regrouped("Lloyd Webber, Ana May and Plato")
    == [["Lloyd Webber, Ana May"], ["Lloyd Webber, Ana May"], []]
}

test "another reading covers each name that it disturbs, and no other" {
  names = Parser(usual).parse("Okoro, Ben, Vega, Ana, and Cy Tan")
  expect names[0].other_readings.map(other => barred(other.names))
    == ["Okoro | Ben", "Okoro | Ben, Vega | Ana"]
  expect names.map(name => names[0].other_readings[0].replaces(name)) == [true, false, false]
  expect names.map(name => names[0].other_readings[1].replaces(name)) == [true, true, false]
}

test "the names of another reading have their own doubts" {
  name = Parser(usual).parse("Plato, Van Morrison")[0]
  expect name.other_readings.map(other => other.doubt) == [:particle, :grouping]
  expect described(name.other_readings[1].names[1].other_readings[0].names[0])
    == "particle=Van family=Morrison"
}

test "an organization's extent is doubtful" {
  expect regrouped("Food and Drug Organization") == [["Food | Drug Organization"]]
  expect regrouped("Ministry of Health and Human Services")[1]
    == ["Ministry of Health and Human Services"]
}

test "an inverted name with an organization word may be one person" {
  byline = each("Church, George C.", "Church, Dr. George", "Church, George, Jr.")
  names = Parser(usual).parse(byline)
  one = Parser(usual).parse_name(byline)
  expect one.other_readings.map(other => other.doubt) == [:organization]
  expect names.size == 2
  expect names.all(name => name.other_readings.any(other => other.names == [one]))
}

test "a person has three pieces at most, unless commas are within names" {
  byline = "Newton, Isaac, Sir, Dean"
  expect not regrouped(byline).any(others => others.has(byline)) and split(byline, usual) != byline
  expect split(byline, Conventions { ..usual, commas: :within_names }) == byline
  expect described(Parser(usual).parse_name(byline)) == "title=Sir Dean given=Isaac family=Newton"
}

test "a byline that has one reading isn't marked" {
  byline = each(
    "Okoro, B., Vega, A. M., Jr., & Tan, C.",
    "B. Okoro, A. de la Vega",
    "Dr. Ana de la Vega, Dr. Ben Okoro, Jr.",
    "Ana Vega and Ben Okoro; Acme, Inc.",
  )

  expect not Parser(usual).parse(byline).any(name => name.is_doubtful())
}

test "what the caller says about commas removes a doubt" {
  expect regrouped("Okoro, Ben", Conventions { ..usual, commas: :within_names }) == [[]]
  expect regrouped("Okoro, Ben", Conventions { ..usual, commas: :between_names }) == [[], []]
}
