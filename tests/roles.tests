// Roles and credits, as a caller sees them.

import personnames { Conventions, Name, NotOneName, Parser }
import ./helpers { credited, described, publisher, read }

// The text, the offset and the entry of each of a name's roles.
fn roles_of(name: Name) -> List<(Text, Int, Text)> {
  name.roles.map(role => (role.text, Int(role.start), role.entry))
}

test "a group role belongs to every name of its credit, and a single role to the last" {
  names = Parser(publisher).parse("Smith JR, Lee KB, et al., editors.")
  expect names.map(described) == ["given=JR family=Smith", "given=KB family=Lee"]
  expect names.all(name => roles_of(name) == [("editors.", 26, "editors")])

  cited = Parser(publisher).parse("Vega, A.; Okoro, B. (Eds.).")
  expect cited.map(name => name.text) == ["Vega, A.", "Okoro, B."]
  expect cited.all(name => roles_of(name) == [("(Eds.).", 20, "eds.")] and name.notes.is_empty())

  expect read("Vega, A., & Okoro, B. (Ed.)", publisher) == "Vega, A. | Okoro, B. role=(Ed.)"
  expect read("Ana <a>, Ben <b> et al. [eds.] (author)", publisher)
    == "Ana role=[eds.] note=<a> | Ben role=[eds.] role=(author) note=<b>"
}

test "a single role goes to the last name of each reading" {
  [name] = Parser(publisher).parse("Twain, Mark, 1835-1910, author, illustrator.")
    else panic("it's one person first")

  expect credited([name]) == "Twain, Mark, 1835-1910 role=author role=illustrator."
  expect name.other_readings.map(other => credited(other.names))
    == ["Twain | Mark, 1835-1910 role=author role=illustrator."]
}

test "a role ends a credit" {
  names = Parser(publisher).parse("Ana Vega, editor, Ben Okoro")
  expect credited(names) == "Vega, Ana role=editor | Okoro, Ben"
  expect not names.any(name => name.is_doubtful())

  expect read("Vega (ed.) Ana, Ben (eds.)", publisher) == "Vega role=(ed.) | Ana, Ben role=(eds.)"
  expect read("Acme (ed.) Ltd.", publisher) == "Acme role=(ed.) | Ltd."
  expect read("Metin And, editor", publisher) == "And, Metin role=editor"
}

test "a credit is read without the marks at its ends" {
  conventions = Conventions { ..publisher, suffixes: ["JR"] }
  expect read("Smith JR, Lee KB., editor; Ito JR, Tan CY.,", conventions)
    == "Smith, JR | Lee, KB role=editor | Ito, JR | Tan, CY"
  expect read("Tom Ito, editor; Ana Vega, Ben Okoro; (ed.)", publisher)
    == "Ito, Tom role=editor | Vega, Ana | Okoro, Ben role=(ed.)"
}

test "a role stands alone in round or square brackets, whether notes are on or off" {
  role = each("(ed.)", "[Editor]", "(editor.).", "( ed.\n)")
  conventions = Conventions { ..publisher, reads_notes: each(true, false) }
  expect read("Jane Smith{each(" ", ", ")}{role}", conventions) == "Smith, Jane role={role}"
}

test "text in brackets that isn't just a role is a note, if notes are on" {
  note = each("(MIT)", "<ed.>", "(ed., author)", "(ed.,)", "(Ed)", "((ed.))", "(a, editor, b)")
  expect read("Jane Smith {note}", publisher) == "Smith, Jane note={note}"
  expect Parser(Conventions { ..publisher, reads_notes: false })
      .parse_name("Jane Smith (MIT)")
      .part(:family)
    == "(MIT)"

  expect read("Jane Smith (ed.)", Conventions { reads_notes: true }) == "Smith, Jane note=(ed.)"
}

test "a role without brackets needs a comma before it, and no word after it but notes" {
  expect read("Ana Vega (a), editor (b) <c>; Ben", publisher)
    == "Vega, Ana role=editor note=(a) note=(b) note=<c> | Ben"
  expect read("Ana Vega, editor (translator)", publisher) == "Ana Vega, editor role=(translator)"

  text =
    each("Ana editor", "Ana; editor", "Ana;, editor", "Ana, editor and Ben", "Ana, editor (x) Ben")
  expect Parser(publisher).parse(text).all(name => name.roles.is_empty())
}

test "the longest role that may stand after a comma wins" {
  conventions = Conventions { single_roles: ["editor", "editor, translator"] }
  expect read("Ana, editor, translator", conventions) == "Ana role=editor, translator"
  expect read("Ana, editor, translator Ben", conventions) == "Ana role=editor | Ben, translator"
}

test "five roles in a row may end a credit, and a sixth is ordinary text" {
  five = " role=author".repeat(5)
  expect read("Ana" + ", author".repeat(5), publisher) == "Ana{five}"
  expect read("Ana" + ", author".repeat(5) + " (x), editor, translator", publisher)
    == "Ana{five} note=(x) | editor role=translator"
}

test "a role that would belong to no name is ordinary text" {
  expect read("(ed.) Smith", publisher) == "Smith, (ed.)"
  expect read("et al., editors", publisher) == "editors"
  expect read("Ana (ed.) and (author) (translator)", publisher)
    == "Ana role=(ed.) | (author) role=(translator)"
  expect read("Ana (ed.) et al. (MIT) <a> Al, author", publisher)
    == "Ana role=(ed.) note=(MIT) note=<a> | Al role=author"
}

test "a role that matches is never offered as a name, and one that doesn't changes nothing" {
  [name] = Parser(publisher).parse("Smith, Ed.") else panic("it's one person")
  expect credited([name]) == "Smith role=Ed." and not name.is_doubtful()

  before = Conventions {
    titles: publisher.titles,
    particles: publisher.particles,
    suffixes: publisher.suffixes,
    organization_words: publisher.organization_words,
  }

  text = each(
    "Smith, Ed",
    `Smith, {Ed.}`,
    "Smith ED, Lee BY",
    "Learning by Doing Institute",
    "Editor",
    "Ana (Vega",
    `{Ana (Vega)}`,
  )

  expect Parser(publisher).parse(text) == Parser(before).parse(text)
}

test "one name has its roles, and is refused if a role divides it" {
  parser = Parser(publisher)
  expect credited([parser.parse_name("Dr. Ana de la Vega (translator) <ana@example>")])
    == "Vega, Ana de la role=(translator) note=<ana@example>"
  expect credited([parser.parse_name("Acme Ltd. and (x), editor")])
    == "Acme Ltd. and role=editor note=(x)"

  text = each("Ana Vega, editor, Ben Okoro", "Ana (ed.) Vega", "Ana Vega (ed.) et al.")
  expect parser.parse_name(text) fails NotOneName {}
}

test "a leading role belongs to every name of the credit that it starts" {
  byline = "Written by Ana Vega, Ben Okoro; illustrated by Ann Lee; Tom Ito, editor"
  expect Parser(publisher).parse(byline).map(name => (name.text, roles_of(name))) == [
    ("Ana Vega", [("Written by", 0, "written by")]),
    ("Ben Okoro", [("Written by", 0, "written by")]),
    ("Ann Lee", [("illustrated by", 32, "illustrated by")]),
    ("Tom Ito", [("editor", 65, "editor")]),
  ]

  expect read("Edited and translated by Ana Vega", publisher)
    == "Vega, Ana role=Edited and translated by"
  expect read("By Ana <ana@example> and Ben <ben@example>", publisher)
    == "Ana role=By note=<ana@example> | Ben role=By note=<ben@example>"
}

test "a leading role's credit ends at the next role, or at a semicolon outside its notes" {
  expect read("By Ana (a; b) and Ben; Cy", publisher)
    == "Ana role=By note=(a; b) | Ben role=By | Cy"
  expect read("By Ana & Ben (ed.) & Cy", publisher) == "Ana role=By | Ben role=By role=(ed.) | Cy"
  expect read("By Ana illustrated by Ben", publisher) == "Ana role=By | Ben role=illustrated by"
  expect read("By Ana; (ed.)", publisher) == "Ana role=By | (ed.)"
}

test "a leading role of one word starts the text, or follows a comma or a semicolon" {
  expect read("Ana{each(",", ";")} by Ben", publisher) == "Ana | Ben role=by"
  text = each("Ana by Ben", "Ana and by Ben", "By, Ana", "Ana, By", "By. Ana", "written, by")
  expect Parser(publisher).parse(text).all(name => name.roles.is_empty())
}

test "the longest leading role wins" {
  conventions = Conventions {
    leading_roles: ["editor", "edited", "edited by"],
    single_roles: ["editor in chief"],
  }

  expect read("Edited by Ana, editor in chief, editor Ben", conventions)
    == "Ana role=Edited by role=editor in chief | Ben role=editor"
}

test "a separator directly before a leading role stays a separator" {
  names = Parser(publisher).parse("Written By Ana Vega And Illustrated By Ben Okoro")
  expect names.map(name => name.part(:family)) == ["Vega", "Okoro"]

  separator = each("and", "And", "AND", "AND.", "&", "Et Al", "And Others", ", And")
  expect read("Smith {separator} Illustrated By Ben", publisher)
    == "Smith | Ben role=Illustrated By"
  expect read("Metin And{each(" And", " and", ",")} illustrated by Ben", publisher)
    == "And, Metin | Ben role=illustrated by"
}

test "a leading role that would belong to no name is ordinary text" {
  expect read("By et al.; Ana", publisher) == "By | Ana"
  expect read("Written by And illustrated by Ana", publisher)
    == "by, Written | Ana role=illustrated by"
  expect read("By And", publisher) == "And role=By"
}

test "a note never reaches back past a leading role, or makes one of a name" {
  expect read("Ana; illustrated by (Bob) Smith", publisher)
    == "Ana | Smith, (Bob) role=illustrated by"
  expect read("By <ana@example>", publisher) == "<ana@example> role=By"
  expect read("By [Anonymous]", publisher) == "By note=[Anonymous]"
  expect read("By (x); Ana", publisher) == "By note=(x) | Ana"
}

test "a leading role is never a short name's family name" {
  expect read("By KB", publisher) == "KB role=By"
  expect not Parser(publisher).parse("By KB")[0].is_doubtful()
}

test "braces keep a name that spells a leading role" {
  expect read("Lee K, By M", publisher) == "Lee, K | M role=By"
  expect read(`Lee K, {By} M`, publisher) == "Lee, K | By, M"
}

test "one name may have a leading role" {
  parser = Parser(publisher)
  expect credited([parser.parse_name("by Vega, Ana, editor;")]) == "Vega, Ana role=by role=editor"
  expect parser.parse_name(
    each("Vega, by Ana", "By Ana; Ben", "And Written By Ana")
  ) fails NotOneName {}
}

test "a role is ordinary text if its credit turns out to have only separators" {
  conventions = Conventions { ..publisher, separators: ["(", ")"] }
  expect read("by ( ; ) Smith", conventions) == "by | Smith"
}
