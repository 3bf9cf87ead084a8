// The lists that the tests share, and short ways to parse a text and write out its names.

import personnames { Conventions, Name, NotOneName, Parser, Part }

pub const usual = Conventions {
  titles: ["Dr.", "Prof.", "Mr.", "Mrs.", "M.", "Sir", "Dean", "King", "Lord Justice"],
  particles: ["de", "del", "la", "le", "van", "der", "y"],
  suffixes: ["Jr.", "Junior", "III", "V", "PhD", "M.D.", "MD", "MA"],
  organization_words: ["Inc.", "Co.", "Corp", "Church", "Ministry", "Organization", "University"],
}

// A catalog's lists, with entries that are also names or have a comma.
pub const catalog = Conventions {
  titles: ["Dr.", "Prof.", "Sir", "Dean"],
  particles: ["de", "der", "le", "van"],
  suffixes: ["Jr.", "III", "MA", "MD", "PhD"],
  organization_words: ["Inc.", "Co., Ltd."],
  separators: ["and", "&", "et al.", "and others", "et"],
}

// A publisher's lists, with roles and notes.
pub const publisher = Conventions {
  titles: ["Dr."],
  particles: ["de", "la"],
  suffixes: ["Jr."],
  organization_words: ["Ltd.", "Institute", "University"],
  leading_roles: ["by", "written by", "illustrated by", "edited and translated by"],
  single_roles: ["ed.", "author", "editor", "illustrator", "translator"],
  group_roles: ["eds.", "editors"],
  reads_notes: true,
}

// An importer's lists, with a title and suffixes that are also given names.
pub const importer = Conventions {
  titles: ["Dr.", "Dean"],
  particles: ["le", "van", "der"],
  suffixes: ["Jr.", "J.D.", "MD", "PhD", "V"],
  organization_words: ["Organization", "Group", "Company", "Sons", "Inc.", "LLC"],
  leading_roles: ["written by", "illustrated by"],
  single_roles: ["editor"],
  reads_notes: true,
}

// A medical journal's lists, with entries that initials may spell.
pub const medical = Conventions {
  titles: ["Dr."],
  particles: ["van", "der"],
  suffixes: ["Jr.", "Sr.", "II", "MD", "PhD"],
  organization_words: ["Co.", "Inc.", "Church"],
}

// A library's lists, with entries that have a period and entries that don't.
pub const library = Conventions {
  titles: ["Dr."],
  particles: ["de", "la"],
  suffixes: ["Jr.", "PhD"],
  organization_words: ["Ltd.", "Organization"],
}

// The usual ways to join two names.
pub table Joint | text: Str {
  comma         | ", "
  conjunction   | " and "
  semicolon     | "; "
}

// Writes a name's parts in their usual order, as in "given=Ben family=Okoro".
pub fn described(name: Name) -> Text {
  Part.all
    .filter(part => not name.part(part).is_empty())
    .map(part => "{part.name}={name.part(part)}")
    .join(" ")
}

// The first reading, and then each other way to label the same words, after its doubt.
pub fn readings_of(name: Name) -> List<Text> {
  others = name.other_readings
    .filter(other => other.doubt != :grouping)
    .map(other => "{other.doubt.name}? {described(other.names[0])}")
  [described(name)] + others
}

// Each name's sorting form and then what's beside it, as in "Vega, Ana note=(MIT) | Okoro, Ben".
pub fn credited(names: [Name]) -> Text {
  names
    .map(name => {
      roles = name.roles.map(role => " role={role.text}")
      notes = name.notes.map(note => " note={note.text}")
      name.sort_form + (roles + notes).join("")
    })
    .join(" | ")
}

// Each name's text, as in "Ana Vega | Okoro, Ben".
pub fn barred(names: [Name]) -> Text { names.map(name => name.text).join(" | ") }

// Each of the names, and each name of their other readings.
pub fn in_every_reading(names: [Name]) -> List<Name> {
  names.flat_map(
    name => [name] + name.other_readings.flat_map(other => in_every_reading(other.names))
  )
}

// It's empty if the text is refused as one name.
pub fn as_one_name(parser: Parser, text: Str) -> List<Name> {
  [parser.parse_name(text)] catch NotOneName(_) { [] }
}

pub fn split(byline: Str, conventions: Conventions) -> Text {
  barred(Parser(conventions).parse(byline))
}

pub fn read(byline: Str, conventions: Conventions) -> Text {
  credited(Parser(conventions).parse(byline))
}

pub fn first_readings(byline: Str, conventions: Conventions) -> List<Text> {
  Parser(conventions).parse(byline).map(described)
}

// The readings of a text that's given as one name.
pub fn readings(text: Str, conventions: Conventions) -> List<Text> {
  readings_of(Parser(conventions).parse_name(text))
}

pub fn forms_of(names: [Name]) -> List<Text> { names.map(name => name.sort_form) }

// The sorting form of each of a byline's names.
pub fn forms(byline: Str, conventions: Conventions) -> List<Text> {
  forms_of(Parser(conventions).parse(byline))
}
