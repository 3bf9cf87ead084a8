import personnames { Conventions, Name, Part }

pub const usual = Conventions {
  titles: ["Dr.", "Prof.", "Mr.", "Mrs.", "M.", "Sir", "Dean", "King", "Lord Justice"],
  particles: ["de", "del", "la", "le", "van", "der", "y"],
  suffixes: ["Jr.", "Junior", "III", "V", "PhD", "M.D.", "MD", "MA"],
  organization_words: ["Inc.", "Co.", "Corp", "Church", "Ministry", "Organization", "University"],
}

// A catalog's lists, with entries that are also names or have a comma.
pub const catalog = Conventions {
  titles: ["Dr.", "Prof.", "Sir", "Dean"],
  particles: ["de", "der", "le", "van"],
  suffixes: ["Jr.", "III", "MA", "MD", "PhD"],
  organization_words: ["Inc.", "Co., Ltd."],
  separators: ["and", "&", "et al.", "and others", "et"],
}

// Writes a name's parts in their usual order, as in "given=Ben family=Okoro".
pub fn described(name: Name) -> Text {
  Part.all
    .filter(part => not name.part(part).is_empty())
    .map(part => "{part.name}={name.part(part)}")
    .join(" ")
}

// The first reading, and then each other way to label the same words, after its doubt.
pub fn readings_of(name: Name) -> List<Text> {
  others = name.other_readings
    .filter(other => other.doubt != :grouping)
    .map(other => "{other.doubt.name}? {described(other.names[0])}")
  [described(name)] + others
}

// A publisher's lists, with roles and notes.
pub const publisher = Conventions {
  titles: ["Dr."],
  particles: ["de", "la"],
  suffixes: ["Jr."],
  organization_words: ["Ltd.", "Institute", "University"],
  leading_roles: ["by", "written by", "illustrated by", "edited and translated by"],
  single_roles: ["ed.", "author", "editor", "illustrator", "translator"],
  group_roles: ["eds.", "editors"],
  reads_notes: true,
}

// Each name's sorting form and then what's beside it, as in "Vega, Ana note=(MIT) | Okoro, Ben".
pub fn credited(names: [Name]) -> Text {
  names
    .map(name => {
      roles = name.roles.map(role => " role={role.text}")
      notes = name.notes.map(note => " note={note.text}")
      name.sort_form + (roles + notes).join("")
    })
    .join(" | ")
}

// An importer's lists, with a title and suffixes that are also given names.
pub const importer = Conventions {
  titles: ["Dr.", "Dean"],
  particles: ["le", "van", "der"],
  suffixes: ["Jr.", "J.D.", "MD", "PhD", "V"],
  organization_words: ["Organization", "Group", "Company", "Sons", "Inc.", "LLC"],
  leading_roles: ["written by", "illustrated by"],
  single_roles: ["editor"],
  reads_notes: true,
}
