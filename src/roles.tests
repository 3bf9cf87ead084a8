// The entries that match all of the text, with the one that wins first.
fn matching(text: Str, conventions: Conventions) -> List<Text> {
  words = words_of(text)
  Roles(conventions)
    .starting_with(words[0].text)
    .filter(entry => entry.matches(words))
    .map(entry => "{entry.reach.name} {entry.text}")
}

test "each word matches as listed, or with its first letter a capital" {
  conventions = Conventions { leading_roles: ["written by"], single_roles: ["ed.", "Author"] }
  expect matching(each("written", "Written") + each(" by", "\tBy"), conventions)
    == ["leading written by"]
  expect matching(each("ed.", "Ed."), conventions) == ["single ed."]
  expect matching(each("Ed", "ED", "ED.", "eD.", "author", "written BY", `{ed.}`), conventions)
    == []
}

test "a single or group role may add a final period, and a leading role may not" {
  conventions = Conventions {
    leading_roles: ["by"],
    single_roles: ["series editor"],
    group_roles: ["editors"],
  }

  expect matching("Series editor.", conventions) == ["single series editor"]
  expect matching("editors.", conventions) == ["group editors"]
  expect matching(each("by.", "series. editor", "editors..", ".editors"), conventions) == []
}

test "the first letter may have an accent in either encoding, or follow another character" {
  conventions = Conventions { single_roles: [each("éd.", "e\u{301}d."), "'uitg"] }
  expect matching(each("éd.", "Éd.", "e\u{301}d.", "E\u{301}d.", "'Uitg"), conventions).size == 1
  expect matching("ed.", conventions) == []
}

test "an entry's comma matches a comma, and a blank entry matches nothing" {
  conventions = Conventions { single_roles: [", editor, translator,", "series editor"] }
  expect matching("editor,translator", conventions) == ["single , editor, translator,"]
  expect matching(each("editor translator", "series, editor"), conventions) == []
  expect Roles(Conventions { leading_roles: ["", " ", ","] }).is_empty()
}

test "the longest entry comes first, and then a single role" {
  conventions = Conventions { single_roles: ["ed", "ed. in chief"], group_roles: ["ed", "ed."] }
  expect Roles(conventions).starting_with("Ed").map(entry => (entry.reach, entry.text))
    == [(:single, "ed. in chief"), (:group, "ed."), (:single, "ed"), (:group, "ed")]
}
