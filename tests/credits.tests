// The rules in NOTES.md about roles and notes, on generated bylines.

import personnames { Commas, Conventions, Name, NotOneName, Order, Parser }
import unicode
import ./helpers { publisher }

data Style { order: Order, commas: Commas }

fn Style.conventions(self) -> Conventions {
  Conventions {
    ..publisher,
    order: @order,
    commas: @commas,
    titles: ["Dr.", "Dean"],
    suffixes: ["Jr.", "MD"],
  }
}

// Each name's words and parts, and then its other readings. It leaves out the word "(new)".
fn outline(names: [Name]) -> Text {
  names
    .map(name => {
      words = name.words.filter(word => word.text != "(new)")
      others = name.other_readings.map(other => "<{other.doubt.name}? {outline(other.names)}>")
      (words.map(word => "{word.part.name}={word.text}") + others).join(" ")
    })
    .join(" | ")
}

fn as_one_name(parser: Parser, text: Str) -> List<Name> {
  [parser.parse_name(text)] catch NotOneName(_) { [] }
}

// These are thrown together in any order, so most bylines make no sense.
table Scrap   | text: Str {
  plain       | "Vega"
  capitals    | "MD"
  closed      | "KB."
  title       | "Dean."
  company     | "Ltd."
  separator   | "and"
  named       | "And"
  initials    | "AND"
  phrase      | "et al."
  half_phrase | "et Al"
  short_lead  | "By"
  long_lead   | "written by"
  single      | "editor"
  group       | "eds."
  bracketed   | "(ed.)"
  note        | "(x)"
  long_note   | "[a, by b; c]."
  address     | "<a@b>"
  opening     | "(p"
  closing     | "q)"
  braced      | `{(r}`
}

table Joint  | text: Str {
  space      | " "
  wide_space | "\u{a0}\n"
  tab        | "\t"
  comma      | ", "
  semicolon  | "; "
}

fn jumbled(items: [(Scrap, Joint)]) -> Text {
  items.map(((scrap, joint)) => "{scrap.text}{joint.text}").join("")
}

// The offset and the text of each word that can't be a separator's.
fn placed_words(text: Str, start: Int) -> List<(Int, Text)> {
  var found = List<(Int, Text)>(), at = 0
  for word in unicode.split_where(text, char => char.is_space() or char is ',' | ';') {
    if word.is_empty() { continue }
    at += text.bytes[at..].find_bytes(word) else panic("the word is in the text")
    if word.lower_ascii() is not "and" | "et" | "al" | "al." { found.push((start + at, word)) }
    at += word.size
  }

  found
}

// The words of the names' parts, notes and roles, in order. A role that's shared counts once.
fn landed(names: [Name]) -> List<(Int, Text)> {
  words = names.flat_map(name => name.words.flat_map(word => placed_words(word.text, word.start)))
  notes = names.flat_map(name => name.notes.flat_map(note => placed_words(note.text, note.start)))
  roles = names.flat_map(name => name.roles.flat_map(role => placed_words(role.text, role.start)))
  (words + notes + Set.of(roles).keys()).sorted()
}

fn expect_faithful(byline: Str, name: Name) {
  expect byline.slice(name.start, name.end()) == name.text
  last = name.words[name.words.size - 1]
  expect name.start == name.words[0].start and name.end() == last.start + last.text.size
  expect name.words.map(word => word.start).is_sorted()
  expect name.notes.map(note => note.start).is_sorted()
  expect name.roles.map(role => role.start).is_sorted()
  for role in name.roles {
    expect byline.slice(role.start, role.start + role.text.size) == role.text
  }

  for note in name.notes {
    expect byline.slice(note.start, note.start + note.text.size) == note.text
    expect note.start > if name.is_organization() { name.end() } else { name.start }
  }

  // The sorting form has no word that the name hasn't.
  for (_, text) in placed_words(name.sort_form, 0) {
    expect name.words.any(word => word.text.trim_chars(ascii_set(`{}`)) == text)
  }

  for other in name.other_readings {
    for each in other.names { expect_faithful(byline, each) }
    if other.doubt != :grouping { expect landed(other.names) == landed([name]) }
  }
}

fn expect_each_word_once(parser: Parser, byline: Str) {
  names = parser.parse(byline)
  expect landed(names) == placed_words(byline, 0)
  for name in names {
    expect_faithful(byline, name)
    for other in name.other_readings {
      expect landed(other.names) == landed(names.filter(each => other.replaces(each)))
    }
  }

  for name in as_one_name(parser, byline) {
    expect landed([name]) == placed_words(byline, 0)
    expect_faithful(byline, name)
  }
}

test "every word but a separator lands in exactly one part, role or note" (
  style: Style,
  reads_notes: Bool,
  items: List<(Scrap, Joint)>,
) {
  expect_each_word_once(Parser(Conventions { ..style.conventions(), reads_notes }), jumbled(items))
}

fn expect_notes_change_nothing(parser: Parser, byline: Str) {
  names = parser.parse(byline)
  one = as_one_name(parser, byline)
  for name in names {
    for word in name.words {
      end = word.start + word.text.size
      noted = "{byline[..end]} (new){byline[end..]}"
      expect outline(parser.parse(noted)) == outline(names)
      expect outline(as_one_name(parser, noted)) == outline(one)
    }
  }
}

test "a note after a name's word changes no other word's part or name" (
  style: Style,
  items: List<(Scrap, Joint)>,
) {
  expect_notes_change_nothing(Parser(style.conventions()), jumbled(items.first_items(12)))
}

test "both hold of every three scraps" {
  set_time_limit(120s)
  parser = Parser(Style { order: :given_first, commas: :unknown }.conventions())
  (first_joint, second_joint) = (each(Joint.space, Joint.comma), each(Joint.space, Joint.comma))
  for first in Scrap.all {
    for second in Scrap.all {
      for third in Scrap.all {
        byline = jumbled([(first, first_joint), (second, second_joint), (third, :space)])
        expect_each_word_once(parser, byline)
        expect_notes_change_nothing(parser, byline)
      }
    }
  }
}

test "a closing period changes nothing beside roles and notes" (
  style: Style,
  items: List<(Scrap, Joint)>,
) {
  parser = Parser(style.conventions())
  open = jumbled(items) + each("Lee MD", "Dean", "by KB")
  ending = each("", " (x)", " (ed.)", "; Ana")
  expect outline(parser.parse("{open}.{ending}")).replace(".", "")
    == outline(parser.parse("{open}{ending}")).replace(".", "")
}
