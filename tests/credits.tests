// The rules in NOTES.md about roles and notes, on generated bylines.

import personnames { Conventions, Name, Note, Parser }
import unicode
import ./helpers { as_one_name }
import ./scraps { Imprint, Scrap, Spacing, jumbled, outline_without_new_note }

// The offset and the text of each word that can't be a separator's.
fn words_in_text(text: Str, start: Int) -> List<(Int, Text)> {
  var found = List<(Int, Text)>(), at = 0
  for word in unicode.split_where(text, char => char.is_space() or char is ',' | ';') {
    if word.is_empty() { continue }
    at += text.bytes[at..].find_bytes(word) else panic("the word is in the text")
    if word.lower_ascii() is not "and" | "et" | "al" | "al." { found.push((start + at, word)) }
    at += word.size
  }

  found
}

// The words of the names' parts, notes and roles, in order. A role that's shared counts once.
fn landed(names: [Name]) -> List<(Int, Text)> {
  words = names.flat_map(name => name.words.flat_map(word => words_in_text(word.text, word.start)))
  notes = names.flat_map(name => name.notes.flat_map(note => words_in_text(note.text, note.start)))
  roles = names.flat_map(name => name.roles.flat_map(role => words_in_text(role.text, role.start)))
  (words + notes + Set.of(roles).keys()).sorted()
}

fn expect_asides_in_place(byline: Str, name: Name) {
  expect byline.slice(name.start, name.end()) == name.text
  last = name.words[name.words.size - 1]
  expect name.start == name.words[0].start and name.end() == last.start + last.text.size
  expect name.words.map(word => word.start).is_sorted()
  expect name.notes.map(note => note.start).is_sorted()
  expect name.roles.map(role => role.start).is_sorted()
  for role in name.roles {
    expect byline.slice(role.start, role.start + role.text.size) == role.text
  }

  for note in name.notes {
    expect byline.slice(note.start, note.start + note.text.size) == note.text
    expect note.start > if name.is_organization() { name.end() } else { name.start }
  }

  // The sorting form has no word that the name hasn't. Its last may have lost a period, if a
  // credit could end there.
  rest = unicode.trim_where(byline[name.end()..], char => char.is_space() or char is ',' | ';')
  is_last = rest.is_empty()
    or ["(", "[", "<", "By", "written by", "editor", "eds."].any(aside => rest.starts_with(aside))
    or (not name.roles.is_empty() and byline[name.end()..].starts_with(";"))
  for (_, text) in words_in_text(name.sort_form, 0) {
    expect name.words.any(word => word.text.trim_chars(ascii_set(`{}`)) == text)
      or (is_last and last.text == "{text}.")
  }

  for other in name.other_readings {
    for each in other.names { expect_asides_in_place(byline, each) }
    if other.doubt != :grouping { expect landed(other.names) == landed([name]) }
  }
}

fn expect_each_word_once(parser: Parser, byline: Str) {
  names = parser.parse(byline)
  expect landed(names) == words_in_text(byline, 0)
  for name in names {
    expect_asides_in_place(byline, name)
    for other in name.other_readings {
      expect landed(other.names) == landed(names.filter(each => other.replaces(each)))
    }
  }

  for name in as_one_name(parser, byline) {
    expect landed([name]) == words_in_text(byline, 0)
    expect_asides_in_place(byline, name)
  }
}

test "every word but a separator lands in exactly one part, role or note" (
  imprint: Imprint,
  reads_notes: Bool,
  items: List<(Scrap, Spacing)>,
) {
  expect_each_word_once(
    Parser(Conventions { ..imprint.conventions(), reads_notes }),
    jumbled(items),
  )
}

fn expect_notes_change_nothing(parser: Parser, byline: Str) {
  names = parser.parse(byline)
  one = as_one_name(parser, byline)
  for name in names {
    for word in name.words {
      end = word.start + word.text.size
      noted = "{byline[..end]} (new){byline[end..]}"
      expect outline_without_new_note(parser.parse(noted)) == outline_without_new_note(names)
      expect outline_without_new_note(as_one_name(parser, noted)) == outline_without_new_note(one)
    }
  }
}

test "a note after a name's word changes no other word's part or name" (
  imprint: Imprint,
  items: List<(Scrap, Spacing)>,
) {
  expect_notes_change_nothing(Parser(imprint.conventions()), jumbled(items.first_items(12)))
}

test "in every three scraps, each word lands once and an added note changes nothing" {
  set_time_limit(120s)
  parser = Parser(Imprint { order: :given_first, commas: :unknown }.conventions())
  (first_spacing, second_spacing) =
    (each(Spacing.space, Spacing.comma), each(Spacing.space, Spacing.comma))
  for first in Scrap.all {
    for second in Scrap.all {
      for third in Scrap.all {
        byline = jumbled([(first, first_spacing), (second, second_spacing), (third, :space)])
        expect_each_word_once(parser, byline)
        expect_notes_change_nothing(parser, byline)
      }
    }
  }
}

// In this model, a byline is written out from its credits. Each has to be read as its words are by
// a parser that knows of no roles or notes.
table Written | text: Str {
  plain       | "Vega"
  given       | "Ana"
  initials    | "J.R."
  capitals    | "MD"
  closed      | "KB."
  title       | "Dean"
  particle    | "de"
  suffix      | "Jr."
  company     | "Ltd."
  half_phrase | "Al"
  sentence    | "Okoro."
  braced      | `{de Vos }.`
}

table Link    | text: Str {
  space       | " "
  comma       | ", "
  semicolon   | "; "
  conjunction | " and "
}

table Ending | text: Str  | is_shared: Bool {
  single     | ", editor" | false
  group      | ", Eds."   | true
  round      | " (Ed.)."  | false
  square     | " [eds.]"  | true
}

type Endings = List<Ending> where 1 <= it.size <= 5

data CreditWord { word: Written, has_note: Bool, link: Link }
data Credit { is_led: Bool, items: List<CreditWord>, last: Written, endings: Endings }

const note_text = "(a, by b; and c)"

// A credit's text, what's left of it without roles and notes, and its notes.
data Draft { text: Text = "", bare: Text = "", notes: List<Note> = [] }

fn Credit.draft(self, start: Int) -> Draft {
  var draft = Draft { text: if @is_led { "Written by " } else { "" } }
  for item in @items {
    draft.text.add(item.word.text)
    if item.has_note {
      note = Note { text: note_text, start: start + draft.text.size + 1 }
      draft.text.add(" {note.text}")
      draft.notes.push(note)
    }

    // A semicolon would end a credit that a leading role starts.
    link = if @is_led and item.link == :semicolon { Link.comma } else { item.link }
    draft.text.add(link.text)
    draft.bare.add(item.word.text + link.text)
  }

  draft.text.add(@last.text)
  draft.bare.add(@last.text)
  draft
}

fn Credit.roles(self, is_last_name: Bool) -> List<Text> {
  leading: List<Text> = if @is_led { ["Written by"] } else { [] }
  leading + @endings
    .filter(ending => ending.is_shared or is_last_name)
    .map(ending => copy ending.text.trim_chars(ascii_set(", ")))
}

// Checks the roles and notes in every reading, and returns the names as they'd be without notes.
fn checked(names: [Name], credit: Credit, draft: Draft, end: Int) -> List<Name> {
  names.map(name => {
    expect name.roles.map(role => role.text) == credit.roles(name.end() == end)

    own = draft.notes.filter(note => name.start < note.start <= name.end() + 1)
    expect name.notes == own.filter(note => not name.is_organization() or note.start > name.end())

    var bare = name
    bare.words.retain(word => {
      not own.any(note => note.start <= word.start < note.start + note.text.size)
    })

    for edit other in bare.other_readings { other.names = checked(other.names, credit, draft, end) }
    bare
  })
}

// The sorting forms in every reading, without the notes that an organization takes in.
fn sort_forms(names: [Name]) -> List<Text> {
  names.flat_map(name => {
    own = if name.is_organization() {
      name.sort_form.replace(" {note_text}", "")
    } else {
      name.sort_form
    }

    [own] + name.other_readings.flat_map(other => sort_forms(other.names))
  })
}

test "each credit is read and sorted as it is alone, with its own roles and notes" (
  imprint: Imprint,
  credits: List<(Credit, Bool)>,
) {
  var byline = "", drafts = List<(Credit, Draft, Int, Int)>()
  for (credit, has_semicolon) in credits {
    start = byline.size
    draft = credit.draft(start)
    byline.add(draft.text)
    drafts.push((credit, draft, start, byline.size))

    // A role without brackets needs a comma after it, even before another role.
    endings = credit.endings.map(ending => ending.text).join("")
    byline.add(endings.replace("editor ", "editor, ").replace("Eds. ", "Eds., "))
    byline.add(if has_semicolon { "; " } else { ", " })
  }

  names = Parser(imprint.conventions()).parse(byline)
  alone = Parser(Conventions {
    ..imprint.conventions(),
    leading_roles: [],
    single_roles: [],
    group_roles: [],
    reads_notes: false,
  })

  for (credit, draft, start, end) in drafts {
    own = names.filter(name => start <= name.start < end)
    expect outline_without_new_note(checked(own, credit, draft, end))
      == outline_without_new_note(alone.parse(draft.bare))
    expect sort_forms(own) == sort_forms(alone.parse(draft.bare))
  }
}

test "each side of an address sorts as it does alone" (imprint: Imprint, sides: List<Credit>) {
  parser = Parser(imprint.conventions())
  drafts = sides.map(side => Credit { ..side, is_led: false }.draft(0))
  expect sort_forms(parser.parse(drafts.map(draft => draft.text).join(" <a@b> ")))
    == drafts.flat_map(draft => sort_forms(parser.parse(draft.bare)))
}
