// Rule 5 in NOTES.md, for where names begin and end. The model here is written from README.md's
// "Where names end" and "Organizations", and uses none of the parser's code.

import personnames { Commas, Conventions, Name, Order, Parser }
import ./helpers { Joint, readings_of, usual }

// What may stand between two marks. A piece is `personal` if it has a title, a suffix or an initial
// with a period. It has `initials` if they keep it from being the family name of an inverted name.
table Piece   | text: Str            | personal: Bool | initials: Bool {
  one_word    | "Okoro"              | false          | false
  two_words   | "Ana Vega"           | false          | false
  particle    | "van Gogh"           | false          | false
  lone_prefix | "de"                 | false          | false
  suffixed    | "Tan Jr."            | true           | false
  titled      | "Dr. Tan"            | true           | false
  initialed   | "J. Smith"           | true           | true
  given_names | "George C."          | true           | true
  short_name  | "Lee KB"             | false          | true
  just_dotted | "B. C."              | true           | true
  suffix      | "Jr."                | true           | false
  short_title | "Prof."              | true           | false
  whole_title | "Sir"                | true           | false
  company     | "Acme Corp"          | false          | false
  lone_group  | "Church"             | false          | false
  short_group | "Inc."               | false          | false
  two_groups  | "Church Inc."        | false          | false
  braced      | `{Barnes and Noble}` | false          | false
}

fn Piece.is_company(self) -> Bool { self is :company | :lone_group | :short_group | :two_groups }
fn Piece.is_affix(self) -> Bool { self is :suffix | :short_title | :whole_title }

// A piece, and what comes before it.
data Item { joint: Joint, piece: Piece, start: Size }
type Run = List<Item>

fn has_company(run: [Item]) -> Bool { run.any(item => item.piece.is_company()) }
fn is_personal(run: [Item]) -> Bool { run.any(item => item.piece.personal) }

// After its commas, a person has titles and suffixes, and at most one piece of given names.
fn may_be_person(run: [Item]) -> Bool {
  given = run[1..].count(item => not item.piece.is_affix())
  run[1..].all(item => item.joint == :comma)
    and (given == 0 or (given == 1 and not run[0].piece.initials))
    and (is_personal(run) or not has_company(run))
}

fn trails(item: Item) -> Bool {
  match item.piece {
    :suffix | :short_title => item.joint == :comma
    :short_group => item.joint != :semicolon
    else => false
  }
}

// The runs that no reading splits.
fn units_of(items: [Item], commas: Commas) -> List<Run> {
  var units = List<Run>()
  for item in items {
    before = if trails(item) { units.pop() else [] } else { [] }
    units.push(before + [item])
  }

  if commas == :within_names { units = with_whole_names(units) }

  var joined = List<Run>()
  for unit in units {
    inverts =
      unit[0].piece == :just_dotted and joined.last() is some(last) and may_be_person(last + unit)
    before = if inverts { joined.pop() else [] } else { [] }
    joined.push(before + unit)
  }

  joined
}

fn with_whole_names(units: [Run]) -> List<Run> {
  var held = List<List<Run>>()
  for unit in units {
    before = if unit[0].joint == :comma { held.pop() else [] } else { [] }
    held.push(before + [unit])
  }

  held.flat_map(group => {
    whole = group.flat_map(unit => unit)
    if has_company(whole) or may_be_person(whole) { [whole] } else { group }
  })
}

// A lone organization word, and then any that are abbreviated or follow a comma.
fn may_end_any_name(run: [Item]) -> Bool {
  run.all(item => item.piece.is_company() and item.piece != :company)
    and run[1..].all(item => item.piece == :short_group or item.joint == :comma)
}

// Whether two or three units may be one name.
fn may_join(units: [Run], commas: Commas) -> Bool {
  whole = units.flat_map(unit => unit)
  if whole[1..].any(item => item.joint == :semicolon) { return false }

  titled = units.count(unit => {
    unit[0].piece is :titled | :short_title | :whole_title
      and not unit.all(item => item.piece.is_affix())
  })

  if commas != :between_names and titled <= 1 and may_be_person(whole) { return true }
  if may_end_any_name(whole[units[0].size..]) { return true }
  has_company(whole) and units.all(unit => {
    (has_company(unit) or not is_personal(unit)) and not (unit is [only] and only.piece == :braced)
  })
}

// The start and end of each name that the conventions allow.
fn allowed(items: [Item], commas: Commas) -> Set<(Int, Int)> {
  units = units_of(items, commas)
  var found = Set<(Int, Int)>()
  for first in 0..units.size {
    for last in first..min(first + 3, units.size) {
      if first < last and not may_join(units[first..=last], commas) { continue }
      ending = units[last][units[last].size - 1]
      found.add((units[first][0].start, ending.start + ending.piece.text.size))
    }
  }

  found
}

fn expect_groupings(parser: Parser, commas: Commas, pieces: [(Joint, Piece)]) {
  var byline = "", items = List<Item>()
  for (joint, piece) in pieces {
    if not items.is_empty() { byline.add(joint.text) }
    items.push(Item { joint, piece, start: byline.size })
    byline.add(piece.text)
  }

  var returned = Set<(Int, Int)>()
  for name in parser.parse(byline).flat_map(with_regrouped) {
    returned.add((name.start, name.end()))

    // Wherever a name is returned, it has each labeling that it has by itself.
    expect readings_of(name) == readings_of(parser.parse_name(name.text))
  }

  expect (byline, returned) == (byline, allowed(items, commas))
}

fn with_regrouped(name: Name) -> List<Name> {
  [name]
    + name.other_readings.filter(other => other.doubt == :grouping).flat_map(other => other.names)
}

test "every grouping that the conventions allow is returned, and no other" (
  order: Order,
  commas: Commas,
  pieces: List<(Joint, Piece)>,
) {
  expect_groupings(Parser(Conventions { ..usual, order, commas }), commas, pieces)
}

test "a long list with only commas has just the groupings that the conventions allow" (
  commas: Commas,
  pieces: List<Piece>,
) {
  expect_groupings(
    Parser(Conventions { ..usual, commas }),
    commas,
    pieces.map(piece => (Joint.comma, piece)),
  )
}

test "every three pieces have just the groupings that the conventions allow" {
  set_time_limit(120s)
  commas = each(Commas.all)
  parser = Parser(Conventions { ..usual, commas })
  (one, two) = (each(Joint.comma, Joint.conjunction), each(Joint.comma, Joint.conjunction))
  for first in Piece.all {
    for second in Piece.all {
      for third in Piece.all {
        expect_groupings(parser, commas, [(:comma, first), (one, second), (two, third)])
      }
    }
  }
}
