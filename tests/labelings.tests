// Rule 5 in NOTES.md, for the parts of one name. The model tries every way to label the words, and
// keeps those that README.md and NOTES.md allow. It uses none of the parser's code.

import personnames { Conventions, Frequency, NotOneName, Order, Parser, Part }
import ./helpers { usual }

type Spelling = name | lower_case | no_lower_case | capitals | letter | dotted | abbreviated

// `listed` is the part that the usual lists give a word.
table Word         | text: Str | form: Spelling | listed: Part? {
  plain            | "Vega"    | :name          | none
  caseless         | "王"      | :no_lower_case | none
  capitals         | "KB"      | :capitals      | none
  letter           | "O"       | :letter        | none
  initials         | "J.R."    | :dotted        | none
  short_title      | "Dr."     | :abbreviated   | :title
  whole_title      | "Dean"    | :name          | :title
  initial_title    | "M."      | :dotted        | :title
  particle         | "de"      | :lower_case    | :particle
  capital_particle | "Van"     | :name          | :particle
  short_suffix     | "Jr."     | :abbreviated   | :suffix
  whole_suffix     | "Junior"  | :name          | :suffix
  initials_suffix  | "M.D."    | :dotted        | :suffix
  capitals_suffix  | "MD"      | :capitals      | :suffix
  numeral          | "V"       | :letter        | :suffix
  company          | "Church"  | :name          | :organization
}

fn Word.is_initials(self) -> Bool { @form is :letter | :dotted }
fn Word.may_be_initials(self) -> Bool { @is_initials() or @form == :capitals }
fn Word.has_lower_case(self) -> Bool { @form is :name | :lower_case | :abbreviated }
fn Word.is_affix(self) -> Bool { @listed == :title or @listed == :suffix }
fn are_all(words: [Word], part: Part) -> Bool { words.all(word => word.listed == part) }
fn is_just(parts: [Part], part: Part) -> Bool { parts.all(each => each == part) }

fn leading(parts: [Part], part: Part) -> Int {
  parts.find_where(each => each != part) else parts.size
}

// Any word may be a given or a family name. It has another part only if it's listed.
fn candidates(words: [Word]) -> List<List<Part>> {
  var found: List<List<Part>> = [[]]
  for word in words {
    var choices: List<Part> = [:given, :family]
    if word.listed is some(part) and part != :organization { choices.push(part) }
    found = found.flat_map(parts => choices.map(part => parts + [part]))
  }

  found
}

// A family name, after the particles that it starts with.
fn is_family(words: [Word], parts: [Part]) -> Bool {
  particles = leading(parts, :particle)
  particles < words.size
    and is_just(parts[particles..], :family)
    and (particles == words.size - 1 or words[particles].listed != :particle)
}

// Given names after the family name, with any particles at either end.
fn is_given(words: [Word], parts: [Part]) -> Bool {
  listed = words.map(word => word.listed else :given)
  end = words.size - leading(listed.reversed(), :particle)
  start = min(leading(listed, :particle), end)
  are_particles(words[..start], parts[..start])
    and is_just(parts[start..end], :given)
    and are_particles(words[end..], parts[end..])
}

// They may be given names if they start with a capital.
fn are_particles(words: [Word], parts: [Part]) -> Bool {
  is_just(parts, :particle) or (is_just(parts, :given) and words[0].form == :name)
}

// Whether the word at `word`, with any particles before it, starts at `start`. The first is left
// out.
fn starts_at(words: [Word], word: Int, start: Int) -> Bool {
  1 <= start <= word
    and are_all(words[start..word], :particle)
    and (start == 1 or words[start - 1].listed != :particle)
}

fn is_given_first(words: [Word], parts: [Part], doubles: Frequency) -> Bool {
  start = leading(parts, :given)
  last = words.size - 1
  if not is_family(words[start..], parts[start..]) { return false }
  if start == 0 { return words[0].listed == :particle }
  if words[0] == :particle { return false }

  is_first_particle =
    start < last and words[1..].find_where(word => word.listed == :particle) == start - 1
  follows_name =
    start == last and words[last - 1] == :capital_particle and starts_at(words, last, last - 1)
  is_double = doubles != :never and any other in 1..last {
    starts_at(words, last, other + 1)
      and starts_at(words, other, start)
      and not words[other].is_initials()
  }

  starts_at(words, last, start) or is_first_particle or follows_name or is_double
}

fn is_family_first(words: [Word], parts: [Part], doubles: Frequency) -> Bool {
  end = (parts.find_last_where(part => part == :family) else return false) + 1
  if not (is_family(words[..end], parts[..end]) and is_given(words[end..], parts[end..])) {
    return false
  }

  if end == 1 { return words[0] != :particle }

  names = words[..end].count(word => word.listed != :particle)
  if words[end - 1].listed == :particle { return names == 0 and end == words.size }
  second = words[leading(parts, :particle) + 1..end]
  names == 1
    or (names == 2
      and doubles != :never
      and not second[0].is_initials()
      and not are_all(words[end..], :particle))
}

// The words, with the capitals of "de KB" or "de O" taken for longer ones, which have no lower case
// and aren't initials.
fn with_longer_capitals(words: [Word]) -> List<Word> {
  List.filled_by(words.size, at => {
    follows_particles = at > 0 and words[..at].all(word => word == :particle)
    if follows_particles and words[at] is :capitals | :letter { Word.caseless } else { words[at] }
  })
}

// Where the initials of "Smith J. A." start. With no lower case, "KB" doesn't count as the first.
fn initials_start(written: [Word]) -> Size? {
  words = with_longer_capitals(written)
  is_mixed_case = words.any(word => word.has_lower_case())
  start =
    try words.find_where(word => word.is_initials() or (is_mixed_case and word.may_be_initials()))
  if start > 0 and words[start..].all(word => word.may_be_initials()) { start } else { none }
}

// The conventions that the model follows, besides the usual lists.
data Model { order: Order, doubles: Frequency }

fn Model.is_in_order(self, words: [Word], parts: [Part]) -> Bool {
  if words.size == 1 { return parts == [:family] }

  given_first = is_given_first(words, parts, @doubles)
  if words[0].form == :dotted { return given_first }
  match @order {
    :given_first => given_first
      or (initials_start(words) is some(at)
        and is_family(words[..at], parts[..at])
        and is_just(parts[at..], :given))
    :family_first =>
      is_family_first(words, parts, @doubles) or (given_first and words[0].is_initials())
  }
}

// A family name starts with an initial that has a period only if there's no other way.
fn Model.is_core(self, words: [Word], parts: [Part]) -> Bool {
  @is_in_order(words, parts)
    and (not starts_dotted(words, parts) or candidates(words).all(other => {
      not @is_in_order(words, other) or starts_dotted(words, other)
    }))
}

fn starts_dotted(words: [Word], parts: [Part]) -> Bool {
  parts.find(:family) is some(at) and words[at].form == :dotted
}

// Where a piece starts and ends without its titles and suffixes. A word is always left, which is
// "Dean" in "Dean Jr.".
fn core_of(words: [Word]) -> (Int, Int) {
  var start = 0, end = words.size
  while start + 1 < end and words[start].listed == :title { start += 1 }
  if start > 0 and words[start - 1].form == :name and are_all(words[start..], :suffix) {
    start -= 1
  }

  while start + 1 < end and words[end - 1].listed == :suffix { end -= 1 }
  (start, end)
}

fn lacks_given(words: [Word]) -> Bool {
  (start, end) = core_of(words)
  are_all(words[start..end - 1], :particle)
}

// Whether it lacks a given name, or has nothing but initials.
fn is_incomplete(words: [Word]) -> Bool {
  (start, end) = core_of(words)
  lacks_given(words) or words[start..end].all(word => word.is_initials())
}

// Whether the first `count` of some titles or suffixes, from the name outward, may be part of it.
// That's one initial or a whole row of them, and then one word if the name `needs_word`.
fn may_be_names(affixes: [Word], count: Int, needs_word: Bool) -> Bool {
  if count == 0 { return true }
  if count < 0 or not affixes[..count - 1].all(word => word.is_initials()) { return false }

  last = affixes[count - 1]
  if not last.is_initials() { return needs_word and last.form != :abbreviated }
  count == 1 or count == affixes.size or not affixes[count].is_initials()
}

// Whether the titles lead, the suffixes trail, and `is_inside` holds of the rest.
fn has_edges(
  words: [Word],
  parts: [Part],
  needs_word: Bool,
  is_inside: fn([Word], [Part]) -> Bool,
) -> Bool {
  (start, end) = core_of(words)
  first = leading(parts, :title)
  stop = parts.size - leading(parts.reversed(), :suffix)
  may_be_names(words[..start].reversed(), start - first, needs_word)
    and may_be_names(words[end..], stop - end, needs_word)
    and is_inside(words[first..stop], parts[first..stop])
}

fn are_affixes(words: [Word], parts: [Part]) -> Bool {
  every at, word in words { word.is_affix() and word.listed == parts[at] }
}

fn Model.is_direct(self, words: [Word], parts: [Part]) -> Bool {
  if not is_incomplete(words) and parts[core_of(words).1..].has(:family) { return false }

  are_affixes(words, parts)
    or has_edges(words, parts, is_incomplete(words), (core, inside) => @is_core(core, inside))
}

// Whether what's listed may be the given names of `head`, as in "Smith, MD" and "Ana Vega, M.D.".
fn may_be_given(piece: [Word], head: [Word]) -> Bool {
  piece.all(word => word.is_initials())
    or (piece is [only]
      and (only.form == :name or (only.form != :abbreviated and lacks_given(head))))
}

// Whether the piece starts with such words, which have only suffixes and particles in lower case
// after them, and has no more titles than they may have by themselves.
fn starts_with_given(words: [Word], parts: [Part], head: [Word]) -> Bool {
  first = leading(parts, :title)
  stop = parts.size - leading(parts.reversed(), :suffix)
  suffixes = leading(words.map(word => word.listed else :given).reversed(), :suffix)
  first < stop and is_given(words[first..stop], parts[first..stop]) and any size in 1..words.size {
    (start, _) = core_of(words[..size])
    end = max(words.size - suffixes, start + 1)
    words[..size].all(word => word.is_affix())
      and may_be_given(words[..size], head)
      and words[size..].all(word => word.listed == :suffix or word == :particle)
      and may_be_names(words[..start].reversed(), start - first, false)
      and may_be_names(words[end..], stop - end, false)
  }
}

fn is_before_comma(words: [Word], parts: [Part]) -> Bool {
  (start, end) = core_of(words)
  core = with_longer_capitals(words[start..end])
  has_initials = initials_start(core) is not none
    or core.any(word => word.form == :dotted or (core.size > 1 and word.is_initials()))
  is_just(parts[..start], :title)
    and is_family(core, parts[start..end])
    and is_just(parts[end..], :suffix)
    and not has_initials
}

// `starts` has the start of each piece between commas, and then the end of the last.
fn Model.is_person(self, words: [Word], parts: [Part], starts: [Int]) -> Bool {
  head = words[..starts[1]]
  if are_affixes(words[head.size..], parts[head.size..]) {
    return @is_direct(head, parts[..head.size])
  }

  is_before_comma(head, parts[..head.size]) and any piece in 1..starts.size - 1 {
    (start, end) = (starts[piece], starts[piece + 1])
    given = words[start..end]
    is_whole = has_edges(given, parts[start..end], false, is_given)
      and (not given.all(word => word.is_affix()) or (piece == 1 and may_be_given(given, head)))
    are_affixes(words[head.size..start], parts[head.size..start])
      and are_affixes(words[end..], parts[end..])
      and (is_whole or (piece == 1 and starts_with_given(given, parts[start..end], head)))
  }
}

// Whether the given names are a spelled-out title and then initials, as in "Dean J.R. Vega", and
// the name may be read with that word as its title.
fn Model.has_title_as_given(self, words: [Word], parts: [Part], starts: [Int]) -> Bool {
  at = parts.find(:given) else return false
  initials = words[at + 1..][..leading(parts[at + 1..], :given)]
  words[at] == :whole_title
    and initials.size > 0
    and not starts.has(at + 1)
    and initials.all(word => word.may_be_initials())
    and @is_person(words, parts[..at] + [Part.title] + parts[at + 1..], starts)
}

// Whether the parts are those of a short name's person.
fn is_short(words: [Word], parts: [Part]) -> Bool {
  at = leading(parts, :particle) + 1
  at < words.size
    and parts[at - 1..=at] == [:family, :given]
    and is_just(parts[at + 1..], :suffix)
    and words[at - 1].form is :name | :lower_case
    and with_longer_capitals(words)[at].form is :capitals | :letter
    and (words[0].listed != :title or words[1].listed == :suffix)
}

fn Model.allowed(self, words: [Word], starts: [Int]) -> Set<List<Part>> {
  all = candidates(words)
  var found = Set.of(all.filter(parts => starts.size == 2 and is_short(words, parts)))
  if starts.size == 2 and words == [:plain, :plain, :capitals_suffix] and @doubles != :never {
    found.add([:family, :family, :given])
  }

  is_personal = not found.is_empty() or words.any(word => word.is_affix() or word.form == :dotted)
  if words.has(:company) { found.add(List.filled(words.size, Part.organization)) }
  if is_personal or not words.has(:company) {
    found.extend(all.filter(parts => @is_person(words, parts, starts)))
    found.extend(all.filter(parts => @has_title_as_given(words, parts, starts)))
  }

  found
}

fn Model.parser(self) -> Parser {
  Parser(Conventions { ..usual, order: @order, double_family_names: @doubles })
}

// Each item is a word, and whether a comma comes before it.
fn expect_labelings(model: Model, parser: Parser, items: [(Bool, Word)]) {
  var text = "", starts = List<Int>()
  for at, (has_comma, word) in items {
    if at > 0 {
      text.add(if has_comma { ", " } else { " " })
    }

    if at == 0 or has_comma { starts.push(at) }
    text.add(word.text)
  }

  allowed = model.allowed(items.map(item => item.1), starts + [items.size])
  if allowed.is_empty() {
    expect parser.parse_name(text) fails NotOneName {}
    return
  }

  name = parser.parse_name(text)
  readings = [name] + name.other_readings.flat_map(other => other.names)
  returned = readings.map(reading => reading.words.map(word => word.part))
  expect (text, Set.of(returned)) == (text, allowed) and returned.size == allowed.size
}

type Items = List<(Bool, Word)> where 1 <= it.size <= 7
type Words = List<Word> where 1 <= it.size <= 7

test "every labeling that the conventions allow is returned, and no other" (
  model: Model,
  items: Items,
) {
  expect_labelings(model, model.parser(), items)
}

test "a long name with one comma at most has just the labelings that are allowed" (
  model: Model,
  words: Words,
  comma: u8,
) {
  expect_labelings(
    model,
    model.parser(),
    List.filled_by(words.size, at => (at == comma, words[at])),
  )
}

test "every three words have just the labelings that the conventions allow" {
  set_time_limit(120s)
  model = Model { order: each(Order.all), doubles: :possible }
  parser = model.parser()
  (one, two) = (each(false, true), each(false, true))
  for first in Word.all {
    for second in Word.all {
      for third in Word.all {
        expect_labelings(model, parser, [(false, first), (one, second), (two, third)])
      }
    }
  }
}

test "every five names, particles and initials have just the labelings that are allowed" {
  set_time_limit(120s)
  model = Model { order: each(Order.all), doubles: each(Frequency.all) }
  parser = model.parser()
  var names: List<List<(Bool, Word)>> = [[]]
  for _ in 0..5 {
    names = names.flat_map(
      items => [Word.plain, :particle, :capital_particle, :initials].map(
        word => items + [(false, word)]
      )
    )
    for items in names { expect_labelings(model, parser, items) }
  }
}
