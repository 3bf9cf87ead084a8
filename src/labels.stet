// Finds each way to read some terms as one name, by giving every term a part.

import ./conventions { Conventions }
import ./division { Division }
import ./name { Name, Part }
import ./short_names { ShortName, has_initials_at, is_short_name }
import ./spelling
import ./terms { Term }

// It has one part for each term.
pub data Labeling { parts: List<Part>, is_inverted: Bool = false }

// The parts of each labeling, in the order for terms that are known to be a whole name. That lets
// a short name's capitals be given names first.
pub fn readings(terms: [Term], conventions: Conventions) -> List<List<Part>> {
  require terms.size > 0
  claim result.size == labelings(terms, conventions).size
  claim result.all(parts => parts.size == terms.size)
  claim every parts in result { name.is_unmixed(parts) }
  claim if terms is [only] and not only.listed.separator {
    result.size > 0 and result[0][0] is :family | :organization
  }

  claim every at in 1..terms.size {
    if is_short_name(terms, at) {
      any parts in result { has_initials_at(parts, at) }
    }
  }

  var found = labelings(terms, conventions).map(labeling => labeling.parts)
  if ShortName.of(terms) is some(short) and not short.is_numbered {
    found.sort_by(parts => not (parts.has(:organization) or parts == short.parts))
  }

  found
}

// The likeliest comes first, for terms that may yet be half of a name, as "Okoro JR" is of
// "Okoro JR, Ben Carl". There are none if the terms can't be one name.
pub fn labelings(terms: [Term], conventions: Conventions) -> List<Labeling> {
  require terms.size > 0
  claim result.all(labeling => labeling.parts.size == terms.size)
  claim every labeling in result { name.is_unmixed(labeling.parts) }
  claim if is_plain_name(terms) { result.size > 0 }
  claim if terms.size == 1 and result.size > 0 { result[0].parts[0] is :family | :organization }
  claim every at in 1..terms.size {
    if is_short_name(terms, at) {
      any labeling in result { has_initials_at(labeling.parts, at) }
    }
  }

  if terms[1..].any(term => term.gap == :semicolon) { return [] }

  short = ShortName.of(terms)
  var found = List<Labeling>()
  if terms.any(term => term.listed.organization_word) {
    found.push(Labeling { parts: List.filled(terms.size, Part.organization) })

    // "Dr. Charlotte Church" and "Church GM" may be people all the same.
    if short is none and not terms.any(is_personal) { return found }
  }

  if terms.any(term => term.listed.separator) { return found }
  people = as_person(terms, conventions)
  for labeling in people { found.push_unique(labeling) }
  for labeling in people {
    if with_title_as_given(terms, labeling) is some(other) { found.push_unique(other) }
  }

  if conventions.double_family_names != :never and short_names.is_double_with_initials(terms) {
    found.push_unique(Labeling { parts: [:family, :family, :given] })
  }

  if short is some(person) { found.push_unique(Labeling { parts: person.parts }) }
  found
}

// Whether a term suggests a person. It may be an organization word too, as "S.A." is.
pub fn is_personal(term: Term) -> Bool { is_affix(term) or spelling.is_dotted_initials(term.text) }

// The commas cut a name into pieces. After the first, one piece may hold given names, which inverts
// the name. All the others have to be titles or suffixes.
fn as_person(terms: [Term], conventions: Conventions) -> List<Labeling> {
  require terms.size > 0
  claim result.all(labeling => labeling.parts.size == terms.size)
  claim every labeling in result { name.is_person(labeling.parts) }
  claim if has_only_trailers(terms) { result.size > 0 }
  claim if terms.size == 1 { result[0].parts[0] == :family }

  (head, tail) = cut_at_comma(terms)
  found = as_listed(head, tail, conventions)
  (inverted, given) = inverted_at_affix(head, tail) else return found
  others = given.edges.flat_map(edges => inverted.labelings(edges))
  if given.is_likely { others + found } else { found + others }
}

// The first piece, and all the rest.
fn cut_at_comma(terms: [Term]) -> ([Term], [Term]) {
  require terms.size > 0

  end = piece_end(terms, 0)
  (terms[..end], terms[end..])
}

// The labelings in which only a word that's no title or suffix inverts the name.
fn as_listed(head: [Term], tail: [Term], conventions: Conventions) -> List<Labeling> {
  require head.size > 0
  proved require tail.is_empty() or tail[0].gap != :space
  claim result.all(labeling => labeling.parts.size == head.size + tail.size)
  claim every labeling in result { name.is_person(labeling.parts) }

  at = tail.find_where(term => not is_affix(term)) else {
    trailers = as_affixes(tail)
    return as_direct(head, conventions).map(parts => Labeling { parts: parts + trailers })
  }

  given_start = tail[..at + 1].find_last_where(term => term.gap != :space) else never
  inverted = Inverted.of(head, tail, given_start) else return []
  inverted.labelings(Edges.of(inverted.given))
}

// Whether the terms may be a person whose given name spells a title or a suffix, and directly
// follows the first comma, as in "Berg, Dean van der".
pub fn may_invert_at_affix(terms: [Term]) -> Bool {
  require terms.size > 0

  (head, tail) = cut_at_comma(terms)
  inverted_at_affix(head, tail) is not none
}

fn inverted_at_affix(head: [Term], tail: [Term]) -> (Inverted, AfterComma)? {
  require head.size > 0
  claim if result is some((inverted, given)) {
    inverted.size() == head.size + tail.size
      and tail.size > 0
      and every edges in given.edges { edges.titles + edges.suffixes < inverted.given.size }
  }

  if tail.is_empty() { return none }
  given = try as_name_after_comma(head, tail[..piece_end(tail, 0)])
  (try Inverted.of(head, tail, 0), given)
}

// How the piece after a name's first comma may have its given names, though it starts with a title
// or a suffix.
pub data AfterComma {
  // Each way to leave some of those words in the piece's core.
  edges: List<Edges>,

  // Whether they're given names first, as in "Martin, Dean" but not "Smith, MD".
  is_likely: Bool,
}

// `head` is what comes before that comma.
pub fn as_name_after_comma(head: [Term], piece: [Term]) -> AfterComma? {
  require head.size > 0, piece.size > 0
  claim if result is some(given) {
    every edges in given.edges { edges.titles + edges.suffixes < piece.size }
  }

  if not is_affix(piece[0]) { return none }

  // The words are judged without the suffixes and particles after them.
  last =
    piece.find_last_where(term => not (term.listed.suffix or is_lower_case_particle(term))) else 0
  words = piece[..last + 1]
  if not words.all(is_affix) { return none }

  word = words[0].text
  head_edges = Edges.of(head)
  lacks_given = division.is_lone_family(head_edges.core(head))
  looks_given = words.all(term => spelling.is_initials(term.text))
    or (words.size == 1
      and spelling.is_written_as_name(word)
      and not spelling.is_abbreviation(word))

  if not (looks_given or (lacks_given and words.size == 1 and may_be_name(word))) { return none }

  // The piece has only the titles that they have by themselves, so "Dean van der" has none.
  var edges: List<Edges> = [Edges.with_titles(piece, Edges.of(words).titles)]

  // A longer row of initials may be the given names too, as "M. V." is in "Smith, M. V. Jr.".
  row = piece.find_where(term => not (is_affix(term) and spelling.is_initials(term.text)))
    else piece.size
  if row > words.size {
    edges.push(Edges.with_titles(piece, Edges.of(piece[..row]).titles))
  }

  AfterComma { edges, is_likely: looks_given and lacks_given and head_edges.titles == 0 }
}

fn is_lower_case_particle(term: Term) -> Bool {
  term.listed.particle and spelling.is_in_lower_case(term.text)
}

// A title may be the first name if the given names after it are all initials, as in
// "Dean R. Koontz". One that's an initial itself is left to `kept_counts`.
fn with_title_as_given(terms: [Term], labeling: Labeling) -> Labeling? {
  require labeling.parts.size == terms.size
  claim if result is some(other) {
    other.parts.size == terms.size
      and (name.is_person(other.parts) or not name.is_person(labeling.parts))
  }

  start = try labeling.parts.find(:given)
  if start == 0 or labeling.parts[start - 1] != :title or terms[start].gap != :space { return none }

  title = terms[start - 1].text
  if spelling.is_initials(title) or not may_be_name(title) { return none }

  is_mixed_case = terms.any(term => spelling.has_lower_case(term.text))
  for at, part in labeling.parts {
    if part == :given and not spelling.counts_as_initials(terms[at].text, is_mixed_case) {
      return none
    }
  }

  var parts = labeling.parts
  parts[start - 1] = :given
  Labeling { ..labeling, parts }
}

// Where the piece that starts at `start` ends.
pub fn piece_end(terms: [Term], start: Size) -> Size {
  require start < terms.size
  claim start < result <= terms.size
  claim result == terms.size or terms[result].gap != :space
  claim every at in start + 1..result { terms[at].gap == :space }

  after = terms[start + 1..]
  start + 1 + (after.find_where(term => term.gap != :space) else after.size)
}

// A name such as "Okoro, Jr., Ben, PhD". It has the parts of its first piece, the piece that has
// its given names, and the titles and suffixes on each side of that.
type Inverted { family: List<Part>, before: [Term], given: [Term], after: [Term] }
  claim @given.size > 0 and name.is_person(@family)

// It's none if the piece of the tail that starts at `given_start` can't invert the name.
fn Inverted.of(head: [Term], tail: [Term], given_start: Size) -> Inverted? {
  require head.size > 0, given_start < tail.size
  claim if result is some(inverted) {
    inverted.size() == head.size + tail.size
      and inverted.given.size == piece_end(tail, given_start) - given_start
  }

  given_end = piece_end(tail, given_start)
  after = tail[given_end..]
  if not after.all(is_affix) { return none }

  family = try family_piece(head)
  Inverted { family, before: tail[..given_start], given: tail[given_start..given_end], after }
}

// `edges` are those of the piece with the given names.
fn Inverted.labelings(self, edges: Edges) -> List<Labeling> {
  require edges.titles + edges.suffixes < @given.size
  claim every labeling in result { labeling.parts.size == @size() }
  claim every labeling in result { name.is_person(labeling.parts) }

  given_piece(@given, edges).map(given => Labeling {
    parts: @family + as_affixes(@before) + given + as_affixes(@after),
    is_inverted: true,
  })
}

// What comes before an inverting comma. It's none if there are initials, as in "J. Smith, K. Lee".
fn family_piece(terms: [Term]) -> List<Part>? {
  require terms.size > 0
  claim if result is some(parts) { parts.size == terms.size and name.is_person(parts) }

  edges = Edges.of(terms)
  core = edges.core(terms)
  if core.any(term => spelling.is_dotted_initials(term.text)) { return none }

  // A letter without a period may be a whole family name, or a particle as in "Ó Briain".
  has_letter = core[division.earliest_initials(core)..].any(
    term => spelling.is_initials(term.text) and not term.listed.particle
  )
  if core.size > 1 and has_letter { return none }
  if not division.initials_last(core).is_empty() { return none }
  edges.around(division.as_family(core))
}

// What comes after an inverting comma.
fn given_piece(terms: [Term], edges: Edges) -> List<List<Part>> {
  require edges.titles + edges.suffixes < terms.size
  claim result.all(parts => parts.size == terms.size)
  claim every parts in result { name.is_person(parts) }

  edges.choices(terms, is_incomplete: false).flat_map(choice => {
    division.as_given(choice.core(terms)).map(core => choice.around(core))
  })
}

// A name with no comma, such as "Dr. Ana de la Vega".
fn as_direct(terms: [Term], conventions: Conventions) -> List<List<Part>> {
  require terms.size > 0
  claim result.size > 0 and result.all(parts => parts.size == terms.size)
  claim every parts in result { name.is_person(parts) }
  claim if terms.size == 1 { result[0][0] == :family }

  edges = Edges.of(terms)
  is_incomplete = division.is_lone_family(edges.core(terms))
    or edges.core(terms).all(term => spelling.is_initials(term.text))

  var found = division.divisions(edges.core(terms), conventions).map(core => edges.around(core))
  for choice in edges.choices(terms, is_incomplete)[1..] {
    for core in division.divisions(choice.core(terms), conventions) {
      // A suffix that's only doubted as an initial is no family name, as in "J. Smith V".
      if is_incomplete or not core.last_items(edges.suffixes - choice.suffixes).has(:family) {
        found.push(choice.around(core))
      }
    }
  }

  // The "Mr." of "Mr. and Mrs. Okoro" is a single word, but it may be no name at all.
  if terms.all(is_affix) { found.push(as_affixes(terms)) }
  found
}

fn as_affixes(terms: [Term]) -> List<Part> {
  claim result.size == terms.size and name.is_person(result)

  terms.map(term => if term.listed.suffix { Part.suffix } else { Part.title })
}

// Whether a term is a title or a suffix.
pub fn is_affix(term: Term) -> Bool { term.listed.title or term.listed.suffix }

// Whether a title or a suffix could also be part of a name, as "Dean" and "MD" could.
pub fn may_be_name(word: Str) -> Bool {
  spelling.may_be_initials(word) or not spelling.is_abbreviation(word)
}

// How many titles a run of terms starts with, and how many suffixes it ends with.
data Edges { titles: Size, suffixes: Size }

// Takes as many as it can, but leaves at least one term for the core.
fn Edges.of(terms: [Term]) -> Edges {
  require terms.size > 0
  claim result.titles + result.suffixes < terms.size

  last = terms.size - 1
  var titles = terms[..last].find_where(term => not term.listed.title) else last

  // In "King Jr.", it's the title and not the suffix that has to be the name.
  is_rest_suffixes = terms[titles..].all(term => term.listed.suffix)
  if titles > 0 and is_rest_suffixes and not spelling.is_abbreviation(terms[titles - 1].text) {
    titles -= 1
  }

  Edges.with_titles(terms, titles)
}

fn Edges.with_titles(terms: [Term], titles: Size) -> Edges {
  require titles < terms.size
  claim result.titles + result.suffixes < terms.size

  var end = terms.size
  while end > titles + 1 and terms[end - 1].listed.suffix { end -= 1 }
  Edges { titles, suffixes: terms.size - end }
}

// These edges, and then those that give the innermost titles or suffixes back to the core.
fn Edges.choices(self, terms: [Term], is_incomplete: Bool) -> List<Edges> {
  require @titles + @suffixes < terms.size
  claim result.size > 0
  claim every edges in result { edges.titles <= @titles and edges.suffixes <= @suffixes }

  titles = kept_counts(terms[..@titles].reversed(), is_incomplete)
  kept_counts(terms.last_items(@suffixes), is_incomplete)
    .flat_map(suffixes => { titles.map(count => Edges { titles: count, suffixes }) })
}

// How many of a run of titles or suffixes may stay so, given the innermost first. That one may be
// an initial, and so may all the initials in a row, as in "M. M. Smith". The counts in between are
// left out, or a long name's readings would grow faster than it does.
fn kept_counts(affixes: [Term], is_incomplete: Bool) -> List<Size> {
  claim result.size > 0 and result.all(count => count <= affixes.size)

  var counts: List<Size> = [affixes.size]
  initials = affixes.find_where(term => not spelling.is_initials(term.text)) else affixes.size
  if initials > 0 { counts.push(affixes.size - 1) }
  if initials > 1 { counts.push(affixes.size - initials) }

  // The word beyond any initials may be the name that the core lacks, as in "Dean M. Smith".
  if is_incomplete and affixes.get(initials) is some(term) and may_be_name(term.text) {
    counts.push(affixes.size - initials - 1)
  }

  counts
}

fn Edges.core(self, terms: [Term]) -> [Term] {
  from terms
  require @titles + @suffixes < terms.size

  terms[@titles..terms.size - @suffixes]
}

fn Edges.around(self, core: Division) -> List<Part> {
  List.filled(@titles, Part.title) + core + List.filled(@suffixes, Part.suffix)
}

// The claims are written in terms of these definitions, which are never compiled.

spec fn Inverted.size(self) -> Int { @family.size + @before.size + @given.size + @after.size }

pub spec fn has_labeling(terms: [Term], conventions: Conventions) -> Bool {
  terms.size > 0 and if labelings(terms, conventions) returns found { found.size > 0 }
}

// Whether the name has each of the terms' readings, in order.
pub spec fn is_labeled(found: Name, terms: [Term], conventions: Conventions) -> Bool {
  terms.size > 0 and name.has_readings(found, readings(terms, conventions))
}

// Whether the terms are an organization, or a person with only titles and suffixes after any comma.
pub spec fn is_plain_name(terms: [Term]) -> Bool {
  terms.size > 0
    and (every at in 1..terms.size { terms[at].gap != :semicolon })
    and ((any term in terms { term.listed.organization_word })
      or (has_only_trailers(terms) and every term in terms { not term.listed.separator }))
}

spec fn has_only_trailers(terms: [Term]) -> Bool {
  every comma in 1..terms.size {
    every at in comma..terms.size { terms[comma].gap == :space or is_affix(terms[at]) }
  }
}
