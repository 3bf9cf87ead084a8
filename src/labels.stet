// Finds each way to read some terms as one name, by giving every term a part.

import ./affixes { AfterComma, Edges, is_affix }
import ./conventions { Conventions }
import ./division
import ./name { Name, Part }
import ./short_names { ShortName, has_initials_at, is_short_name }
import ./spelling
import ./terms { Term }

// It has one part for each term.
pub data Labeling { parts: List<Part>, is_inverted: Bool = false }

// The parts of each labeling, in the order for terms that are known to be a whole name. That lets
// a short name's capitals be given names first.
pub fn readings(terms: [Term], conventions: Conventions) -> List<List<Part>> {
  require terms.size > 0
  claim result.size == labelings(terms, conventions).size
  claim result.all(parts => parts.size == terms.size)
  claim every parts in result { name.is_unmixed(parts) }
  claim if terms is [only] and not only.listed.separator {
    result.size > 0 and result[0][0] is :family | :organization
  }

  claim every at in 1..terms.size {
    if is_short_name(terms, at) {
      any parts in result { has_initials_at(parts, at) }
    }
  }

  var found = labelings(terms, conventions).map(labeling => labeling.parts)
  if ShortName.of(terms) is some(short) and not short.is_numbered {
    found.sort_by(parts => not (parts.has(:organization) or parts == short.parts))
  }

  found
}

// The likeliest comes first, for terms that may yet be half of a name, as "Okoro JR" is of
// "Okoro JR, Ben Carl". There are none if the terms can't be one name.
pub fn labelings(terms: [Term], conventions: Conventions) -> List<Labeling> {
  require terms.size > 0
  claim result.all(labeling => labeling.parts.size == terms.size)
  claim every labeling in result { name.is_unmixed(labeling.parts) }
  claim if is_plain_name(terms) { result.size > 0 }
  claim if terms.size == 1 and result.size > 0 { result[0].parts[0] is :family | :organization }
  claim every at in 1..terms.size {
    if is_short_name(terms, at) {
      any labeling in result { has_initials_at(labeling.parts, at) }
    }
  }

  if terms[1..].any(term => term.gap == :semicolon) { return [] }

  short = ShortName.of(terms)
  var found = List<Labeling>()
  if terms.any(term => term.listed.organization_word) {
    found.push(Labeling { parts: List.filled(terms.size, Part.organization) })

    // "Dr. Charlotte Church" and "Church GM" may be people all the same.
    if short is none and not terms.any(is_personal) { return found }
  }

  if terms.any(term => term.listed.separator) { return found }
  people = as_person(terms, conventions)
  for labeling in people { found.push_unique(labeling) }
  for labeling in people {
    if affixes.as_name_before_initials(terms, labeling.parts) is some(parts) {
      found.push_unique(Labeling { ..labeling, parts })
    }
  }

  if conventions.double_family_names != :never and short_names.is_double_with_initials(terms) {
    found.push_unique(Labeling { parts: [:family, :family, :given] })
  }

  if short is some(person) { found.push_unique(Labeling { parts: person.parts }) }
  found
}

// Whether a term suggests a person. It may be an organization word too, as "S.A." is.
pub fn is_personal(term: Term) -> Bool { is_affix(term) or spelling.is_dotted_initials(term.text) }

// The commas cut a name into pieces. After the first, one piece may hold given names, which inverts
// the name. All the others have to be titles or suffixes.
fn as_person(terms: [Term], conventions: Conventions) -> List<Labeling> {
  require terms.size > 0
  claim result.all(labeling => labeling.parts.size == terms.size)
  claim every labeling in result { name.is_person(labeling.parts) }
  claim if has_only_trailers(terms) { result.size > 0 }
  claim if terms.size == 1 { result[0].parts[0] == :family }

  (head, tail) = cut_at_comma(terms)
  found = as_listed(head, tail, conventions)
  (inverted, given) = inverted_at_affix(head, tail) else return found
  others = given.edges.flat_map(edges => inverted.labelings(edges))
  if given.is_likely { others + found } else { found + others }
}

// The first piece, and all the rest.
fn cut_at_comma(terms: [Term]) -> ([Term], [Term]) {
  require terms.size > 0

  end = piece_end(terms, 0)
  (terms[..end], terms[end..])
}

// The labelings in which only a word that's no title or suffix inverts the name.
fn as_listed(head: [Term], tail: [Term], conventions: Conventions) -> List<Labeling> {
  require head.size > 0
  proved require tail.is_empty() or tail[0].gap != :space
  claim result.all(labeling => labeling.parts.size == head.size + tail.size)
  claim every labeling in result { name.is_person(labeling.parts) }

  at = tail.find_where(term => not is_affix(term)) else {
    trailers = as_affixes(tail)
    return as_direct(head, conventions).map(parts => Labeling { parts: parts + trailers })
  }

  given_start = tail[..at + 1].find_last_where(term => term.gap != :space) else never
  inverted = Inverted.of(head, tail, given_start) else return []
  inverted.labelings(Edges.of(inverted.given))
}

// Whether the terms may be a person whose given name spells a title or a suffix, and directly
// follows the first comma, as in "Berg, Dean van der".
pub fn may_invert_at_affix(terms: [Term]) -> Bool {
  require terms.size > 0

  (head, tail) = cut_at_comma(terms)
  inverted_at_affix(head, tail) is not none
}

fn inverted_at_affix(head: [Term], tail: [Term]) -> (Inverted, AfterComma)? {
  require head.size > 0
  claim if result is some((inverted, given)) {
    inverted.size() == head.size + tail.size
      and tail.size > 0
      and every edges in given.edges { edges.titles + edges.suffixes < inverted.given.size }
  }

  if tail.is_empty() { return none }
  given = try affixes.as_name_after_comma(head, tail[..piece_end(tail, 0)])
  (try Inverted.of(head, tail, 0), given)
}

// Where the piece that starts at `start` ends.
pub fn piece_end(terms: [Term], start: Size) -> Size {
  require start < terms.size
  claim start < result <= terms.size
  claim result == terms.size or terms[result].gap != :space
  claim every at in start + 1..result { terms[at].gap == :space }

  after = terms[start + 1..]
  start + 1 + (after.find_where(term => term.gap != :space) else after.size)
}

// A name such as "Okoro, Jr., Ben, PhD". It has the parts of its first piece, the piece that has
// its given names, and the titles and suffixes on each side of that.
type Inverted { family: List<Part>, before: [Term], given: [Term], after: [Term] }
  claim @given.size > 0 and name.is_person(@family)

// It's none if the piece of the tail that starts at `given_start` can't invert the name.
fn Inverted.of(head: [Term], tail: [Term], given_start: Size) -> Inverted? {
  require head.size > 0, given_start < tail.size
  claim if result is some(inverted) {
    inverted.size() == head.size + tail.size
      and inverted.given.size == piece_end(tail, given_start) - given_start
  }

  given_end = piece_end(tail, given_start)
  after = tail[given_end..]
  if not after.all(is_affix) { return none }

  family = try family_piece(head)
  Inverted { family, before: tail[..given_start], given: tail[given_start..given_end], after }
}

// `edges` are those of the piece with the given names.
fn Inverted.labelings(self, edges: Edges) -> List<Labeling> {
  require edges.titles + edges.suffixes < @given.size
  claim every labeling in result { labeling.parts.size == @size() }
  claim every labeling in result { name.is_person(labeling.parts) }

  given_piece(@given, edges).map(given => Labeling {
    parts: @family + as_affixes(@before) + given + as_affixes(@after),
    is_inverted: true,
  })
}

// What comes before an inverting comma. It's none if there are initials, as in "J. Smith, K. Lee".
fn family_piece(terms: [Term]) -> List<Part>? {
  require terms.size > 0
  claim if result is some(parts) { parts.size == terms.size and name.is_person(parts) }

  edges = Edges.of(terms)
  core = edges.core(terms)
  if core.any(term => spelling.is_dotted_initials(term.text)) { return none }

  // A letter without a period may be a whole family name, or a particle as in "Ó Briain".
  has_letter = core[division.earliest_initials(core)..].any(
    term => spelling.is_initials(term.text) and not term.listed.particle
  )
  if core.size > 1 and has_letter { return none }
  if not division.initials_last(core).is_empty() { return none }
  edges.around(division.as_family(core))
}

// What comes after an inverting comma.
fn given_piece(terms: [Term], edges: Edges) -> List<List<Part>> {
  require edges.titles + edges.suffixes < terms.size
  claim result.all(parts => parts.size == terms.size)
  claim every parts in result { name.is_person(parts) }

  edges.choices(terms, is_incomplete: false).flat_map(choice => {
    division.as_given(choice.core(terms)).map(core => choice.around(core))
  })
}

// A name with no comma, such as "Dr. Ana de la Vega".
fn as_direct(terms: [Term], conventions: Conventions) -> List<List<Part>> {
  require terms.size > 0
  claim result.size > 0 and result.all(parts => parts.size == terms.size)
  claim every parts in result { name.is_person(parts) }
  claim if terms.size == 1 { result[0][0] == :family }

  edges = Edges.of(terms)
  is_incomplete = division.is_lone_family(edges.core(terms))
    or edges.core(terms).all(term => spelling.is_initials(term.text))

  var found = division.divisions(edges.core(terms), conventions).map(core => edges.around(core))
  for choice in edges.choices(terms, is_incomplete)[1..] {
    for core in division.divisions(choice.core(terms), conventions) {
      // A suffix that's only doubted as an initial is no family name, as in "J. Smith V".
      if is_incomplete or not core.last_items(edges.suffixes - choice.suffixes).has(:family) {
        found.push(choice.around(core))
      }
    }
  }

  // The "Mr." of "Mr. and Mrs. Okoro" is a single word, but it may be no name at all.
  if terms.all(is_affix) { found.push(as_affixes(terms)) }
  found
}

fn as_affixes(terms: [Term]) -> List<Part> {
  claim result.size == terms.size and name.is_person(result)

  terms.map(term => if term.listed.suffix { Part.suffix } else { Part.title })
}

// The claims are written in terms of these definitions, which are never compiled.

spec fn Inverted.size(self) -> Int { @family.size + @before.size + @given.size + @after.size }

pub spec fn has_labeling(terms: [Term], conventions: Conventions) -> Bool {
  terms.size > 0 and if labelings(terms, conventions) returns found { found.size > 0 }
}

// Whether the name has each of the terms' readings, in order.
pub spec fn is_labeled(found: Name, terms: [Term], conventions: Conventions) -> Bool {
  terms.size > 0 and name.has_readings(found, readings(terms, conventions))
}

// Whether the terms are an organization, or a person with only titles and suffixes after any comma.
pub spec fn is_plain_name(terms: [Term]) -> Bool {
  terms.size > 0
    and (every at in 1..terms.size { terms[at].gap != :semicolon })
    and ((any term in terms { term.listed.organization_word })
      or (has_only_trailers(terms) and every term in terms { not term.listed.separator }))
}

spec fn has_only_trailers(terms: [Term]) -> Bool {
  every comma in 1..terms.size {
    every at in comma..terms.size { terms[comma].gap == :space or is_affix(terms[at]) }
  }
}
