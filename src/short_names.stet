// Recognizes names as medical citations write them, such as "Smith JR" and "van der Berg SR Jr".
//
// A short name is any particles, a one-word family name with a lower-case letter, one to three
// capitals, and any suffixes. It has no title and no comma. The capitals may spell a listed word,
// and have to if only particles in lower case come before them.

import ./division
import ./name { Part }
import ./spelling
import ./terms { Listed, Term }

pub data ShortName {
  // The reading in which the capitals are given names.
  parts: List<Part>,

  // Whether they're likelier to be a suffix all the same, as in "Elizabeth II".
  is_numbered: Bool,
}

pub fn ShortName.of(terms: [Term]) -> ShortName? {
  require terms.size > 0
  claim if result is some(short) {
    short.parts.size == terms.size > 1 and name.is_person(short.parts)
  }

  claim every at in 1..terms.size {
    if is_short_name(terms, at) { result is some(short) and has_initials_at(short.parts, at) }
  }

  // This looks from the end, so that a name isn't read through again for each comma that it gains.
  if terms[1..].find_last_where(term => term.gap != :space) is not none { return none }

  particles = division.opening_particles(terms)
  for at in max(suffixes_start(terms) - 1, 1)..min(particles + 2, terms.size) {
    invariant every earlier in 1..at { not has_short_form(terms, earlier) }

    family = terms[at - 1]
    capitals = terms[at]
    if not (spelling.has_lower_case(family.text) and may_be_name_word(family)) { continue }
    if not spelling.is_short_capitals(capitals.text) { continue }
    if division.family_in_capitals(terms) == at { return none }

    // "Professor WU" has a title. "King JR" has none, since a title and a suffix aren't a name.
    if terms[0].listed.title and not (at == 1 and capitals.listed.suffix) { return none }

    suffixes = List.filled(terms.size - at - 1, Part.suffix)
    parts = division.as_family(terms[..at]) + [Part.given] + suffixes
    prove has_short_form(terms, at) and has_initials_at(parts, at)
    return ShortName {
      parts,
      is_numbered: capitals.listed.suffix and spelling.is_numeral(capitals.text),
    }
  }

  none
}

// Whether the suffix may be initials after a double family name, as in "Martinez Gonzalez MA".
pub fn is_double_with_initials(terms: [Term]) -> Bool {
  claim if result { terms.size == 3 }

  [_, second, capitals] = terms else return false
  terms[..2].all(term => term.listed == Listed {} and spelling.has_lower_case(term.text))
    and second.gap == :space
    and capitals.gap == :space
    and capitals.listed.suffix
    and spelling.is_short_capitals(capitals.text)
    and not spelling.is_numeral(capitals.text)
}

// Whether a piece has a word of a name, and ends in what may be initials, perhaps with suffixes
// after them. "Lee K. B." and "Ana Vega MD" do, but "B. C.", "PhD MD" and "de VOS" don't.
pub fn ends_in_initials(piece: [Term]) -> Bool {
  claim if is_short(piece) { result }

  word = family_after_titles(piece) else piece.find_where(may_be_name_word) else return false
  piece[max(suffixes_start(piece) - 1, word + 1)..].any(term => {
    spelling.is_initials(term.text) or spelling.is_short_capitals(term.text)
  })
}

// Finds the capitals of "de VOS" or "Dr. de VOS".
fn family_after_titles(piece: [Term]) -> Size? {
  titles = try piece.find_where(term => not term.listed.title)
  division.family_in_capitals(piece[titles..]).map(at => titles + at)
}

// Finds the separators that are really initials, as in "Smith AND, Lee KB". A short name has to
// end at a comma, a semicolon or the end of the text for that, so "Smith AND Lee" has none.
pub fn separators_as_initials(terms: [Term]) -> List<Size> {
  claim result.all(at => at < terms.size)

  var found = List<Size>(), start = 0
  for end in 1..=terms.size {
    if end < terms.size and terms[end].gap == :space { continue }
    if separator_as_initials(terms[start..end]) is some(at) { found.push(start + at) }
    start = end
  }

  found
}

fn separator_as_initials(piece: [Term]) -> Size? {
  claim if result is some(at) { at < piece.size }

  at = try piece.find_last_where(term => term.listed.separator)
  start =
    piece[..at].find_last_where(term => term.listed.separator).map(before => before + 1) else 0
  short = try ShortName.of(piece[start..])
  if short.parts[at - start] == :given { at } else { none }
}

// A title or a suffix counts only if it's spelled out, as "Senior" is and "PhD" and "MBA" aren't.
fn may_be_name_word(term: Term) -> Bool {
  if term.listed.title or term.listed.suffix {
    spelling.has_lower_case(term.text) and not spelling.is_abbreviation(term.text)
  } else {
    not spelling.is_initials(term.text)
  }
}

// Where the listed suffixes that the terms end with start.
fn suffixes_start(terms: [Term]) -> Size {
  claim result <= terms.size and every at in result..terms.size { terms[at].listed.suffix }
  claim result == 0 or not terms[result - 1].listed.suffix

  if terms.find_last_where(term => not term.listed.suffix) is some(at) { at + 1 } else { 0 }
}

// The claims are written in terms of these definitions, which are never compiled.

pub spec fn is_short(terms: [Term]) -> Bool {
  any at in 1..terms.size { is_short_name(terms, at) }
}

// Whether the terms are a short name whose capitals are at `at`, as README.md defines one.
pub spec fn is_short_name(terms: [Term], at: Int) -> Bool {
  has_short_form(terms, at)
    and (every earlier in 1..at { not has_short_form(terms, earlier) })
    and (every i in 1..terms.size { terms[i].gap == :space })
    and (every term in terms { not term.listed.separator })
    and not terms[at].text.has('.')
    and (not terms[0].listed.title or (at == 1 and terms[at].listed.suffix))
    and (terms[at].listed != Listed {} or any term in terms[..at] {
      not (term.listed.particle and spelling.is_in_lower_case(term.text))
    })
}

// Any particles, a family name, the capitals at `at`, and any suffixes.
spec fn has_short_form(terms: [Term], at: Int) -> Bool {
  0 < at < terms.size
    and (every i in 0..at - 1 { terms[i].listed.particle })
    and spelling.has_lower_case(terms[at - 1].text)
    and may_be_name_word(terms[at - 1])
    and spelling.is_short_capitals(terms[at].text)
    and every i in at + 1..terms.size { terms[i].listed.suffix }
}

// Whether these are the parts of the person whose initials are at `at`.
pub spec fn has_initials_at(parts: [Part], at: Int) -> Bool {
  0 < at < parts.size
    and (every i in 0..at - 1 { parts[i] == :particle })
    and parts[at - 1] == :family
    and parts[at] == :given
    and every i in at + 1..parts.size { parts[i] == :suffix }
}
