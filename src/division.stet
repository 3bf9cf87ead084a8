// Divides the core of a name, which is what's left without its titles and suffixes, into given
// names, particles and a family name.
//
// A division has one part for each term. A list of them has the likeliest first.

import ./conventions { Conventions, Frequency }
import ./name { Part }
import ./spelling
import ./terms { Listed, Term }

pub type Division = List<Part>

// The divisions of a core that has no comma.
pub fn divisions(core: [Term], conventions: Conventions) -> List<Division> {
  require core.size > 0
  claim result.size > 0 and result.all(parts => parts.size == core.size)
  claim every parts in result { name.is_person(parts) }

  if core.size == 1 { return [[:family]] }
  found = by_order(core, conventions)

  // No family name starts with an initial, unless that would leave no division at all.
  plausible = found.filter(parts => {
    not (parts.find(:family) is some(at) and spelling.is_dotted_initials(core[at].text))
  })

  if plausible.is_empty() { found } else { plausible }
}

fn by_order(core: [Term], conventions: Conventions) -> List<Division> {
  require core.size > 1
  claim result.size > 0 and result.all(parts => parts.size == core.size)
  claim every parts in result { name.is_person(parts) }

  doubles = conventions.double_family_names

  // Initials are given names, so they show the order better than the conventions do.
  if spelling.is_dotted_initials(core[0].text) { return given_first(core, doubles) }
  match conventions.order {
    :given_first => initials_last(core) + given_first(core, doubles)
    :family_first => {
      reversed = if spelling.is_initials(core[0].text) { given_first(core, doubles) } else { [] }
      family_first(core, doubles) + reversed
    }
  }
}

// A family name and the particles before it. The last word is never a particle, so "Le" is a name.
pub fn as_family(terms: [Term]) -> Division {
  require terms.size > 0
  claim result.size == terms.size and name.is_person(result)

  particles = opening_particles(terms)
  List.filled(particles, Part.particle) + List.filled(terms.size - particles, Part.family)
}

// Given names that follow their family name. They may start or end with its particles, as
// "van der A." and "Ana de la" do.
pub fn as_given(terms: [Term]) -> List<Division> {
  claim result.size > 0 and result.all(parts => parts.size == terms.size)
  claim every parts in result { name.is_person(parts) }

  end = particles_start(terms, terms.size, 0)
  start = if end > 0 { opening_particles(terms[..end]) } else { 0 }
  given = List.filled(end - start, Part.given)
  endings = as_particles_or_given(terms[end..])
  as_particles_or_given(terms[..start])
    .flat_map(opening => { endings.map(ending => opening + given + ending) })
}

// The particles at one end of the given names, which may be none.
fn as_particles_or_given(terms: [Term]) -> List<Division> {
  claim result.size > 0 and result.all(parts => parts.size == terms.size)
  claim every parts in result { name.is_person(parts) }

  if terms.is_empty() { return [[]] }
  particles = List.filled(terms.size, Part.particle)
  weigh_particles(terms, [particles], [List.filled(terms.size, Part.given)])
}

// Whether the core is just one word and its particles, as "de la Vega" is.
pub fn is_lone_family(core: [Term]) -> Bool {
  require core.size > 0

  opening_particles(core) == core.size - 1
}

fn given_first(core: [Term], doubles: Frequency) -> List<Division> {
  require core.size > 1
  claim result.size > 0 and result.all(parts => parts.size == core.size)
  claim every parts in result { name.is_person(parts) }

  as_names = family_starts(core, doubles)
    .map(start => { List.filled(start, Part.given) + as_family(core[start..]) })

  particles = opening_particles(core)
  if particles == 0 { return as_names }
  weigh_particles(core[..particles], [as_family(core)], as_names)
}

// Where the family name or its particles may start, when given names come before it.
fn family_starts(core: [Term], doubles: Frequency) -> List<Size> {
  require core.size > 1
  claim result.size > 0 and result.all(start => start < core.size)

  last_word = core.size - 1
  single = particles_start(core, last_word, 1)
  var starts: List<Size> = [single]
  if core[1..single].find_where(term => term.listed.particle) is some(at) {
    starts.insert(0, at + 1)
  }

  // "Van" is a given name in "John Van Smith", if it isn't a particle.
  if single == last_word - 1 and spelling.starts_with_capital(core[single].text) {
    starts.push(last_word)
  }

  if single > 1 and not spelling.is_initials(core[single - 1].text) {
    starts = with_double(starts, particles_start(core, single - 1, 1), doubles)
  }

  starts
}

fn family_first(core: [Term], doubles: Frequency) -> List<Division> {
  require core.size > 1
  claim result.size > 0 and result.all(parts => parts.size == core.size)
  claim every parts in result { name.is_person(parts) }

  particles = opening_particles(core)
  single = particles + 1
  var ends: List<Size> = [single]
  if single < core.size and not spelling.is_initials(core[single].text) {
    double = single + opening_particles(core[single..]) + 1
    leaves_given = core[double..].any(term => not term.listed.particle)
    if leaves_given { ends = with_double(ends, double, doubles) }
  }

  as_particles = ends.flat_map(end => family_then_given(core, end))
  if particles == 0 { return as_particles }
  weigh_particles(core[..particles], as_particles, family_then_given(core, 1))
}

fn family_then_given(core: [Term], end: Size) -> List<Division> {
  require 0 < end <= core.size
  claim result.size > 0 and result.all(parts => parts.size == core.size)
  claim every parts in result { name.is_person(parts) }

  family = as_family(core[..end])
  as_given(core[end..]).map(given => family + given)
}

// The reading of "Smith JA" and "Smith J. A." in which the initials follow the family name.
pub fn initials_last(core: [Term]) -> List<Division> {
  require core.size > 0
  claim result.all(parts => parts.size == core.size)
  claim every parts in result { name.is_person(parts) }

  is_mixed_case = core.any(term => spelling.has_lower_case(term.text))
  earliest = earliest_initials(core)
  offset = core[earliest..].find_where(
    term => spelling.counts_as_initials(term.text, is_mixed_case)
  ) else return []

  first = earliest + offset
  if first == 0 or not core[first..].all(term => spelling.may_be_initials(term.text)) { return [] }
  [as_family(core[..first]) + List.filled(core.size - first, Part.given)]
}

// Where a core's initials could start. Its opening particles are none, even in "DE Vries J.".
pub fn earliest_initials(core: [Term]) -> Size {
  require core.size > 0
  claim result <= core.size

  if family_in_capitals(core) is some(at) { at + 1 } else { opening_particles(core) }
}

// Finds the capitals of a core that starts as "de VOS" does. They only look like initials, since a
// word in lower case is no family name for them to follow.
pub fn family_in_capitals(core: [Term]) -> Size? {
  require core.size > 0

  at = opening_particles(core)
  is_family = at > 0
    and core[..at].all(term => spelling.is_in_lower_case(term.text))
    and core[at].listed == Listed {}
    and spelling.is_short_capitals(core[at].text)

  if is_family { at } else { none }
}

// Adds the boundary that gives a family name of two words, as far up as the conventions put it.
fn with_double(boundaries: [Size], double: Size, doubles: Frequency) -> List<Size> {
  match doubles {
    :never => boundaries
    :possible => boundaries + [double]
    :usual => [double] + boundaries
  }
}

// With a capital, a particle may be a name, as in "Van Morrison". Two in a row seldom are.
fn weigh_particles(
  particles: [Term],
  as_particles: [Division],
  as_names: [Division],
) -> List<Division> {
  require particles.size > 0

  if not spelling.starts_with_capital(particles[0].text) { return as_particles }
  if particles.size > 1 { as_particles + as_names } else { as_names + as_particles }
}

// How many particles the terms start with, not counting the last term.
pub fn opening_particles(terms: [Term]) -> Size {
  require terms.size > 0
  claim result < terms.size and every at in 0..result { terms[at].listed.particle }
  claim result == terms.size - 1 or not terms[result].listed.particle

  terms[..terms.size - 1].find_where(term => not term.listed.particle) else (terms.size - 1)
}

// Where the particles that end at `end` start, looking no further back than `lowest`.
fn particles_start(terms: [Term], end: Size, lowest: Size) -> Size {
  require lowest <= end <= terms.size
  claim lowest <= result <= end

  var start = end
  while start > lowest and terms[start - 1].listed.particle { start -= 1 }
  start
}
