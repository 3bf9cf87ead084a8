// Finds each way to read some terms as one name, by giving every term a part.

import ./conventions { Conventions }
import ./division { Division }
import ./name { Part }
import ./spelling
import ./vocabulary { Term }

// It has one part for each term.
pub data Labeling { parts: List<Part> }

// The likeliest comes first. There are none if the terms can't be one name.
pub fn labelings(terms: [Term], conventions: Conventions) -> List<Labeling> {
  require terms.size > 0

  if terms.any(term => term.listed.separator) { return [] }
  if terms[1..].any(term => term.gap != :space) { return [] }

  var distinct = List<Labeling>()
  for parts in as_direct(terms, conventions) { distinct.push_unique(Labeling { parts }) }
  distinct
}

// A name with no comma, such as "Dr. Ana de la Vega".
fn as_direct(terms: [Term], conventions: Conventions) -> List<List<Part>> {
  require terms.size > 0

  edges = Edges.of(terms)
  lacks_given = division.is_lone_family(edges.core(terms))
  choices = edges.choices(
    terms,
    title => spelling.is_initials(title) or (lacks_given and may_be_name(title)),
    suffix => lacks_given and may_be_name(suffix),
  )

  var found = choices.flat_map(choice => {
    division.divisions(choice.core(terms), conventions).map(core => choice.around(core))
  })

  // The "Mr." of "Mr. and Mrs. Okoro" is a single word, but it may be no name at all.
  if terms.all(is_affix) { found.push(as_affixes(terms)) }
  found
}

fn as_affixes(terms: [Term]) -> List<Part> {
  terms.map(term => if term.listed.suffix { Part.suffix } else { Part.title })
}

// Whether a term is a title or a suffix.
pub fn is_affix(term: Term) -> Bool { term.listed.title or term.listed.suffix }

// Whether a title or a suffix could also be part of a name, as "Dean" and "MD" could.
fn may_be_name(word: Str) -> Bool {
  spelling.may_be_initials(word) or not spelling.is_abbreviation(word)
}

// How many titles a run of terms starts with, and how many suffixes it ends with.
data Edges { titles: Size, suffixes: Size }

// Takes as many as it can, but leaves at least one term for the core.
fn Edges.of(terms: [Term]) -> Edges {
  require terms.size > 0

  last = terms.size - 1
  var titles = terms[..last].find_where(term => not term.listed.title) else last

  // In "King Jr.", it's the title and not the suffix that has to be the name.
  is_rest_suffixes = terms[titles..].all(term => term.listed.suffix)
  if titles > 0 and is_rest_suffixes and not spelling.is_abbreviation(terms[titles - 1].text) {
    titles -= 1
  }

  var end = terms.size
  while end > titles + 1 and terms[end - 1].listed.suffix { end -= 1 }
  Edges { titles, suffixes: terms.size - end }
}

// These edges, and then those that give the innermost title or suffix back to the core.
fn Edges.choices(
  self,
  terms: [Term],
  doubts_title: fn(Str) -> Bool,
  doubts_suffix: fn(Str) -> Bool,
) -> List<Edges> {
  require @titles + @suffixes < terms.size

  var choices: List<Edges> = [self]
  if @titles > 0 and doubts_title(terms[@titles - 1].text) {
    choices.push(Edges { ..self, titles: @titles - 1 })
  }

  if @suffixes > 0 and doubts_suffix(terms[terms.size - @suffixes].text) {
    choices.append(choices.map(edges => Edges { ..edges, suffixes: @suffixes - 1 }))
  }

  choices
}

fn Edges.core(self, terms: [Term]) -> [Term] {
  from terms
  require @titles + @suffixes < terms.size

  terms[@titles..terms.size - @suffixes]
}

fn Edges.around(self, core: Division) -> List<Part> {
  List.filled(@titles, Part.title) + core + List.filled(@suffixes, Part.suffix)
}
