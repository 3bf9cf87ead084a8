// Finds a name's titles and suffixes, which are its affixes, and says when one may be a name after
// all. There's a rule for each place that it can stand:
//
//   as_name_at_edge          beside a core that lacks a word, or as an initial   "Dean Martin"
//   as_name_before_initials  before a whole name's given names, all initials     "Dean R. Koontz"
//   as_name_after_comma      after the first comma, in place of any given name   "Martin, Dean"
//
// The first moves the edges of a piece, the second changes one part of a finished labeling, and the
// third inverts the name. labels.stet builds the labelings.

import ./division { Division }
import ./name { Part }
import ./spelling
import ./terms { Term }

// Whether a term is a title or a suffix.
pub fn is_affix(term: Term) -> Bool { term.listed.title or term.listed.suffix }

// Whether a title or a suffix could also be part of a name, as "Dean" and "MD" could.
pub fn may_be_name(word: Str) -> Bool {
  spelling.may_be_initials(word) or not spelling.is_abbreviation(word)
}

// How many titles a run of terms starts with, and how many suffixes it ends with.
pub data Edges { titles: Size, suffixes: Size }

// Takes as many as it can, but leaves at least one term for the core.
pub fn Edges.of(terms: [Term]) -> Edges {
  require terms.size > 0
  claim result.titles + result.suffixes < terms.size

  last = terms.size - 1
  var titles = terms[..last].find_where(term => not term.listed.title) else last

  // In "King Jr.", it's the title and not the suffix that has to be the name.
  is_rest_suffixes = terms[titles..].all(term => term.listed.suffix)
  if titles > 0 and is_rest_suffixes and not spelling.is_abbreviation(terms[titles - 1].text) {
    titles -= 1
  }

  Edges.with_titles(terms, titles)
}

fn Edges.with_titles(terms: [Term], titles: Size) -> Edges {
  require titles < terms.size
  claim result.titles + result.suffixes < terms.size

  var end = terms.size
  while end > titles + 1 and terms[end - 1].listed.suffix { end -= 1 }
  Edges { titles, suffixes: terms.size - end }
}

pub fn Edges.core(self, terms: [Term]) -> [Term] {
  from terms
  require @titles + @suffixes < terms.size

  terms[@titles..terms.size - @suffixes]
}

pub fn Edges.around(self, core: Division) -> List<Part> {
  List.filled(@titles, Part.title) + core + List.filled(@suffixes, Part.suffix)
}

// These edges, and then those that give the innermost titles or suffixes back to the core.
pub fn Edges.choices(self, terms: [Term], is_incomplete: Bool) -> List<Edges> {
  require @titles + @suffixes < terms.size
  claim result.size > 0
  claim every edges in result { edges.titles <= @titles and edges.suffixes <= @suffixes }

  titles = as_name_at_edge(terms[..@titles].reversed(), is_incomplete)
  as_name_at_edge(terms.last_items(@suffixes), is_incomplete).flat_map(suffix_count => {
    titles.map(title_count => Edges {
      titles: @titles - title_count,
      suffixes: @suffixes - suffix_count,
    })
  })
}

// How many of a run of titles or suffixes may be part of the name, given the innermost first. That
// one may be an initial, and so may all the initials in a row, as in "M. M. Smith". The counts in
// between are left out, or a long name's readings would grow faster than it does.
fn as_name_at_edge(affixes: [Term], is_incomplete: Bool) -> List<Size> {
  claim result.size > 0 and result.all(count => count <= affixes.size)

  var counts: List<Size> = [0]
  initials = affixes.find_where(term => not spelling.is_initials(term.text)) else affixes.size
  if initials > 0 { counts.push(1) }
  if initials > 1 { counts.push(initials) }

  // The word beyond any initials may be the name that the core lacks, as in "Dean M. Smith".
  if is_incomplete and affixes.get(initials) is some(term) and may_be_name(term.text) {
    counts.push(initials + 1)
  }

  counts
}

// A title may be the first name if the given names after it are all initials, as in
// "Dean R. Koontz". One that's an initial itself is left to `as_name_at_edge`.
pub fn as_name_before_initials(terms: [Term], parts: [Part]) -> List<Part>? {
  require parts.size == terms.size
  claim if result is some(other) {
    other.size == terms.size and (name.is_person(other) or not name.is_person(parts))
  }

  start = try parts.find(:given)
  if start == 0 or parts[start - 1] != :title or terms[start].gap != :space { return none }

  title = terms[start - 1].text
  if spelling.is_initials(title) or not may_be_name(title) { return none }

  is_mixed_case = terms.any(term => spelling.has_lower_case(term.text))
  for at, part in parts {
    if part == :given and not spelling.counts_as_initials(terms[at].text, is_mixed_case) {
      return none
    }
  }

  var changed = copy parts
  changed[start - 1] = :given
  changed
}

// How the piece after a name's first comma may have its given names, though it starts with a title
// or a suffix.
pub data AfterComma {
  // Each way to leave some of those words in the piece's core.
  edges: List<Edges>,

  // Whether they're given names first, as in "Martin, Dean" but not "Smith, MD".
  is_likely: Bool,
}

// `head` is what comes before that comma.
pub fn as_name_after_comma(head: [Term], piece: [Term]) -> AfterComma? {
  require head.size > 0, piece.size > 0
  claim if result is some(given) {
    every edges in given.edges { edges.titles + edges.suffixes < piece.size }
  }

  if not is_affix(piece[0]) { return none }

  // The words are judged without the suffixes and particles after them.
  last =
    piece.find_last_where(term => not (term.listed.suffix or is_lower_case_particle(term))) else 0
  words = piece[..last + 1]
  if not words.all(is_affix) { return none }

  word = words[0].text
  head_edges = Edges.of(head)
  lacks_given = division.is_lone_family(head_edges.core(head))
  looks_given = words.all(term => spelling.is_initials(term.text))
    or (words.size == 1
      and spelling.is_written_as_name(word)
      and not spelling.is_abbreviation(word))

  if not (looks_given or (lacks_given and words.size == 1 and may_be_name(word))) { return none }

  // The piece has only the titles that they have by themselves, so "Dean van der" has none.
  var edges: List<Edges> = [Edges.with_titles(piece, Edges.of(words).titles)]

  // A longer row of initials may be the given names too, as "M. V." is in "Smith, M. V. Jr.".
  row = piece.find_where(term => not (is_affix(term) and spelling.is_initials(term.text)))
    else piece.size
  if row > words.size {
    edges.push(Edges.with_titles(piece, Edges.of(piece[..row]).titles))
  }

  AfterComma { edges, is_likely: looks_given and lacks_given and head_edges.titles == 0 }
}

fn is_lower_case_particle(term: Term) -> Bool {
  term.listed.particle and spelling.is_in_lower_case(term.text)
}
