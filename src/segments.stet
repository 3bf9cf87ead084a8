// Settles the commas that can only be read in one way.
//
// A segment is a run of terms that has to stay in one name, and that can be a name by itself. Only
// separators lie between two segments.

import ./affixes { is_affix }
import ./conventions { Conventions }
import ./labels
import ./short_names { ShortName }
import ./spelling
import ./terms { Term }

// The indexes from `start` up to but not including `end`.
pub data Span { start: Size, end: Size } where start < end

pub fn segments(terms: [Term], conventions: Conventions) -> List<Span> {
  claim are_segments(terms, result, conventions)
  claim if is_citation(terms) and conventions.commas != :within_names {
    are_between_commas(terms, result)
  }

  trailed = with_trailers(terms, pieces(terms))
  joined = if conventions.commas == :within_names {
    with_whole_names(terms, trailed, conventions)
  } else {
    trailed
  }

  with_initials(terms, joined, conventions)
}

// The runs of terms between commas, semicolons and separators.
fn pieces(terms: [Term]) -> List<Span> {
  claim is_cover(terms, result, 0, terms.size)
  claim every span in result { is_piece(terms, span) }
  claim if (every term in terms { not term.listed.separator }) { are_between_commas(terms, result) }

  var found = List<Span>()
  for at, term in terms {
    if term.listed.separator { continue }
    piece = Span { start: at, end: at + 1 }
    is_joined = term.gap == :space and found.last() is some(last) and last.end == at
    add(edit found, piece, is_joined)
  }

  found
}

// Joins what can't start a name to the piece before it, as in "Okoro, Jr." and "Smith & Co.".
fn with_trailers(terms: [Term], pieces: [Span]) -> List<Span> {
  proved require is_cover(terms, pieces, 0, terms.size)
  proved require every piece in pieces { is_piece(terms, piece) }
  claim is_cover(terms, result, 0, terms.size)
  claim every span in result { is_plain_name(terms, span) }
  claim if is_citation(terms) and are_between_commas(terms, pieces) {
    are_between_commas(terms, result)
  }

  var found = List<Span>()
  for at, piece in pieces {
    invariant every span in found { is_plain_name(terms, span) }
    invariant if is_citation(terms) and are_between_commas(terms, pieces) { found == pieces[..at] }

    is_joined = found.last() is some(last)
      and is_trailer(terms, last, piece)
      and not (pieces.get(at + 1) is some(next) and is_next_family_name(terms, last, piece, next))

    add(edit found, piece, is_joined)
  }

  found
}

fn is_trailer(terms: [Term], before: Span, piece: Span) -> Bool {
  require before.end <= piece.start, piece.end <= terms.size
  claim if result and is_plain_name(terms, before) and is_piece(terms, piece) {
    is_plain_name(terms, Span { start: before.start, end: piece.end })
  }

  claim if are_cited(terms, before, piece) { not result }

  words = terms[piece.start..piece.end]
  if words.all(term => term.listed.organization_word and term.text.ends_with(".")) {
    return terms[before.end..piece.start + 1].all(term => term.gap != :semicolon)
  }

  // A title that's a whole word is left open, since "King" may start "King, Stephen".
  are_affixes = words.all(term => {
    term.listed.suffix or (term.listed.title and spelling.is_abbreviation(term.text))
  })

  are_affixes
    and is_comma_between(terms, before, piece)
    and not are_two_people(terms, before, piece)
}

// Whether a piece that could trail is the next author's family name, as in "Smith, J., Senior, A.".
// The name before it ends in its own initials, so those after it would have no name.
fn is_next_family_name(terms: [Term], before: Span, piece: Span, after: Span) -> Bool {
  require before.end <= terms.size, piece.end <= terms.size, after.end <= terms.size

  first = terms[piece.start]
  initials = terms[after.start..after.end]
  first.listed.suffix
    and affixes.may_be_name(first.text)
    and not spelling.is_dotted_initials(first.text)
    and is_comma_between(terms, piece, after)
    and initials.all(term => spelling.is_dotted_initials(term.text))
    and not initials.all(is_affix)
    and ends_in_dotted_initials(terms[before.start..before.end])
}

// Particles, titles and suffixes may follow them, as in "A. van der, Jr.".
fn ends_in_dotted_initials(terms: [Term]) -> Bool {
  start = terms.find_last_where(term => not (term.listed.particle or is_affix(term))) else 0
  terms[start..].any(term => spelling.is_dotted_initials(term.text))
}

// Whether a comma stands between a short name and a piece that also ends in initials.
pub fn are_two_people(terms: [Term], before: Span, after: Span) -> Bool {
  require after.end <= terms.size
  claim if are_cited(terms, before, after) { result }

  words = terms[after.start..after.end]
  is_comma_between(terms, before, after)
    and ShortName.of(terms[before.start..before.end]) is not none
    and short_names.ends_in_initials(words[..labels.piece_end(words, 0)])
}

// Joins each run of spans that commas hold together, if it can be one name.
fn with_whole_names(terms: [Term], spans: [Span], conventions: Conventions) -> List<Span> {
  proved require are_segments(terms, spans, conventions)
  claim are_segments(terms, result, conventions)

  var found = List<Span>(), run_end = 0, is_one_name = false
  for at, span in spans {
    invariant is_cover(terms, found, 0, end_before(spans, at, 0))
    invariant every i in 0..found.size - 1 {
      is_name(terms, found[i].start, found[i].end, conventions)
    }

    invariant if found.last() is some(last) {
      end = if at < run_end and is_one_name { spans[run_end - 1].end } else { last.end }
      is_name(terms, last.start, end, conventions)
    }

    is_in_run = at < run_end
    if not is_in_run {
      run_end = comma_run_end(terms, spans, at)
      run = terms[span.start..spans[run_end - 1].end]
      is_one_name = not labels.labelings(run, conventions).is_empty()
    }

    add(edit found, span, is_in_run and is_one_name)
  }

  found
}

fn comma_run_end(terms: [Term], spans: [Span], start: Size) -> Size {
  require start < spans.size
  proved require is_cover(terms, spans, 0, terms.size)
  claim start < result <= spans.size and spans[start].start < spans[result - 1].end

  var end = start + 1
  while end < spans.size and is_comma_between(terms, spans[end - 1], spans[end]) { end += 1 }
  end
}

// Joins initials to the family name before them, as in "Okoro, B. C.".
fn with_initials(terms: [Term], spans: [Span], conventions: Conventions) -> List<Span> {
  proved require are_segments(terms, spans, conventions)
  claim are_segments(terms, result, conventions)
  claim if is_citation(terms) and are_between_commas(terms, spans) {
    are_between_commas(terms, result)
  }

  var found = List<Span>(), at = 0, is_inverted = false
  while at < spans.size {
    decreases spans.size - at
    invariant 0 <= at <= spans.size and is_cover(terms, found, 0, end_before(spans, at, 0))
    invariant every each in found { is_name(terms, each.start, each.end, conventions) }
    invariant if is_citation(terms) and are_between_commas(terms, spans) { found == spans[..at] }

    // Any number of titles may follow an inverted name, which is labeled just once for them all.
    span = spans[at]
    end = if is_inverted { affix_run_end(terms, spans, at) } else { at + 1 }
    run = Span { start: span.start, end: spans[end - 1].end }
    is_inverted = starts_with_initials(terms[span.start..span.end])
      and found.last() is some(last)
      and is_comma_between(terms, last, span)
      and labels.labelings(terms[last.start..run.end], conventions).any(each => each.is_inverted)

    add(edit found, if is_inverted { run } else { span }, is_inverted)
    at = if is_inverted { end } else { at + 1 }
  }

  found
}

// Whether the first piece is just initials with periods.
fn starts_with_initials(terms: [Term]) -> Bool {
  require terms.size > 0

  terms[..labels.piece_end(terms, 0)].all(term => spelling.is_dotted_initials(term.text))
}

// The end of a run of spans such as "H.E, H.E", which are listed but look like initials. It has at
// least the span at `start`.
fn affix_run_end(terms: [Term], spans: [Span], start: Size) -> Size {
  require start < spans.size
  proved require is_cover(terms, spans, 0, terms.size)
  claim start < result <= spans.size and spans[start].start < spans[result - 1].end

  var end = start
  while end < spans.size {
    decreases spans.size - end

    words = terms[spans[end].start..spans[end].end]
    are_affixes = words.all(term => is_affix(term) and not term.listed.separator)
    is_held = end == start or is_comma_between(terms, spans[end - 1], spans[end])
    if not (are_affixes and is_held and starts_with_initials(words)) { break }
    end += 1
  }

  max(end, start + 1)
}

// Whether a comma, and no separator or semicolon, stands between two spans.
fn is_comma_between(terms: [Term], before: Span, after: Span) -> Bool {
  require after.end <= terms.size

  before.end == after.start and terms[after.start].gap == :comma
}

// Adds a span to the list, or else stretches the list's last span over it.
fn add(edit spans: List<Span>, span: Span, is_joined: Bool) {
  require spans.is_empty() or spans[spans.size - 1].end <= span.start

  if is_joined and spans.pop() is some(last) {
    spans.push(Span { start: last.start, end: span.end })
  } else {
    spans.push(span)
  }
}

// The claims are written in terms of these definitions, which are never compiled.

// Whether the spans lie in order between `start` and `end`, and leave out only separators there.
pub spec fn is_cover(terms: [Term], spans: [Span], start: Int, end: Int) -> Bool {
  (every at, span in spans {
    span.end <= end and has_only_separators(terms, end_before(spans, at, start), span.start)
  }) and has_only_separators(terms, end_before(spans, spans.size, start), end)
}

pub spec fn end_before(spans: [Span], index: Int, start: Int) -> Int {
  if 0 < index <= spans.size { spans[index - 1].end } else { start }
}

pub spec fn has_only_separators(terms: [Term], start: Int, end: Int) -> Bool {
  0 <= start <= end <= terms.size and every at in start..end { terms[at].listed.separator }
}

// Whether the terms from `start` to `end` can be read as one name.
pub spec fn is_name(terms: [Term], start: Int, end: Int, conventions: Conventions) -> Bool {
  opaque

  claim if result { 0 <= start < end <= terms.size }

  0 <= start < end <= terms.size and labels.has_labeling(terms[start..end], conventions)
}

spec fn is_plain_name(terms: [Term], span: Span) -> Bool {
  span.end <= terms.size and labels.is_plain_name(terms[span.start..span.end])
}

// Whether the span has no separator, and only whitespace between its terms.
pub spec fn is_piece(terms: [Term], span: Span) -> Bool {
  span.end <= terms.size and every at in span.start..span.end {
    not terms[at].listed.separator and (at == span.start or terms[at].gap == :space)
  }
}

// Whether the spans cover the terms, and each can be read as one name.
pub spec fn are_segments(terms: [Term], spans: [Span], conventions: Conventions) -> Bool {
  is_cover(terms, spans, 0, terms.size)
    and every span in spans { is_name(terms, span.start, span.end, conventions) }
}

// Whether the terms are short names, with a comma between each two.
pub spec fn is_citation(terms: [Term]) -> Bool {
  (every term in terms { not term.listed.separator and term.gap != :semicolon })
    and every start in 0..terms.size {
      every end in start + 1..=terms.size {
        if is_between_commas(terms, start, end) { short_names.is_short(terms[start..end]) }
      }
    }
}

// Whether the terms from `start` to `end` are all that two marks, or the text's ends, enclose.
pub spec fn is_between_commas(terms: [Term], start: Int, end: Int) -> Bool {
  0 <= start < end <= terms.size
    and (start == 0 or terms[start].gap != :space)
    and (end == terms.size or terms[end].gap != :space)
    and every at in start + 1..end { terms[at].gap == :space }
}

pub spec fn are_between_commas(terms: [Term], spans: [Span]) -> Bool {
  every span in spans { is_between_commas(terms, span.start, span.end) }
}

// Whether the spans are two short names, with a comma between them.
pub spec fn are_cited(terms: [Term], before: Span, after: Span) -> Bool {
  before.end == after.start
    and after.end <= terms.size
    and terms[after.start].gap == :comma
    and short_names.is_short(terms[before.start..before.end])
    and short_names.is_short(terms[after.start..after.end])
}

// No span ends after a later one does.
pub proof fn spans_rise(terms: [Term], spans: [Span], last: Int) {
  require is_cover(terms, spans, 0, terms.size), 0 <= last < spans.size
  claim every at in 0..=last { spans[at].end <= spans[last].end }

  if last > 0 { spans_rise(terms, spans, last - 1) }
}
