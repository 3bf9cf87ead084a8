// Decides which of a byline's segments form one name.
//
// Every run of segments that can be a name has a cost, which is higher the less it looks like one.
// The byline is read in the way that costs least in all, and each run that was passed over gives
// another reading to the names that it overlaps.

import ./conventions { Conventions }
import ./labels { Labeling }
import ./name { Name, OtherReading }
import ./segments { Span }
import ./spelling
import ./vocabulary { Term }

// A person needs three at most, as in "Newton, Isaac, Sir". An organization with more needs braces.
const max_segments = 3

// Only the order of these matters much: two segments are joined if either would be odd by itself.
const join_cost = 2
const odd_ending_cost = 3
const lone_word_cost = 4

type Byline {
  source: Str,
  terms: [Term],
  conventions: read Conventions,
  segments: List<Span>,
  has_semicolons: Bool,
}

// For each segment, the costs of the runs of one, two and three segments that start there. A run
// that can't be a name has none.
type Costs = List<[Int?; max_segments]>

// Whether the names have each of the terms once and in order, leaving out only separators.
pub spec fn is_reading(names: [Name], source: Str, terms: [Term]) -> Bool {
  any spans: List<Span> { is_reading_at(names, source, terms, spans) }
}

spec fn is_reading_at(names: [Name], source: Str, terms: [Term], spans: [Span]) -> Bool {
  segments.is_cover(terms, spans, 0, terms.size)
    and names.size == spans.size
    and every at, span in spans {
      name.is_made_of(names[at], source, terms[span.start..span.end])
    }
}

pub fn names(source: Str, terms: [Term], conventions: Conventions) -> List<Name> {
  claim is_reading(result, source, terms)

  byline = Byline {
    source,
    terms,
    conventions,
    segments: segments.segments(terms, conventions),
    has_semicolons: terms.any(term => term.gap == :semicolon),
  }

  costs = byline.costs()
  chosen = cheapest(costs, 0, costs.size)
  found = List.filled_by(chosen.size, at => byline.name_with_regroupings(costs, chosen, at))
  spec spans = chosen.map(run => byline.span_of(run))
  prove segments.is_cover(terms, spans, 0, terms.size)
  prove is_reading_at(found, source, terms, spans)
  found
}

fn Byline.name_with_regroupings(self, costs: Costs, chosen: [Span], at: Size) -> Name {
  require at < chosen.size
  claim name.is_made_of(result, @source, @terms_of(chosen[at]))

  var found = @name(chosen[at])
  found.other_readings.append(regroupings(costs, chosen, at).map(runs => {
    OtherReading { doubt: :grouping, names: runs.map(run => @name(run)) }
  }))

  found
}

// The other ways to group the segments of `chosen[at]`. Each is built around one run that wasn't
// chosen, and covers exactly the chosen runs that this one overlaps. Doubts in different places
// aren't combined, since a long byline has exponentially many readings.
fn regroupings(costs: Costs, chosen: [Span], at: Size) -> List<List<Span>> {
  require at < chosen.size

  own = chosen[at]
  var found = List<List<Span>>()
  for start in max(own.start - (max_segments - 1), 0)..own.end {
    for end in max(start, own.start) + 1..=min(start + max_segments, costs.size) {
      run = Span { start, end }
      if run == own or costs[start][end - start - 1] is none { continue }

      var first = at, last = at
      while chosen[first].start > start { first -= 1 }
      while chosen[last].end < end { last += 1 }
      found.push_unique(
        cheapest(costs, chosen[first].start, start) + [run] + cheapest(costs, end, chosen[last].end)
      )
    }
  }

  found
}

// Cuts the segments from `start` to `end` into the runs that cost least. In a tie, the earlier name
// is the longer.
fn cheapest(costs: Costs, start: Size, end: Size) -> List<Span> {
  require start <= end <= costs.size
  claim is_tiling(result, start, end)

  // The least cost of the segments from each one on, and the size of the first run that gives it.
  count = end - start
  var totals = List.filled(count + 1, 0), sizes = List.filled(count, 1)
  for at in reverse 0..count {
    invariant sizes.size == count and every i, size in sizes { 1 <= size <= count - i }

    alone = costs[start + at][0] else panic("a segment can always be a name by itself")
    totals[at] = alone + totals[at + 1]
    for size in 2..=min(max_segments, count - at) {
      invariant sizes.size == count and every i, each in sizes { 1 <= each <= count - i }

      if costs[start + at][size - 1] is some(cost) and cost + totals[at + size] <= totals[at] {
        totals[at] = cost + totals[at + size]
        sizes[at] = size
      }
    }
  }

  var runs = List<Span>(), next = start
  while next < end {
    invariant start <= next <= end and is_tiling(runs, start, next)

    size = sizes[next - start]
    runs.push(Span { start: next, end: next + size })
    next += size
  }

  runs
}

fn Byline.name(self, run: Span) -> Name {
  claim name.is_made_of(result, @source, @terms_of(run))

  terms = @terms_of(run)
  readings = labels.labelings(terms, @conventions).map(labeling => labeling.parts)
  name.with_readings(@source, terms, readings, @conventions)
}

// A run's terms, with any separators that lie inside it.
fn Byline.terms_of(self, run: Span) -> [Term] {
  span = @span_of(run)
  @terms[span.start..span.end]
}

fn Byline.span_of(self, run: Span) -> Span {
  Span { start: @segments[run.start].start, end: @segments[run.end - 1].end }
}

fn Byline.costs(self) -> Costs {
  claim result.size == @segments.size

  var costs: Costs = List.filled(@segments.size, [none; max_segments])
  for start in 0..@segments.size {
    for size in 1..=min(max_segments, @segments.size - start) {
      costs[start][size - 1] = @cost(Span { start, end: start + size })
    }
  }

  costs
}

fn Byline.cost(self, run: Span) -> Int? {
  terms = @terms_of(run)
  is_organization = terms.any(term => term.listed.organization_word)
  joins = run.end - run.start - 1
  if joins > 0 {
    parts = @segments[run.start..run.end].map(segment => @terms[segment.start..segment.end])
    may_join = if is_organization {
      may_join_organization(parts)
    } else {
      @conventions.commas != :between_names and may_join_person(parts)
    }

    if not may_join { return none }
  }

  found = labels.labelings(terms, @conventions)
  oddness = oddness_of(terms, try found.first())

  // Whoever writes semicolons between names probably keeps commas for use inside them.
  if @has_semicolons and not is_organization { oddness } else { oddness + joins * join_cost }
}

// "Dr. Vega, Dr. Okoro" is never one person.
fn may_join_person(segments: [[Term]]) -> Bool {
  segments.count(terms => terms[0].listed.title and not terms.all(labels.is_affix)) <= 1
}

// An organization doesn't take in a neighbor that's in braces or is plainly a person. But a lone
// word such as "LLC" may end any name.
fn may_join_organization(segments: [[Term]]) -> Bool {
  if segments is [_, [last]]
      and last.listed.organization_word
      and not spelling.is_braced(last.text) {
    return true
  }

  segments.all(terms => {
    is_person =
      terms.any(labels.is_personal) and not terms.any(term => term.listed.organization_word)
    not is_person and not (terms is [only] and spelling.is_braced(only.text))
  })
}

// The cost of a name that's valid, but is more often half of an inverted one.
fn oddness_of(terms: [Term], labeling: Labeling) -> Int {
  require terms.size > 0

  last = terms[terms.size - 1]
  if labeling.parts.has(:organization) {
    return if terms.size == 1 and not spelling.is_braced(last.text) { lone_word_cost } else { 0 }
  }

  if not labeling.parts.has(:given) and not labeling.parts.has(:title) { return lone_word_cost }

  // These are the endings of "Ana de la" and "Gabriel J.".
  ends_oddly = (last.listed.particle and not spelling.starts_with_capital(last.text))
    or (spelling.is_dotted_initials(last.text) and not last.listed.suffix)

  has_comma = terms[1..].any(term => term.gap == :comma)
  if ends_oddly and not has_comma { odd_ending_cost } else { 0 }
}

// Whether the runs follow each other from `start` to `end`, with nothing between them.
spec fn is_tiling(runs: [Span], start: Int, end: Int) -> Bool {
  (every at, run in runs {
    run.start == segments.end_before(runs, at, start) and run.end <= end
  }) and segments.end_before(runs, runs.size, start) == end
}
