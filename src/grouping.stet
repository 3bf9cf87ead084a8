// Decides which of a byline's segments form one name.
//
// Every run of segments that can be a name has a cost, which is higher the less it looks like one.
// The byline is read in the way that costs least in all, and each run that was passed over gives
// another reading to the names that it overlaps.

import ./conventions { Conventions }
import ./labels { Labeling }
import ./name { Name, OtherReading }
import ./segments { Span }
import ./spelling
import ./vocabulary { Term }

// A person needs three at most, as in "Newton, Isaac, Sir". An organization with more needs braces.
const max_segments = 3

// Only the order of these matters much: two segments are joined if either would be odd by itself.
const join_cost = 2
const odd_ending_cost = 3
const lone_word_cost = 4

// This is more than a run's segments can cost by themselves, so it's never in the first reading.
const two_people_cost = max_segments * lone_word_cost + 1

type Byline {
  source: Str,
  terms: [Term],
  conventions: read Conventions,
  segments: List<Span>,
  has_semicolons: Bool,
}

// For each segment, the costs of the runs of one, two and three segments that start there. A run
// that can't be a name has none.
type Costs = List<[Int?; max_segments]>

pub fn names(source: Str, terms: [Term], conventions: Conventions) -> List<Name> {
  claim is_reading(result, source, terms)

  byline = Byline {
    source,
    terms,
    conventions,
    segments: segments.segments(terms, conventions),
    has_semicolons: terms.any(term => term.gap == :semicolon),
  }

  costs = byline.costs()
  chosen = cheapest(costs, 0, costs.size)
  var found = List<Name>()
  for at in 0..chosen.size { found.push(byline.name_with_regroupings(costs, chosen, at)) }

  spec spans = chosen.map(run => byline.span_of(run))
  prove segments.is_cover(terms, spans, 0, terms.size)
  prove are_at(found, source, terms, spans)
  prove regroupings_fit(found, source, terms, spans)
  found
}

fn Byline.name_with_regroupings(self, costs: Costs, chosen: [Span], at: Size) -> Name {
  require at < chosen.size
  proved require segments.is_cover(@terms, @segments, 0, @terms.size)
  proved require costs.size == @segments.size and is_tiling(chosen, 0, costs.size)
  claim name.is_made_of(result, @source, @terms_of(chosen[at]))
  claim every other in result.other_readings {
    other.doubt != :grouping or any first in 0..=at {
      any last in at..chosen.size {
        is_reading_between(
          other.names,
          @source,
          @terms,
          @segments[chosen[first].start].start,
          @segments[chosen[last].end - 1].end,
        )
      }
    }
  }

  var found = @name(chosen[at])
  for runs in regroupings(costs, chosen, at) {
    found.other_readings.push(OtherReading { doubt: :grouping, names: @names_of(runs) })
  }

  found
}

fn Byline.names_of(self, runs: [Span]) -> List<Name> {
  proved require segments.is_cover(@terms, @segments, 0, @terms.size)
  proved require runs.size > 0 and runs[runs.size - 1].end <= @segments.size
  proved require is_tiling(runs, runs[0].start, runs[runs.size - 1].end)
  claim is_reading_between(
    result,
    @source,
    @terms,
    @segments[runs[0].start].start,
    @segments[runs[runs.size - 1].end - 1].end,
  )

  found = runs.map(run => @name(run))
  spec spans = runs.map(run => @span_of(run))
  proof ends_rise(@terms, @segments, runs[runs.size - 1].end - 1)
  prove segments.is_cover(
    @terms,
    spans,
    @segments[runs[0].start].start,
    @segments[runs[runs.size - 1].end - 1].end,
  )
  prove are_at(found, @source, @terms, spans)
  found
}

// The other ways to group the segments of `chosen[at]`. Each is built around one run that wasn't
// chosen, and covers exactly the chosen runs that this one overlaps. Doubts in different places
// aren't combined, since a long byline has exponentially many readings.
fn regroupings(costs: Costs, chosen: [Span], at: Size) -> List<List<Span>> {
  require at < chosen.size
  proved require is_tiling(chosen, 0, costs.size)
  claim every runs in result { is_regrouping(runs, chosen, at) }

  own = chosen[at]
  var found = List<List<Span>>()
  for start in max(own.start - (max_segments - 1), 0)..own.end {
    for end in max(start, own.start) + 1..=min(start + max_segments, costs.size) {
      run = Span { start, end }
      if run == own or costs[start][end - start - 1] is none { continue }

      var first = at, last = at
      while chosen[first].start > start { first -= 1 }
      while chosen[last].end < end { last += 1 }
      before = cheapest(costs, chosen[first].start, start)
      runs = before + [run] + cheapest(costs, end, chosen[last].end)
      prove first <= at <= last and is_tiling(runs, chosen[first].start, chosen[last].end)
      found.push_unique(runs)
    }
  }

  found
}

// Cuts the segments from `start` to `end` into the runs that cost least. In a tie, the earlier name
// is the longer.
fn cheapest(costs: Costs, start: Size, end: Size) -> List<Span> {
  require start <= end <= costs.size
  claim is_tiling(result, start, end)

  // The least cost of the segments from each one on, and the size of the first run that gives it.
  count = end - start
  var totals = List.filled(count + 1, 0), sizes = List.filled(count, 1)
  for at in reverse 0..count {
    invariant sizes.size == count and every i, size in sizes { 1 <= size <= count - i }

    alone = costs[start + at][0] else panic("a segment can always be a name by itself")
    totals[at] = alone + totals[at + 1]
    for size in 2..=min(max_segments, count - at) {
      if costs[start + at][size - 1] is some(cost) and cost + totals[at + size] <= totals[at] {
        totals[at] = cost + totals[at + size]
        sizes[at] = size
      }
    }
  }

  var runs = List<Span>(), next = start
  while next < end {
    size = sizes[next - start]
    runs.push(Span { start: next, end: next + size })
    next += size
  }

  runs
}

fn Byline.name(self, run: Span) -> Name {
  claim name.is_made_of(result, @source, @terms_of(run))
  claim every other in result.other_readings { other.doubt != :grouping }

  terms = @terms_of(run)
  name.with_readings(@source, terms, labels.readings(terms, @conventions), @conventions)
}

// A run's terms, with any separators that lie inside it.
fn Byline.terms_of(self, run: Span) -> [Term] {
  span = @span_of(run)
  @terms[span.start..span.end]
}

fn Byline.span_of(self, run: Span) -> Span {
  Span { start: @segments[run.start].start, end: @segments[run.end - 1].end }
}

fn Byline.costs(self) -> Costs {
  claim result.size == @segments.size

  var costs: Costs = List.filled(@segments.size, [none; max_segments])
  for start in 0..@segments.size {
    for size in 1..=min(max_segments, @segments.size - start) {
      costs[start][size - 1] = @cost(Span { start, end: start + size })
    }
  }

  costs
}

fn Byline.cost(self, run: Span) -> Int? {
  terms = @terms_of(run)
  is_organization = terms.any(term => term.listed.organization_word)
  joins = run.end - run.start - 1
  if joins > 0 {
    parts = @segments[run.start..run.end].map(segment => @terms[segment.start..segment.end])
    may_join = if is_organization {
      may_join_organization(parts)
    } else {
      @conventions.commas != :between_names and may_join_person(parts)
    }

    if not may_join { return none }
  }

  found = labels.labelings(terms, @conventions)
  oddness = oddness_of(terms, try found.first())
  for at in run.start + 1..run.end {
    if segments.are_two_people(@terms, @segments[at - 1], @segments[at]) { return two_people_cost }
  }

  // Whoever writes semicolons between names probably keeps commas for use inside them.
  if @has_semicolons and not is_organization { oddness } else { oddness + joins * join_cost }
}

// "Dr. Vega, Dr. Okoro" is never one person.
fn may_join_person(segments: [[Term]]) -> Bool {
  segments.count(terms => terms[0].listed.title and not terms.all(labels.is_affix)) <= 1
}

// An organization doesn't take in a neighbor that's in braces or is plainly a person. But a lone
// word such as "LLC" may end any name.
fn may_join_organization(segments: [[Term]]) -> Bool {
  if segments is [_, [last]]
      and last.listed.organization_word
      and not spelling.is_braced(last.text) {
    return true
  }

  segments.all(terms => {
    is_person =
      terms.any(labels.is_personal) and not terms.any(term => term.listed.organization_word)
    not is_person and not (terms is [only] and spelling.is_braced(only.text))
  })
}

// The cost of a name that's valid, but is more often half of an inverted one.
fn oddness_of(terms: [Term], labeling: Labeling) -> Int {
  require terms.size > 0

  last = terms[terms.size - 1]
  if labeling.parts.has(:organization) {
    return if terms.size == 1 and not spelling.is_braced(last.text) { lone_word_cost } else { 0 }
  }

  if not labeling.parts.has(:given) and not labeling.parts.has(:title) { return lone_word_cost }

  // These are the endings of "Ana de la" and "Gabriel J.".
  ends_oddly = (last.listed.particle and not spelling.starts_with_capital(last.text))
    or (spelling.is_dotted_initials(last.text) and not last.listed.suffix)

  has_comma = terms[1..].any(term => term.gap == :comma)
  if ends_oddly and not has_comma { odd_ending_cost } else { 0 }
}

// The claims are written in terms of these definitions, which are never compiled.

// Whether the names have each of the terms once and in order, leaving out only separators, and
// would still if any one of their other readings were taken.
pub spec fn is_reading(names: [Name], source: Str, terms: [Term]) -> Bool {
  any spans: List<Span> {
    segments.is_cover(terms, spans, 0, terms.size)
      and are_at(names, source, terms, spans)
      and regroupings_fit(names, source, terms, spans)
  }
}

spec fn are_at(names: [Name], source: Str, terms: [Term], spans: [Span]) -> Bool {
  names.size == spans.size and every at, span in spans {
    span.end <= terms.size and name.is_made_of(names[at], source, terms[span.start..span.end])
  }
}

// Whether each other grouping reads the terms of its own name, and perhaps of whole neighbors.
spec fn regroupings_fit(names: [Name], source: Str, terms: [Term], spans: [Span]) -> Bool {
  names.size == spans.size and every at, own in names {
    every other in own.other_readings {
      other.doubt != :grouping or any first in 0..=at {
        any last in at..spans.size {
          is_reading_between(other.names, source, terms, spans[first].start, spans[last].end)
        }
      }
    }
  }
}

spec fn is_reading_between(
  names: [Name],
  source: Str,
  terms: [Term],
  start: Int,
  end: Int,
) -> Bool {
  opaque
  any spans: List<Span> {
    segments.is_cover(terms, spans, start, end) and are_at(names, source, terms, spans)
  }
}

spec fn is_regrouping(runs: [Span], chosen: [Span], at: Int) -> Bool {
  0 <= at < chosen.size and runs.size > 0 and any first in 0..=at {
    any last in at..chosen.size { is_tiling(runs, chosen[first].start, chosen[last].end) }
  }
}

// Whether the runs follow each other from `start` to `end`, with nothing between them.
spec fn is_tiling(runs: [Span], start: Int, end: Int) -> Bool {
  (every at, run in runs {
    run.start == segments.end_before(runs, at, start) and run.end <= end
  }) and segments.end_before(runs, runs.size, start) == end
}

// No segment ends after a later one does.
proof fn ends_rise(terms: [Term], spans: [Span], last: Int) {
  require segments.is_cover(terms, spans, 0, terms.size), 0 <= last < spans.size
  claim every at in 0..=last { spans[at].end <= spans[last].end }

  if last > 0 { ends_rise(terms, spans, last - 1) }
}
