// Gives each run of segments a cost as one name, and finds the runs that cost least.

import ./conventions { Conventions }
import ./labels { Labeling, ListedGiven }
import ./segments { Span }
import ./spelling
import ./vocabulary { Term }

// A person needs three at most, as in "Newton, Isaac, Sir". An organization with more needs braces.
pub const max_segments = 3

// Only the order of these matters much: two segments are joined if either would be odd by itself.
const join_cost = 2
const odd_ending_cost = 3
const lone_word_cost = 4

// This is more than a run's segments can cost by themselves, so it's never in the first reading.
const unlikely_cost = max_segments * lone_word_cost + 1

// A run may cost less than nothing, if it takes in a segment whose ending hides how odd it is.
type Cost = Int where -lone_word_cost <= it <= unlikely_cost

// For each segment, the costs of the runs of one, two and three segments that start there. A run
// that can't be a name has none.
pub type Costs = List<[Cost?; max_segments]>

// How a byline is first read: each of the runs is one name.
pub data Plan { segments: List<Span>, costs: Costs, runs: List<Span> }

pub fn Plan.of(terms: [Term], conventions: Conventions) -> Plan {
  claim if segments.is_citation(terms) and conventions.commas != :within_names {
    segments.are_between_commas(terms, result.segments)
      and every run in result.runs { run.end == run.start + 1 }
  }

  spans = segments.segments(terms, conventions)
  costs = costs_of(terms, spans, conventions)
  Plan { runs: cheapest(costs, 0, costs.size), segments: spans, costs }
}

// All that a cost may depend on.
type Facts { terms: [Term], segments: [Span], conventions: read Conventions, has_semicolons: Bool }
  claim segments.are_segments(@terms, @segments, @conventions)

fn costs_of(terms: [Term], spans: [Span], conventions: Conventions) -> Costs {
  proved require segments.are_segments(terms, spans, conventions)
  claim result.size == spans.size and every row in result { row[0] is not none }
  claim every run: Span {
    if is_allowed(result, run) { is_name(terms, spans, run, conventions) }
  }

  claim if is_cited(terms, spans) {
    every row in result { keeps_apart(row) }
  }

  // One that comes before the first name is a stray.
  has_semicolons =
    spans.first() is some(first) and terms[first.start + 1..].any(term => term.gap == :semicolon)

  facts = Facts { terms, segments: spans, conventions, has_semicolons }
  var costs: Costs = List.filled(spans.size, [none; max_segments])
  for start in 0..spans.size {
    // Only a run that can be a name is ever given a cost.
    invariant every run: Span {
      if is_allowed(costs, run) { is_name(terms, spans, run, conventions) }
    }

    for size in 1..min(max_segments, spans.size - start) + 1 {
      invariant size == 1 or costs[start][0] is not none
      invariant if is_cited(terms, spans) {
        every row in costs { keeps_apart(row) }
      }

      costs[start][size - 1] = facts.cost(Span { start, end: start + size })
    }
  }

  costs
}

fn Facts.cost(self, run: Span) -> Cost? {
  require run.end <= @segments.size, run.end - run.start <= max_segments
  claim if run.end == run.start + 1 { result is not none }
  claim if result is not none { is_name(@terms, @segments, run, @conventions) }
  claim if result is some(cost) and run.end == run.start + 1 { cost <= lone_word_cost }
  claim if result is some(cost) and run.end > run.start + 1 and is_cited(@terms, @segments) {
    cost == unlikely_cost
  }

  terms = @terms_of(run.start, run.end)
  is_organization = terms.any(term => term.listed.organization_word)
  joins = run.end - run.start - 1
  if joins > 0 {
    parts = @segments[run.start..run.end].map(segment => @terms[segment.start..segment.end])
    has_ending = is_organization_ending(@terms_of(run.start + 1, run.end))
    if not (has_ending or (is_organization and may_join_organization(parts))) {
      if @conventions.commas == :between_names { return none }

      is_titled_twice = has_two_titled(parts)
      if is_titled_twice and ListedGiven.of(terms) is none { return none }

      // "Church, George M." and "Dr. Berg, Dean van der" are two names first, but may be a person.
      if is_organization or is_titled_twice {
        labelings = labels.labelings(terms, @conventions)
        return if labelings.any(each => not each.parts.has(:organization)) {
          unlikely_cost
        } else {
          none
        }
      }
    }
  }

  prove if joins > 0 and is_cited(@terms, @segments) {
    segments.are_cited(@terms, @segments[run.start], @segments[run.start + 1])
  }

  found = labels.labelings(terms, @conventions)
  oddness = oddness_of(terms, try found.first())
  for at in run.start + 1..run.end {
    if segments.are_two_people(@terms, @segments[at - 1], @segments[at]) { return unlikely_cost }
    if @conventions.commas == :unknown and inverts_at_list_comma(found, @terms_of(at, run.end)) {
      return unlikely_cost
    }
  }

  if is_organization {
    return oddness + joins * join_cost - @hidden_lone_words(run) * lone_word_cost
  }

  // Whoever writes semicolons between names probably keeps commas for use inside them.
  plain = if @has_semicolons { oddness } else { oddness + joins * join_cost }
  for at in run.start + 1..run.end {
    if hides_odd_ending(@terms_of(at, at + 1), @conventions) { return plain - odd_ending_cost }
  }

  plain
}

// How many of the run's later segments start an ending of several words. "Sons, Inc." needs the
// name before it as much as "Sons" does. It costs nothing by itself, or it would also take in the
// name after it.
fn Facts.hidden_lone_words(self, run: Span) -> Size {
  require run.end <= @segments.size
  claim result < run.end - run.start

  var count: Size = 0
  for at in run.start + 1..run.end {
    ending = @terms_of(at, run.end)
    if ending.size == 1 or not is_organization_ending(ending) { continue }

    // Part of a longer ending doesn't count, where that would only move the cut in a long name.
    goes_on = run.end < @segments.size and is_organization_ending(@terms_of(at, run.end + 1))
    leaves_no_room = run.end - (at - 1) == max_segments
      and @terms_of(at - 1, at).size == 1
      and is_organization_ending(@terms_of(at - 1, run.end))

    if not (goes_on or leaves_no_room) { count += 1 }
  }

  count
}

// The terms of the segments from `start` to `end`, with any separators between them.
fn Facts.terms_of(self, start: Size, end: Size) -> [Term] {
  require start < end <= @segments.size
  claim result.size > 0 and result == @terms[@segments[start].start..@segments[end - 1].end]

  // The segments are in order, so their terms are a slice.
  proof segments.spans_rise(@terms, @segments, end - 1)
  @terms[@segments[start].start..@segments[end - 1].end]
}

// Whether `rest`, which ends a name, follows a list comma and has the given names' piece in any of
// the name's labelings.
fn inverts_at_list_comma(labelings: [Labeling], rest: [Term]) -> Bool {
  require rest.size > 0

  rest[0].follows_list_comma and labelings.any(labeling => {
    labeling.parts.last_items(rest.size).any(part => part is :given | :particle)
  })
}

// As in "Dr. Vega, Dr. Okoro", which is never one person.
fn has_two_titled(segments: [[Term]]) -> Bool {
  proved require every terms in segments { terms.size > 0 }

  segments.count(terms => terms[0].listed.title and not terms.all(labels.is_affix)) > 1
}

// Whether the terms may end any name, as "LLC", "Sons Inc." and "Company, LLC" may. They're a lone
// organization word, and then any that are abbreviated or directly follow a comma.
fn is_organization_ending(terms: [Term]) -> Bool {
  for at, term in terms {
    if at > 0 and term.gap == :semicolon { return false }
    if term.listed.separator { continue }
    if not term.listed.organization_word or spelling.is_braced(term.text) { return false }

    is_lone = at == 0 or (term.gap == :comma and not terms[at - 1].listed.separator)
    if not (is_lone or term.text.ends_with(".")) { return false }
  }

  true
}

// Otherwise an organization doesn't take in a neighbor that's in braces or is plainly a person.
fn may_join_organization(segments: [[Term]]) -> Bool {
  segments.all(terms => {
    is_person =
      terms.any(labels.is_personal) and not terms.any(term => term.listed.organization_word)
    not is_person and not (terms is [only] and spelling.is_braced(only.text))
  })
}

// The cost of a name that's valid, but is more often half of an inverted one.
fn oddness_of(terms: [Term], labeling: Labeling) -> Int {
  require terms.size > 0

  last = terms[terms.size - 1]
  if labeling.parts.has(:organization) {
    return if terms.size == 1 and not spelling.is_braced(last.text) { lone_word_cost } else { 0 }
  }

  if not labeling.parts.has(:given) and not labeling.parts.has(:title) { return lone_word_cost }

  has_comma = terms[1..].any(term => term.gap == :comma)
  if is_odd_ending(last) and not has_comma { odd_ending_cost } else { 0 }
}

// These are the endings of "Ana de la" and "Gabriel J.".
fn is_odd_ending(term: Term) -> Bool {
  (term.listed.particle and not spelling.starts_with_capital(term.text))
    or (spelling.is_dotted_initials(term.text) and not term.listed.suffix)
}

// Whether a segment would end oddly without its suffixes. "Gabriel J., Jr." needs the name before
// it as much as "Gabriel J." does.
fn hides_odd_ending(terms: [Term], conventions: Conventions) -> Bool {
  last =
    terms.find_last_where(term => not term.listed.suffix or is_odd_ending(term)) else return false
  bare = terms[..last + 1]
  bare.size < terms.size
    and is_odd_ending(terms[last])
    and labels.labelings(bare, conventions).first() is some(labeling)
    and oddness_of(bare, labeling) == odd_ending_cost
}

// Cuts the segments from `start` to `end` into the runs that cost least. In a tie, the earlier name
// is the longer.
pub fn cheapest(costs: Costs, start: Size, end: Size) -> List<Span> {
  require start <= end <= costs.size
  proved require every row in costs { row[0] is not none }
  claim is_tiling(result, start, end) and every run in result { is_allowed(costs, run) }
  claim if (every row in costs { keeps_apart(row) }) {
    every run in result { run.end == run.start + 1 }
  }

  // The least cost of the segments from each one on, and the size of the first run that gives it.
  count = end - start
  var totals = List.filled(count + 1, 0), sizes = List.filled(count, 1)
  for at in reverse 0..count {
    invariant sizes.size == count and every i, size in sizes { 1 <= size <= count - i }
    invariant every i, size in sizes {
      size <= max_segments and costs[start + i][size - 1] is not none
    }

    // No total overflows.
    invariant totals.size == count + 1 and every i, total in totals {
      (i - count) * lone_word_cost <= total <= (count - i) * unlikely_cost
    }

    // Taking a segment by itself adds so little that no unlikely run can do better.
    invariant if (every row in costs { keeps_apart(row) }) {
      (every size in sizes { size == 1 })
        and every i in at..count { totals[i] <= totals[i + 1] + lone_word_cost }
    }

    alone = costs[start + at][0] else never
    totals[at] = alone + totals[at + 1]
    for size in 2..=min(max_segments, count - at) {
      if costs[start + at][size - 1] is some(cost) and cost + totals[at + size] <= totals[at] {
        totals[at] = cost + totals[at + size]
        sizes[at] = size
      }
    }
  }

  var runs = List<Span>(), next = start
  while next < end {
    decreases end - next

    size = sizes[next - start]
    runs.push(Span { start: next, end: next + size })
    next += size
  }

  runs
}

// The claims are written in terms of these definitions, which are never compiled.

pub spec fn is_allowed(costs: Costs, run: Span) -> Bool {
  run.end <= costs.size
    and run.end - run.start <= max_segments
    and costs[run.start][run.end - run.start - 1] is not none
}

// Whether the spans are the short names of a citation.
spec fn is_cited(terms: [Term], spans: [Span]) -> Bool {
  segments.is_citation(terms) and segments.are_between_commas(terms, spans)
}

// Whether each run that starts at a segment costs more than its segments could by themselves.
spec fn keeps_apart(row: [Cost?; max_segments]) -> Bool {
  every at, entry in row {
    if entry is some(cost) {
      if at == 0 { cost <= lone_word_cost } else { cost == unlikely_cost }
    }
  }
}

// Whether a run of the spans can be read as one name.
pub spec fn is_name(terms: [Term], spans: [Span], run: Span, conventions: Conventions) -> Bool {
  run.end <= spans.size
    and segments.is_name(terms, spans[run.start].start, spans[run.end - 1].end, conventions)
}

// Whether the runs follow each other from `start` to `end`, with nothing between them.
pub spec fn is_tiling(runs: [Span], start: Int, end: Int) -> Bool {
  (every at, run in runs {
    run.start == segments.end_before(runs, at, start) and run.end <= end
  }) and segments.end_before(runs, runs.size, start) == end
}
