// Gives each run of segments a cost as one name, and finds the runs that cost least.

import ./affixes { is_affix }
import ./conventions { Conventions }
import ./labels { Labeling }
import ./segments { Span }
import ./spelling
import ./terms { Term }

// A person needs three at most, as in "Newton, Isaac, Sir". An organization with more needs braces.
pub const max_segments = 3

// A name costs `join_cost` for each segment after its first, and more if it looks like half of one.
// A join is cheaper than either kind of half, so "Okoro, Ben" and "Lloyd Webber, Andrew J." are one
// name each, and "Ana Vega, Ben Okoro" is two. Costs are added up, so the amounts matter and not
// just their order: two joins cost more than an odd ending, and tie with a lone word.
const join_cost = 2
const odd_ending_cost = 3  // as in "Andrew J." and "Ana de la"
const lone_word_cost = 4   // as in "Okoro", "van Gogh" and "Sons"

// This is more than a run's segments can cost by themselves, so it's never in the first reading.
const unlikely_cost = max_segments * lone_word_cost + 1

// A run may cost less than nothing, once its `hidden_oddness` is taken off.
type Cost = Int where -lone_word_cost <= it <= unlikely_cost

// For each segment, the costs of the runs of one, two and three segments that start there. A run
// that can't be a name has none.
pub type Costs = List<[Cost?; max_segments]>

// How a byline is first read: each of the runs is one name.
pub data Plan { segments: List<Span>, costs: Costs, runs: List<Span> }

pub fn Plan.of(terms: [Term], conventions: Conventions) -> Plan {
  claim if segments.is_citation(terms) and conventions.commas != :within_names {
    segments.are_between_commas(terms, result.segments)
      and every run in result.runs { run.end == run.start + 1 }
  }

  spans = segments.segments(terms, conventions)
  costs = costs_of(terms, spans, conventions)
  Plan { runs: cheapest(costs, 0, costs.size), segments: spans, costs }
}

// All that a cost may depend on.
type Facts { terms: [Term], segments: [Span], conventions: read Conventions, has_semicolons: Bool }
  claim segments.are_segments(@terms, @segments, @conventions)

fn costs_of(terms: [Term], spans: [Span], conventions: Conventions) -> Costs {
  proved require segments.are_segments(terms, spans, conventions)
  claim result.size == spans.size and every row in result { row[0] is not none }
  claim every run: Span {
    if is_allowed(result, run) { is_name(terms, spans, run, conventions) }
  }

  claim if is_cited(terms, spans) {
    every row in result { keeps_apart(row) }
  }

  // One that comes before the first name is a stray.
  has_semicolons =
    spans.first() is some(first) and terms[first.start + 1..].any(term => term.gap == :semicolon)

  facts = Facts { terms, segments: spans, conventions, has_semicolons }
  var costs: Costs = List.filled(spans.size, [none; max_segments])
  for start in 0..spans.size {
    // Only a run that can be a name is ever given a cost.
    invariant every run: Span {
      if is_allowed(costs, run) { is_name(terms, spans, run, conventions) }
    }

    for size in 1..min(max_segments, spans.size - start) + 1 {
      invariant size == 1 or costs[start][0] is not none
      invariant if is_cited(terms, spans) {
        every row in costs { keeps_apart(row) }
      }

      costs[start][size - 1] = facts.cost(Span { start, end: start + size })
    }
  }

  costs
}

// It's none if the run can't be one name.
fn Facts.cost(self, run: Span) -> Cost? {
  require run.end <= @segments.size, run.end - run.start <= max_segments
  claim if run.end == run.start + 1 { result is not none }
  claim if result is not none { is_name(@terms, @segments, run, @conventions) }
  claim if result is some(cost) and run.end == run.start + 1 { cost <= lone_word_cost }
  claim if result is some(cost) and run.end > run.start + 1 and is_cited(@terms, @segments) {
    cost == unlikely_cost
  }

  bond = try @bond(run)
  labelings = labels.labelings(@terms_of(run.start, run.end), @conventions)
  first = try labelings.first_where(labeling => bond.allows(labeling))
  is_unlikely = bond == :unlikely_person or @has_separating_comma(run, labelings)
  if is_unlikely { unlikely_cost } else { @likely_cost(run, first) }
}

// The terms of the segments from `start` to `end`, with any separators between them.
fn Facts.terms_of(self, start: Size, end: Size) -> [Term] {
  require start < end <= @segments.size
  claim result.size > 0 and result == @terms[@segments[start].start..@segments[end - 1].end]

  // The segments are in order, so their terms are a slice.
  proof segments.spans_rise(@terms, @segments, end - 1)
  @terms[@segments[start].start..@segments[end - 1].end]
}

// What a run's segments could be together, if their words have such a labeling.
type Bond =
  | name             // a person or an organization
  | unlikely_person  // two names first, as "Church, George M." and "Dr. Berg, Dean van der" are

fn Bond.allows(self, labeling: Labeling) -> Bool {
  self == :name or not labeling.parts.has(:organization)
}

// It's none if the segments have to stay apart, however their words could be labeled.
fn Facts.bond(self, run: Span) -> Bond? {
  require run.end <= @segments.size

  if run.end == run.start + 1 { return :name }
  if is_organization_ending(@terms_of(run.start + 1, run.end)) { return :name }

  terms = @terms_of(run.start, run.end)
  members = @segments[run.start..run.end].map(segment => @terms[segment.start..segment.end])
  has_organization_word = terms.any(term => term.listed.organization_word)
  if has_organization_word and may_join_organization(members) { return :name }

  // Any other run can only be a person with commas inside the name.
  if @conventions.commas == :between_names { return none }
  if has_two_titled(members) {
    return if labels.may_invert_at_affix(terms) { :unlikely_person } else { none }
  }

  if has_organization_word { :unlikely_person } else { :name }
}

// Whether the terms may end any name, as "LLC", "Sons Inc." and "Company, LLC" may. They're a lone
// organization word, and then any that are abbreviated or directly follow a comma.
fn is_organization_ending(terms: [Term]) -> Bool {
  for at, term in terms {
    if at > 0 and term.gap == :semicolon { return false }
    if term.listed.separator { continue }
    if not term.listed.organization_word or spelling.is_braced(term.text) { return false }

    is_lone = at == 0 or (term.gap == :comma and not terms[at - 1].listed.separator)
    if not (is_lone or term.text.ends_with(".")) { return false }
  }

  true
}

// Whether an organization may take in all of the segments. It leaves out one that's in braces, or
// is plainly a person, as "Dr. Okoro" is.
fn may_join_organization(segments: [[Term]]) -> Bool {
  segments.all(terms => {
    is_person =
      terms.any(labels.is_personal) and not terms.any(term => term.listed.organization_word)
    not is_person and not (terms is [only] and spelling.is_braced(only.text))
  })
}

// Whether several of the segments have a title before a name, as in "Dr. Vega, Dr. Okoro".
fn has_two_titled(segments: [[Term]]) -> Bool {
  proved require every terms in segments { terms.size > 0 }

  segments.count(terms => terms[0].listed.title and not terms.all(is_affix)) > 1
}

// Whether the run has a comma that separates first, as in "Okoro JR, Ben A" and "王伟、李娜".
fn Facts.has_separating_comma(self, run: Span, labelings: [Labeling]) -> Bool {
  require run.end <= @segments.size
  claim if run.end > run.start + 1 and is_cited(@terms, @segments) { result }

  for at in run.start + 1..run.end {
    if segments.are_two_people(@terms, @segments[at - 1], @segments[at]) { return true }
    if @conventions.commas == :unknown
        and inverts_at_list_comma(labelings, @terms_of(at, run.end)) {
      return true
    }
  }

  false
}

// Whether `rest`, which ends a name, follows a list comma and has the given names' piece in any of
// the name's labelings.
fn inverts_at_list_comma(labelings: [Labeling], rest: [Term]) -> Bool {
  require rest.size > 0

  rest[0].follows_list_comma and labelings.any(labeling => {
    labeling.parts.last_items(rest.size).any(part => part is :given | :particle)
  })
}

// The cost of a run that may well be one name, given its likeliest labeling.
fn Facts.likely_cost(self, run: Span, labeling: Labeling) -> Cost {
  require run.end <= @segments.size, run.end - run.start <= max_segments
  claim if run.end == run.start + 1 { result <= lone_word_cost }

  is_organization = labeling.parts.has(:organization)
  oddness = oddness_of(@terms_of(run.start, run.end), labeling)

  // Whoever writes semicolons between names probably keeps commas for use inside a person's.
  joins = if @has_semicolons and not is_organization { 0 } else { run.end - run.start - 1 }
  oddness + joins * join_cost - @hidden_oddness(run, is_organization)
}

// The cost of a name that's valid, but is more often half of an inverted one.
fn oddness_of(terms: [Term], labeling: Labeling) -> Int {
  require terms.size > 0

  last = terms[terms.size - 1]
  if labeling.parts.has(:organization) {
    return if terms.size == 1 and not spelling.is_braced(last.text) { lone_word_cost } else { 0 }
  }

  if not labeling.parts.has(:given) and not labeling.parts.has(:title) { return lone_word_cost }

  has_comma = terms[1..].any(term => term.gap == :comma)
  if is_odd_ending(last) and not has_comma { odd_ending_cost } else { 0 }
}

// These are the endings of "Ana de la" and "Gabriel J.".
fn is_odd_ending(term: Term) -> Bool {
  (term.listed.particle and not spelling.starts_with_capital(term.text))
    or (spelling.is_dotted_initials(term.text) and not term.listed.suffix)
}

// "Sons, Inc." and "Gabriel J., Jr." need the name before them as much as "Sons" and "Gabriel J."
// do, but their last words hide that. They cost nothing by themselves, or they'd be just as keen to
// take in the name after them. So what they hide is taken off a run that gives them the one before.
fn Facts.hidden_oddness(self, run: Span, is_organization: Bool) -> Int {
  require run.end <= @segments.size, run.end - run.start <= max_segments
  claim 0 <= result
  claim result
    <= if is_organization { (run.end - run.start - 1) * lone_word_cost } else { odd_ending_cost }

  var hidden = 0
  for at in run.start + 1..run.end {
    if is_organization {
      if @hides_lone_word(at, run.end) { hidden += lone_word_cost }
    } else if hides_odd_ending(@terms_of(at, at + 1), @conventions) {
      // A person has only one piece of given names, so no other counts.
      return odd_ending_cost
    }
  }

  hidden
}

// Whether the segments from `start` to `end` are an organization's ending of several words. Part of
// a longer ending doesn't count where that would only move the cut in a name that's too long, such
// as "J. Wiley & Sons, Group, LLC".
fn Facts.hides_lone_word(self, start: Size, end: Size) -> Bool {
  require 0 < start < end <= @segments.size

  ending = @terms_of(start, end)
  if ending.size == 1 or not is_organization_ending(ending) { return false }

  // There "Sons, Group" stops short of the ending's end, and would leave "LLC" by itself.
  stops_short = end < @segments.size and is_organization_ending(@terms_of(start, end + 1))

  // And "Group, LLC" only gains "Sons", which fills the run and leaves no room for "J. Wiley".
  gains_no_name = end - (start - 1) == max_segments
    and @terms_of(start - 1, start).size == 1
    and is_organization_ending(@terms_of(start - 1, end))

  not (stops_short or gains_no_name)
}

// Whether a segment would end oddly without its suffixes, as "Gabriel J., Jr." would.
fn hides_odd_ending(terms: [Term], conventions: Conventions) -> Bool {
  last =
    terms.find_last_where(term => not term.listed.suffix or is_odd_ending(term)) else return false
  bare = terms[..last + 1]
  bare.size < terms.size
    and is_odd_ending(terms[last])
    and labels.labelings(bare, conventions).first() is some(labeling)
    and oddness_of(bare, labeling) == odd_ending_cost
}

// Cuts the segments from `start` to `end` into the runs that cost least. In a tie, the earlier name
// is the longer.
pub fn cheapest(costs: Costs, start: Size, end: Size) -> List<Span> {
  require start <= end <= costs.size
  proved require every row in costs { row[0] is not none }
  claim is_tiling(result, start, end) and every run in result { is_allowed(costs, run) }
  claim if (every row in costs { keeps_apart(row) }) {
    every run in result { run.end == run.start + 1 }
  }

  // The least cost of the segments from each one on, and the size of the first run that gives it.
  count = end - start
  var totals = List.filled(count + 1, 0), sizes = List.filled(count, 1)
  for at in reverse 0..count {
    invariant sizes.size == count and every i, size in sizes { 1 <= size <= count - i }
    invariant every i, size in sizes {
      size <= max_segments and costs[start + i][size - 1] is not none
    }

    // No total overflows.
    invariant totals.size == count + 1 and every i, total in totals {
      (i - count) * lone_word_cost <= total <= (count - i) * unlikely_cost
    }

    // Taking a segment by itself adds so little that no unlikely run can do better.
    invariant if (every row in costs { keeps_apart(row) }) {
      (every size in sizes { size == 1 })
        and every i in at..count { totals[i] <= totals[i + 1] + lone_word_cost }
    }

    alone = costs[start + at][0] else never
    totals[at] = alone + totals[at + 1]
    for size in 2..=min(max_segments, count - at) {
      if costs[start + at][size - 1] is some(cost) and cost + totals[at + size] <= totals[at] {
        totals[at] = cost + totals[at + size]
        sizes[at] = size
      }
    }
  }

  var runs = List<Span>(), next = start
  while next < end {
    decreases end - next

    size = sizes[next - start]
    runs.push(Span { start: next, end: next + size })
    next += size
  }

  runs
}

// The claims are written in terms of these definitions, which are never compiled.

pub spec fn is_allowed(costs: Costs, run: Span) -> Bool {
  run.end <= costs.size
    and run.end - run.start <= max_segments
    and costs[run.start][run.end - run.start - 1] is not none
}

// Whether the spans are the short names of a citation.
spec fn is_cited(terms: [Term], spans: [Span]) -> Bool {
  segments.is_citation(terms) and segments.are_between_commas(terms, spans)
}

// Whether each run that starts at a segment costs more than its segments could by themselves.
spec fn keeps_apart(row: [Cost?; max_segments]) -> Bool {
  every at, entry in row {
    if entry is some(cost) {
      if at == 0 { cost <= lone_word_cost } else { cost == unlikely_cost }
    }
  }
}

// Whether a run of the spans can be read as one name.
pub spec fn is_name(terms: [Term], spans: [Span], run: Span, conventions: Conventions) -> Bool {
  run.end <= spans.size
    and segments.is_name(terms, spans[run.start].start, spans[run.end - 1].end, conventions)
}

// Whether the runs follow each other from `start` to `end`, with nothing between them.
pub spec fn is_tiling(runs: [Span], start: Int, end: Int) -> Bool {
  (every at, run in runs {
    run.start == segments.end_before(runs, at, start) and run.end <= end
  }) and segments.end_before(runs, runs.size, start) == end
}
