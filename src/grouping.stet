// Decides which of a byline's segments form one name.
//
// Every run of segments that can be a name has a cost, which is higher the less it looks like one.
// The byline is read in the way that costs least in all, and each run that was passed over gives
// another reading to the names that it overlaps.

import ./conventions { Conventions }
import ./costs { Costs, Plan, cheapest, is_allowed, is_name, is_tiling, max_segments }
import ./credits { Credits, are_passages }
import ./labels
import ./name { Name, OtherReading }
import ./segments { Span }
import ./source { Source }
import ./survey { Passage }
import ./terms { Term }
import ./tokens { Token, are_excerpts }

type Byline {
  source: read Source,
  tokens: [Token],
  terms: [Term],
  conventions: read Conventions,
  segments: [Span],
}
  claim @tokens.size == @terms.size and are_excerpts(@source.text, @tokens)
  claim segments.is_cover(@terms, @segments, 0, @terms.size)

// The names of each passage in turn.
pub fn names_in(credits: Credits, conventions: Conventions) -> List<Name> {
  proved require are_passages(credits.passages, credits.source.text, conventions)
  claim are_read_from(result, credits, conventions)
  claim if credits.passages is [only] {
    names(credits.source, only.tokens, only.terms, conventions) returns _
  }

  claim if credits.passages is [only] {
    result == names(credits.source, only.tokens, only.terms, conventions)
  }

  var found = List<Name>()
  spec var groups = List<List<Name>>()
  for at, passage in credits.passages {
    invariant groups.size == at and found == groups.flat_map(group => group)

    own = names(credits.source, passage.tokens, passage.terms, conventions)
    spec groups = groups + [own]
    found.append(own)
  }

  found
}

pub fn names(
  source: Source,
  tokens: [Token],
  terms: [Term],
  conventions: Conventions,
) -> List<Name> {
  require tokens.size == terms.size
  proved require are_excerpts(source.text, tokens)
  claim is_reading(result, source, tokens, terms, conventions)
  claim every at, token in tokens {
    terms[at].listed.separator or any found in result { name.has_word(found, token) }
  }

  claim Plan.of(terms, conventions) returns _
  claim follow_plan(result, source, tokens, terms, conventions, Plan.of(terms, conventions))

  plan = Plan.of(terms, conventions)
  byline = Byline { source, tokens, terms, conventions, segments: plan.segments }
  costs = plan.costs
  chosen = plan.runs
  var found = List<Name>()
  for at in 0..chosen.size { found.push(byline.name_with_regroupings(costs, chosen, at)) }

  spec spans = chosen.map(run => byline.span_of(run))
  prove segments.is_cover(terms, spans, 0, terms.size)
  prove regroupings_fit(found, source, tokens, terms, spans, conventions)
  proof no_word_is_left_out(found, source, tokens, terms, spans, conventions)
  found
}

fn Byline.name_with_regroupings(self, costs: Costs, chosen: [Span], at: Size) -> Name {
  require at < chosen.size
  proved require costs.size == @segments.size and is_tiling(chosen, 0, costs.size)
  proved require is_allowed(costs, chosen[at]) and every row in costs { row[0] is not none }
  proved require every run: Span {
    if is_allowed(costs, run) { @is_name(run) }
  }

  claim name.is_made_of(result, @source, @tokens_of(chosen[at]), @conventions)
  claim labels.is_labeled(result, @terms_of(chosen[at]), @conventions)
  claim every other in result.other_readings {
    other.doubt != :grouping or any first in 0..=at {
      any last in at..chosen.size {
        is_reading_between(
          other.names,
          @source,
          @tokens,
          @terms,
          @segments[chosen[first].start].start,
          @segments[chosen[last].end - 1].end,
          @conventions,
        )
      }
    }
  }

  var found = @name(chosen[at])
  for runs in regroupings(costs, chosen, at) {
    found.other_readings.push(OtherReading { doubt: :grouping, names: @names_of(runs) })
  }

  found
}

fn Byline.names_of(self, runs: [Span]) -> List<Name> {
  proved require runs.size > 0 and runs[runs.size - 1].end <= @segments.size
  proved require is_tiling(runs, runs[0].start, runs[runs.size - 1].end)
  proved require every run in runs { @is_name(run) }
  claim is_reading_between(
    result,
    @source,
    @tokens,
    @terms,
    @segments[runs[0].start].start,
    @segments[runs[runs.size - 1].end - 1].end,
    @conventions,
  )

  found = runs.map(run => @name(run))
  spec spans = runs.map(run => @span_of(run))
  proof segments.spans_rise(@terms, @segments, runs[runs.size - 1].end - 1)
  prove segments.is_cover(
    @terms,
    spans,
    @segments[runs[0].start].start,
    @segments[runs[runs.size - 1].end - 1].end,
  )
  prove are_at(found, @source, @tokens, spans, @conventions)
  found
}

// The other ways to group the segments of `chosen[at]`. Each is built around one run that wasn't
// chosen, and covers exactly the chosen runs that this one overlaps. Doubts in different places
// aren't combined, since a long byline has exponentially many readings.
fn regroupings(costs: Costs, chosen: [Span], at: Size) -> List<List<Span>> {
  require at < chosen.size
  proved require is_tiling(chosen, 0, costs.size)
  proved require every row in costs { row[0] is not none }
  claim every runs in result { is_regrouping(runs, chosen, at) }
  claim every runs in result {
    every run in runs { is_allowed(costs, run) }
  }

  own = chosen[at]
  var found = List<List<Span>>()
  for start in max(own.start - (max_segments - 1), 0)..own.end {
    for end in max(start, own.start) + 1..=min(start + max_segments, costs.size) {
      run = Span { start, end }
      if run == own or costs[start][end - start - 1] is none { continue }

      var first = at, last = at
      while chosen[first].start > start { first -= 1 }
      while chosen[last].end < end { last += 1 }
      before = cheapest(costs, chosen[first].start, start)
      runs = before + [run] + cheapest(costs, end, chosen[last].end)
      prove first <= at <= last and is_tiling(runs, chosen[first].start, chosen[last].end)
      found.push_unique(runs)
    }
  }

  found
}

fn Byline.name(self, run: Span) -> Name {
  proved require @is_name(run)
  claim name.is_made_of(result, @source, @tokens_of(run), @conventions)
  claim labels.is_labeled(result, @terms_of(run), @conventions)
  claim every other in result.other_readings { other.doubt != :grouping }

  readings = labels.readings(@terms_of(run), @conventions)
  name.with_readings(@source, @tokens_of(run), readings, @conventions)
}

// A run's tokens, with any separators that lie inside it.
fn Byline.tokens_of(self, run: Span) -> [Token] {
  require run.end <= @segments.size

  span = @span_of(run)
  @tokens[span.start..span.end]
}

fn Byline.terms_of(self, run: Span) -> [Term] {
  require run.end <= @segments.size

  span = @span_of(run)
  @terms[span.start..span.end]
}

fn Byline.span_of(self, run: Span) -> Span {
  require run.end <= @segments.size

  Span { start: @segments[run.start].start, end: @segments[run.end - 1].end }
}

// The claims are written in terms of these definitions, which are never compiled.

spec fn Byline.is_name(self, run: Span) -> Bool { is_name(@terms, @segments, run, @conventions) }

// Whether the names are a reading of each passage in turn.
pub spec fn are_read_from(names: [Name], credits: Credits, conventions: Conventions) -> Bool {
  any groups: List<List<Name>> {
    are_groups(groups, credits.passages, credits.source, conventions)
      and names == groups.flat_map(group => group)
  }
}

spec fn are_groups(
  groups: [List<Name>],
  passages: [Passage],
  source: Source,
  conventions: Conventions,
) -> Bool {
  groups.size == passages.size and every at, passage in passages {
    is_reading(groups[at], source, passage.tokens, passage.terms, conventions)
  }
}

// Whether the names have each of the tokens once and in order, leaving out only separators, and
// would still if any one of their other readings were taken.
pub spec fn is_reading(
  names: [Name],
  source: Source,
  tokens: [Token],
  terms: [Term],
  conventions: Conventions,
) -> Bool {
  any spans: List<Span> {
    segments.is_cover(terms, spans, 0, terms.size)
      and are_at(names, source, tokens, spans, conventions)
      and regroupings_fit(names, source, tokens, terms, spans, conventions)
  }
}

// Whether each name has the words of its run, and all of their labelings.
pub spec fn follow_plan(
  names: [Name],
  source: Source,
  tokens: [Token],
  terms: [Term],
  conventions: Conventions,
  plan: Plan,
) -> Bool {
  names.size == plan.runs.size and every at, run in plan.runs {
    run.end <= plan.segments.size
      and is_read_from(
        names[at],
        source,
        tokens,
        terms,
        conventions,
        plan.segments[run.start].start,
        plan.segments[run.end - 1].end,
      )
  }
}

pub spec fn is_read_from(
  found: Name,
  source: Source,
  tokens: [Token],
  terms: [Term],
  conventions: Conventions,
  start: Int,
  end: Int,
) -> Bool {
  0 <= start < end <= terms.size
    and end <= tokens.size
    and name.is_made_of(found, source, tokens[start..end], conventions)
    and labels.is_labeled(found, terms[start..end], conventions)
}

spec fn are_at(
  names: [Name],
  source: Source,
  tokens: [Token],
  spans: [Span],
  conventions: Conventions,
) -> Bool {
  names.size == spans.size and every at, span in spans {
    span.end <= tokens.size
      and name.is_made_of(names[at], source, tokens[span.start..span.end], conventions)
  }
}

// Whether each other grouping reads the terms of its own name, and perhaps of whole neighbors.
spec fn regroupings_fit(
  names: [Name],
  source: Source,
  tokens: [Token],
  terms: [Term],
  spans: [Span],
  conventions: Conventions,
) -> Bool {
  names.size == spans.size and every at, own in names {
    every other in own.other_readings {
      other.doubt != :grouping or any first in 0..=at {
        any last in at..spans.size {
          is_reading_between(
            other.names,
            source,
            tokens,
            terms,
            spans[first].start,
            spans[last].end,
            conventions,
          )
        }
      }
    }
  }
}

spec fn is_reading_between(
  names: [Name],
  source: Source,
  tokens: [Token],
  terms: [Term],
  start: Int,
  end: Int,
  conventions: Conventions,
) -> Bool {
  opaque
  any spans: List<Span> {
    segments.is_cover(terms, spans, start, end)
      and are_at(names, source, tokens, spans, conventions)
  }
}

spec fn is_regrouping(runs: [Span], chosen: [Span], at: Int) -> Bool {
  0 <= at < chosen.size and runs.size > 0 and any first in 0..=at {
    any last in at..chosen.size { is_tiling(runs, chosen[first].start, chosen[last].end) }
  }
}

proof fn no_word_is_left_out(
  names: [Name],
  source: Source,
  tokens: [Token],
  terms: [Term],
  spans: [Span],
  conventions: Conventions,
) {
  require tokens.size == terms.size,
    segments.is_cover(terms, spans, 0, terms.size),
    are_at(names, source, tokens, spans, conventions)
  claim every at, token in tokens {
    terms[at].listed.separator or any found in names { name.has_word(found, token) }
  }

  prove every at, token in tokens {
    terms[at].listed.separator or any found in names { name.has_word(found, token) }
  } by {
    if not terms[at].listed.separator {
      index = span_around(terms, spans, at, spans.size)
      name.has_each_word(
        names[index],
        source,
        tokens[spans[index].start..spans[index].end],
        at - spans[index].start,
      )
    }
  }
}

// What the credits account for is in one of the names, unless it's a listed separator.
pub proof fn no_token_is_lost(
  names: [Name],
  credits: Credits,
  conventions: Conventions,
  token: Token,
) {
  require are_read_from(names, credits, conventions), credits.account_for(token)
  require are_passages(credits.passages, credits.source.text, conventions)
  claim credits.has_as_separator(token, conventions)
    or any found in names { name.has_token(found, token, credits.source.text) }

  prove every groups: List<List<Name>> {
    if are_groups(groups, credits.passages, credits.source, conventions)
        and names == groups.flat_map(group => group) {
      credits.has_as_separator(token, conventions)
        or any found in names { name.has_token(found, token, credits.source.text) }
    }
  } by {
    prove every index, passage in credits.passages {
      every at, term in passage.terms {
        if passage.gives(credits.source, at, token) and not term.listed.separator {
          any found in names { name.has_token(found, token, credits.source.text) }
        }
      }
    } by {
      token_is_given(groups[index], credits.source, passage, conventions, at, token)
      prove every found in groups[index] { names.has(found) }
    }
  }
}

proof fn token_is_given(
  names: [Name],
  source: Source,
  passage: Passage,
  conventions: Conventions,
  at: Int,
  token: Token,
) {
  require is_reading(names, source, passage.tokens, passage.terms, conventions)
  require passage.gives(source, at, token), not passage.terms[at].listed.separator
  claim any found in names { name.has_token(found, token, source.text) }

  prove every spans: List<Span> {
    if segments.is_cover(passage.terms, spans, 0, passage.terms.size)
        and are_at(names, source, passage.tokens, spans, conventions) {
      any found in names { name.has_token(found, token, source.text) }
    }
  } by {
    index = span_around(passage.terms, spans, at, spans.size)
    words = passage.tokens[spans[index].start..spans[index].end]
    name.has_what_is_given(names[index], source, words, token)
  }
}

// Which of the first `count` spans has the term at `at`.
spec fn span_around(terms: [Term], spans: [Span], at: Int, count: Int) -> Int {
  require segments.is_cover(terms, spans, 0, terms.size), 0 <= count <= spans.size
  require 0 <= at < terms.size and not terms[at].listed.separator
  require count == spans.size or at < spans[count].start
  claim 0 <= result < count and spans[result].start <= at < spans[result].end

  if spans[count - 1].start <= at { count - 1 } else { span_around(terms, spans, at, count - 1) }
}
