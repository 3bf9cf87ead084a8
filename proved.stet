// The rules in NOTES.md that are about a kind of text, or that compare two calls.

import ./personnames { Conventions, Name, Parser, Part }
import ./src/closing_periods { differ_in_closing_periods }
import ./src/costs { Plan, is_tiling }
import ./src/credits
import ./src/labels
import ./src/lookup { look_up }
import ./src/name { has_parts, has_readings, has_words }
import ./src/phrases { is_in_phrase }
import ./src/roles
import ./src/segments { Span, is_citation }
import ./src/short_names { has_initials_at, is_short_name }
import ./src/source { Source }
import ./src/terms { Term }
import ./src/tokens { Token, is_break, is_paired, tokenize }
import ./src/vocabulary { Vocabulary }

// Rules 7 to 9 are proved of plain texts, which is all of them unless roles or notes are asked for.
pub proof fn every_text_is_plain_by_default(conventions: Conventions, text: Str) {
  require is_paired(text.bytes), roles.are_unlisted(conventions), not conventions.reads_notes
  claim credits.is_plain(tokenize(text), Vocabulary(conventions), conventions)
}

// Rule 4. A text with no whitespace, comma or semicolon outside braces is one name, unless it's a
// listed separator.
pub proof fn a_single_word_is_a_name(conventions: Conventions, word: Str) {
  require word.size > 0, is_paired(word.bytes), every at in 0..word.size { not is_break(word, at) }
  require not is_in_phrase(tokenize(word), 0, conventions.separators)
  claim Parser(conventions).parse(word) is [only] and is_just(only, word)
  claim is_just(Parser(conventions).parse_name(word), word)

  tokens.one_word_is_one_token(word)
}

spec fn is_just(name: Name, word: Str) -> Bool {
  name.text == word
    and name.words is [only]
    and only.text == word
    and only.part is :family | :organization
}

// Rule 7. There's one more name than there are commas.
pub proof fn no_cited_author_vanishes(conventions: Conventions, byline: Str) {
  require is_paired(byline.bytes), conventions.commas != :within_names
  require credits.is_plain(tokenize(byline), Vocabulary(conventions), conventions)
  require is_citation(look_up(Vocabulary(conventions), tokenize(byline))), tokenize(byline).size > 0
  claim Parser(conventions).parse(byline).size
    == 1 + tokenize(byline)[1..].count(token => token.gap == :comma)

  words = tokenize(byline)
  terms = look_up(Vocabulary(conventions), words)
  plan = Plan.of(terms, conventions)
  prove Parser(conventions).parse(byline).size == plan.runs.size
  prove every at, run in plan.runs { run.start == at } by {
    runs_are_segments(plan.runs, plan.segments.size, at)
  }

  prove plan.runs.size == plan.segments.size
  commas_are_counted(words, terms, plan.segments, plan.segments.size - 1)
}

proof fn runs_are_segments(runs: [Span], count: Int, at: Int) {
  require is_tiling(runs, 0, count),
    0 <= at < runs.size,
    every run in runs { run.end == run.start + 1 }
  claim runs[at].start == at

  if at > 0 { runs_are_segments(runs, count, at - 1) }
}

proof fn commas_are_counted(words: [Token], terms: [Term], spans: [Span], last: Int) {
  require words.size == terms.size, every at, term in terms { term.gap == words[at].gap }
  require every term in terms { not term.listed.separator and term.gap != :semicolon }
  require segments.is_cover(terms, spans, 0, terms.size),
    segments.are_between_commas(terms, spans),
    0 <= last < spans.size
  claim words[1..spans[last].end].count(token => token.gap == :comma) == last

  span = spans[last]
  prove words[span.start + 1..span.end].count(token => token.gap == :comma) == 0
  if last > 0 { commas_are_counted(words, terms, spans, last - 1) }
}

// Rule 8.
pub proof fn a_short_name_may_be_a_person(conventions: Conventions, text: Str, at: Int) {
  require is_paired(text.bytes), is_short_name(look_up(Vocabulary(conventions), tokenize(text)), at)
  require credits.is_plain(tokenize(text), Vocabulary(conventions), conventions)
  claim may_have_initials_at(Parser(conventions).parse_name(text), at)

  terms = look_up(Vocabulary(conventions), tokenize(text))
  prove labels.is_plain_name(terms)
  initials_are_returned(Parser(conventions).parse_name(text), terms, conventions, at)
}

// Rule 8, for each of a citation's names.
pub proof fn each_cited_author_may_be_a_person(conventions: Conventions, byline: Str, index: Int) {
  require is_paired(byline.bytes), conventions.commas != :within_names
  require credits.is_plain(tokenize(byline), Vocabulary(conventions), conventions)
  require is_citation(look_up(Vocabulary(conventions), tokenize(byline)))
  require 0 <= index < Parser(conventions).parse(byline).size
  claim any span: Span {
    is_cited_author(
      Parser(conventions).parse(byline)[index],
      byline,
      tokenize(byline),
      look_up(Vocabulary(conventions), tokenize(byline)),
      span,
    )
  }

  terms = look_up(Vocabulary(conventions), tokenize(byline))
  plan = Plan.of(terms, conventions)
  name = Parser(conventions).parse(byline)[index]
  span = plan.segments[plan.runs[index].start]
  prove segments.is_between_commas(terms, span.start, span.end)
  author_is_returned(name, byline, tokenize(byline), terms, span, conventions)
}

// Whether the name is just the words between two commas, and has the person whose initials their
// capitals are.
spec fn is_cited_author(
  name: Name,
  byline: Str,
  words: [Token],
  terms: [Term],
  span: Span,
) -> Bool {
  opaque
  span.end <= words.size
    and segments.is_between_commas(terms, span.start, span.end)
    and has_words(name, Source { text: byline }, words[span.start..span.end])
    and any at in 1..span.end - span.start {
      is_short_name(terms[span.start..span.end], at) and may_have_initials_at(name, at)
    }
}

proof fn author_is_returned(
  name: Name,
  byline: Str,
  words: [Token],
  terms: [Term],
  span: Span,
  conventions: Conventions,
) {
  require span.end <= words.size, segments.is_between_commas(terms, span.start, span.end)
  require has_words(name, Source { text: byline }, words[span.start..span.end])
  require labels.is_labeled(name, terms[span.start..span.end], conventions)
  require short_names.is_short(terms[span.start..span.end])
  claim is_cited_author(name, byline, words, terms, span)
}

// Whether one of the name's readings is the person whose initials are the word at `at`.
spec fn may_have_initials_at(name: Name, at: Int) -> Bool {
  any parts: List<Part> {
    has_initials_at(parts, at)
      and (has_parts(name, parts) or any other in name.other_readings {
        other.doubt != :grouping and other.names is [only] and has_parts(only, parts)
      })
  }
}

proof fn initials_are_returned(name: Name, terms: [Term], conventions: Conventions, at: Int) {
  require labels.is_labeled(name, terms, conventions), is_short_name(terms, at)
  claim may_have_initials_at(name, at)
}

// Rule 9, but for the other readings that are about grouping.
pub proof fn closing_periods_change_no_label(conventions: Conventions, closed: Str, open: Str) {
  require is_paired(closed.bytes), is_paired(open.bytes)
  require credits.is_plain(tokenize(closed), Vocabulary(conventions), conventions)
  require credits.is_plain(tokenize(open), Vocabulary(conventions), conventions)
  require differ_in_closing_periods(
    Vocabulary(conventions),
    tokenize(closed),
    tokenize(open),
    look_up(Vocabulary(conventions), tokenize(closed)),
  )
  claim Parser(conventions).parse(closed).size == Parser(conventions).parse(open).size
  claim every at, name in Parser(conventions).parse(closed) {
    are_labeled_alike(name, Parser(conventions).parse(open)[at])
  }

  claim if Parser(conventions).parse_name(closed) returns name {
    are_labeled_alike(name, Parser(conventions).parse_name(open))
  }

  claim if Parser(conventions).parse_name(open) succeeds {
    Parser(conventions).parse_name(closed) succeeds
  }

  lookup.closing_periods_change_no_term(Vocabulary(conventions), tokenize(closed), tokenize(open))
}

spec fn are_labeled_alike(one: Name, other: Name) -> Bool {
  one.words.size == other.words.size and any readings: List<List<Part>> {
    has_readings(one, readings) and has_readings(other, readings)
  }
}
