// A name as the caller gets it, built from its tokens and a part for each.

import unicode
import ./conventions { Conventions }
import ./source { Note, Role, Source, lies_in }
import ./tokens { Token, are_excerpts, excerpt, gap_of }

pub type Part = title | given | particle | family | suffix | organization

// `start` is a byte offset into the text that was parsed.
pub data Word { text: Text, start: Size, part: Part }

pub data Name {
  // The name exactly as it was written, from its first word to its last, and its byte offset.
  text: Text,
  start: Size,

  // In the order that they were written.
  words: List<Word>,

  // As in "Vega, Ana de la, Jr.". It leaves out titles, braces, roles, notes and the period that
  // ends a sentence.
  sort_form: Text,

  // In the order that they were written. A role is shared and not copied, since any number of names
  // may have it and any amount of whitespace may lie inside it.
  roles: List<Frozen<Role>> = [],
  notes: List<Note> = [],

  // Whatever else the conventions allow.
  other_readings: List<OtherReading> = [],
}

// What another reading disagrees about.
pub type Doubt =
  | title         // whether a word is a title, as in "Dean Martin"
  | suffix        // whether a word is a suffix, as in "Smith MD"
  | particle      // whether a word is a particle, as in "Van Morrison"
  | family_name   // which words are the family name, as in "Gabriel García Márquez"
  | organization  // whether it's an organization or a person, as in "Dr. Charlotte Church"
  | grouping      // where one name ends and the next begins, as in "Plato, Homer"

// If the doubt is about grouping, `names` may also cover the words of a neighboring name, and they
// have their own other readings for doubts of every other kind. Otherwise it's one name.
pub data OtherReading { doubt: Doubt, names: List<Name> }

// Whether a name of the same byline has to make way, if this reading is the right one.
pub fn OtherReading.replaces(self, name: Name) -> Bool {
  @names.any(other => other.start < name.end() and name.start < other.end())
}

// The byte offset just after the name.
pub fn Name.end(self) -> Int { @start + @text.size }

pub fn Name.is_doubtful(self) -> Bool { not @other_readings.is_empty() }

// The words of one part, joined by spaces, or an organization's whole text with its commas. It's
// empty if the name has no such part.
pub fn Name.part(self, part: Part) -> Text {
  claim if part == :organization and any word in @words { word.part == part } {
    result == @text
  } else {
    result.bytes == words_of(@words, part)
  }

  if part == :organization and @is_organization() { @text } else { joined(@words, part) }
}

pub fn Name.is_organization(self) -> Bool { @words.any(word => word.part == :organization) }

// Builds the name from the first list of parts, and its other readings from the rest.
pub fn with_readings(
  source: Source,
  tokens: [Token],
  readings: [List<Part>],
  conventions: Conventions,
) -> Name {
  require tokens.size > 0, readings.size > 0
  proved require are_excerpts(source.text, tokens)
    and every parts in readings { parts.size == tokens.size and is_unmixed(parts) }
  claim is_made_of(result, source, tokens, conventions)
  claim has_readings(result, readings) and result.other_readings.size == readings.size - 1
  claim every other in result.other_readings { other.doubt != :grouping }

  other_readings = readings[1..].map(parts => OtherReading {
    doubt: doubt_between(readings[0], parts),
    names: [build(source, tokens, parts, conventions)],
  })

  Name { ..build(source, tokens, readings[0], conventions), other_readings }
}

fn doubt_between(first: [Part], other: [Part]) -> Doubt {
  require first.size == other.size

  if differ_in(:organization, first, other) { return :organization }
  if differ_in(:title, first, other) { return :title }
  if differ_in(:suffix, first, other) { return :suffix }
  for at, part in first {
    if (part, other[at]) is (:particle, :given) | (:given, :particle) { return :particle }
  }

  :family_name
}

fn differ_in(part: Part, first: [Part], other: [Part]) -> Bool {
  first.count(each => each == part) != other.count(each => each == part)
}

fn build(source: Source, tokens: [Token], parts: [Part], conventions: Conventions) -> Name {
  require tokens.size > 0, parts.size == tokens.size
  proved require are_excerpts(source.text, tokens) and is_unmixed(parts)
  claim is_built_from(result, source, tokens, conventions)
  claim has_parts(result, parts) and result.other_readings.is_empty()

  // An organization stays whole, so what would be a note between its words is part of its name.
  is_organization = parts[0] == :organization
  words = if is_organization {
    source.with_inner_notes(tokens).map(token => word_of(token, :organization))
  } else {
    List.filled_by(tokens.size, at => word_of(tokens[at], parts[at]))
  }

  last = tokens[tokens.size - 1]
  notes = source.notes_of(tokens)
    .map(each => each.note)
    .filter(note => not is_organization or note.start >= last.start)

  text = excerpt(source.text, tokens)
  trimmed = part_to_trim(source, last, parts[parts.size - 1])
  form = if is_organization or notes.is_empty() {
    sort_form(text, words, trimmed, conventions)
  } else {
    sort_form(without_notes(source.text, tokens), words, trimmed, conventions)
  }

  roles = source.roles.get(last.start) else []
  Name { text, start: tokens[0].start, words, sort_form: form, roles, notes }
}

fn word_of(token: Token, part: Part) -> Word { Word { text: token.text, start: token.start, part } }

// The tokens, with the marks that stand directly before each but the first.
fn without_notes(text: Str, tokens: [Token]) -> Text {
  proved require are_excerpts(text, tokens)

  var found = ""
  for at, token in tokens {
    (_, marks) = unicode.split_suffix_where(text[..token.start], char => gap_of(char) is not none)
    if at > 0 { found.add(marks) }
    found.add(token.text)
  }

  found
}

// The part of a name's last word, if the sorting form leaves out that word's period. Initials that
// spell an abbreviation, as in "Smith JR.", don't keep its period.
fn part_to_trim(source: Source, last: Token, part: Part) -> Part? {
  end = try source.sentence_ends.get(last.start)
  if part == :given or not end.is_listed_with_period { part } else { none }
}

// `trimmed` is the part that loses its final period, if one does.
fn sort_form(text: Str, words: [Word], trimmed: Part?, conventions: Conventions) -> Text {
  claim is_sort_form(result, text, words, trimmed, conventions)

  if not words.any(word => word.part == :family) {
    return tidied(if trimmed is none { text } else { text.trim_suffix(".") })
  }

  family = tidied(piece(words, :family, trimmed))
  given = tidied(piece(words, :given, trimmed))
  particles = tidied(piece(words, :particle, trimmed))
  suffixes = tidied(piece(words, :suffix, trimmed))
  name = if conventions.sorts_under_particle {
    linked(linked(particles, " ", family), ", ", given)
  } else {
    linked(family, ", ", linked(given, " ", particles))
  }

  form = linked(name, ", ", suffixes)

  // These are the texts that is_sort_form says exist.
  spec texts = (
    piece(words, :family, trimmed),
    piece(words, :given, trimmed),
    piece(words, :particle, trimmed),
    piece(words, :suffix, trimmed),
  )
  prove form.bytes == laid_out(
    tidied(texts.0),
    tidied(texts.1),
    tidied(texts.2),
    tidied(texts.3),
    conventions.sorts_under_particle,
  )

  form
}

// One part, without its period if it's trimmed. It's tidied afterward, so that "{Vega }." leaves no
// space behind.
fn piece(words: [Word], part: Part, trimmed: Part?) -> Text {
  claim result.bytes == kept_of(words, part, trimmed)

  text = joined(words, part)
  if trimmed == part { text.trim_suffix(".") } else { text }
}

fn linked(before: Str, mark: Str, after: Str) -> Text {
  claim result.bytes == with_mark(before, mark, after)

  if before.is_empty() or after.is_empty() { before + after } else { before + mark + after }
}

fn joined(words: [Word], part: Part) -> Text {
  claim result.bytes == words_of(words, part)

  proof words_are_joined(words, part)
  words.filter(word => word.part == part).map(word => word.text).join(" ")
}

// Drops braces, and leaves one space between words.
fn tidied(text: Str) -> Text {
  unicode.words(text.replace(`{`, "").replace(`}`, "")).join(" ")
}

// Whether the name has exactly these tokens as its words, and the source's own text for them. An
// organization also has those of any notes between them.
pub spec fn has_words(name: Name, source: Source, tokens: [Token]) -> Bool {
  last = tokens.last() else return false
  has_inner_notes =
    name.words.first()?.part == :organization and source.inner_tokens(tokens).size > 0
  (if has_inner_notes {
    is_kept_whole(name, source, tokens)
  } else {
    are_words(name.words, tokens)
  })
    and name.start == tokens[0].start
    and name.start <= last.start + last.text.size <= source.text.size
    and name.text.bytes == source.text.bytes[name.start..last.start + last.text.size]
}

spec fn is_kept_whole(name: Name, source: Source, tokens: [Token]) -> Bool {
  opaque
  any all: List<Token> {
    source.is_with_inner_notes(all, tokens) and are_words(name.words, all)
  }
}

spec fn are_words(words: [Word], tokens: [Token]) -> Bool {
  words.size == tokens.size and every at, word in words {
    word.text == tokens[at].text and word.start == tokens[at].start
  }
}

// Whether it has the roles and the notes that are filed under the tokens, but for the notes that
// an organization takes in.
pub spec fn has_asides(name: Name, source: Source, tokens: [Token]) -> Bool {
  opaque
  last = tokens.last() else return false
  is_organization = name.words.first()?.part == :organization
  name.roles == (source.roles.get(last.start) else [])
    and name.notes == source.filed_under(tokens)
      .map(each => each.note)
      .filter(note => not is_organization or note.start >= last.start)
}

// Whether it has both, and the right sorting form, and is all organization or all person. Otherwise
// `part` would give a word twice. With no family name, only a name without notes sorts as its text.
spec fn is_built_from(
  name: Name,
  source: Source,
  tokens: [Token],
  conventions: Conventions,
) -> Bool {
  has_words(name, source, tokens)
    and has_asides(name, source, tokens)
    and has_sort_form(name, source, tokens, conventions)
    and every word in name.words {
      (word.part == :organization) == (name.words[0].part == :organization)
    }
}

// It loses a period only if it ends with a word that ends a sentence, and then always, unless
// that word is listed with a period and is no given name.
spec fn has_sort_form(
  name: Name,
  source: Source,
  tokens: [Token],
  conventions: Conventions,
) -> Bool {
  opaque
  last = tokens.last() else return false
  part = name.words.last()?.part
  is_trimmed = source.sentence_ends.get(last.start) is some(end)
    and not (end.is_listed_with_period and part != :given)
  trimmed: Part? = if is_trimmed { part } else { none }
  if name.notes.is_empty() or name.words.first()?.part == :organization {
    is_sort_form(name.sort_form, name.text, name.words, trimmed, conventions)
  } else {
    any bare: Text {
      is_sort_form(name.sort_form, bare, name.words, trimmed, conventions)
    }
  }
}

// Whether that's true of each other way to label the name, too.
pub spec fn is_made_of(
  name: Name,
  source: Source,
  tokens: [Token],
  conventions: Conventions,
) -> Bool {
  is_built_from(name, source, tokens, conventions) and every other in name.other_readings {
    other.doubt == :grouping
      or (other.names.size == 1 and is_built_from(other.names[0], source, tokens, conventions))
  }
}

pub spec fn is_unmixed(parts: [Part]) -> Bool {
  (every part in parts { part == :organization }) or is_person(parts)
}

pub spec fn is_person(parts: [Part]) -> Bool {
  every part in parts { part != :organization }
}

pub spec fn has_word(name: Name, token: Token) -> Bool {
  any word in name.words { word.text == token.text and word.start == token.start }
}

// Whether the token is one of the name's words, or lies in one of its roles or notes.
pub spec fn has_token(name: Name, token: Token, text: Str) -> Bool {
  opaque
  has_word(name, token)
    or (any role in name.roles { lies_in(token, text, role.text, role.start) })
    or any note in name.notes { lies_in(token, text, note.text, note.start) }
}

// An organization may have more words than parts, from the notes between them.
pub spec fn has_parts(name: Name, parts: [Part]) -> Bool {
  (name.words.size == parts.size
      or (name.words.size > parts.size and parts.first() == :organization))
    and every at, part in parts { name.words[at].part == part }
}

// Whether the name is labeled as the first of the readings, and has the rest attached in order.
// Any other reading that it has is about grouping.
pub spec fn has_readings(name: Name, readings: [List<Part>]) -> Bool {
  0 < readings.size <= name.other_readings.size + 1
    and has_parts(name, readings[0])
    and every at, other in name.other_readings {
      if at + 1 < readings.size {
        other.doubt != :grouping
          and other.names.size == 1
          and has_parts(other.names[0], readings[at + 1])
      } else {
        other.doubt == :grouping
      }
    }
}

// Each word that has this part, once and in order, with a space between each two.
pub spec fn words_of(words: [Word], part: Part) -> [u8] {
  last = words.last() else return []
  earlier = words[..words.size - 1]
  if last.part != part { return words_of(earlier, part) }
  if earlier.any(word => word.part == part) {
    words_of(earlier, part) + " " + last.text.bytes
  } else {
    last.text.bytes
  }
}

// Whether `form` is "Family, Given particles, Suffixes" or "particles Family, Given, Suffixes", as
// the conventions ask, less just the period that ends the part `trimmed`. With no family name, it's
// the name's whole text, less the period that ends that.
spec fn is_sort_form(
  form: Str,
  text: Str,
  words: [Word],
  trimmed: Part?,
  conventions: Conventions,
) -> Bool {
  opaque
  if (every word in words { word.part != :family }) {
    return form == if trimmed is none { tidied(text) } else { tidied(text.trim_suffix(".")) }
  }

  any texts: (Text, Text, Text, Text) {
    texts.0.bytes == kept_of(words, :family, trimmed)
      and texts.1.bytes == kept_of(words, :given, trimmed)
      and texts.2.bytes == kept_of(words, :particle, trimmed)
      and texts.3.bytes == kept_of(words, :suffix, trimmed)
      and form.bytes == laid_out(
        tidied(texts.0),
        tidied(texts.1),
        tidied(texts.2),
        tidied(texts.3),
        conventions.sorts_under_particle,
      )
  }
}

spec fn kept_of(words: [Word], part: Part, trimmed: Part?) -> [u8] {
  whole = words_of(words, part)
  if trimmed == part and whole.last() == '.' { whole[..whole.size - 1] } else { whole }
}

spec fn laid_out(
  family: [u8],
  given: [u8],
  particles: [u8],
  suffixes: [u8],
  is_under_particle: Bool,
) -> [u8] {
  first = if is_under_particle { with_mark(particles, " ", family) } else { family }
  second = if is_under_particle { given } else { with_mark(given, " ", particles) }
  with_mark(with_mark(first, ", ", second), ", ", suffixes)
}

spec fn with_mark(before: [u8], mark: [u8], after: [u8]) -> [u8] {
  if before.is_empty() or after.is_empty() { before + after } else { before + mark + after }
}

proof fn words_are_joined(words: [Word], part: Part) {
  claim words_of(words, part)
    == words.filter(word => word.part == part).map(word => word.text.bytes).join(" ")

  if words.size > 0 { words_are_joined(words[..words.size - 1], part) }
}

pub proof fn has_each_word(name: Name, source: Source, tokens: [Token], at: Int) {
  require has_words(name, source, tokens), 0 <= at < tokens.size
  claim has_word(name, tokens[at])
  claim if name.words[0].part == :organization {
    every token in source.inner_tokens(tokens) { has_word(name, token) }
  }

  inner = source.inner_tokens(tokens)
  prove every all: List<Token> {
    if source.is_with_inner_notes(all, tokens) and are_words(name.words, all) {
      has_word(name, tokens[at]) and every token in inner { has_word(name, token) }
    }
  }
}

proof fn has_what_is_brought(name: Name, source: Source, tokens: [Token], at: Int, token: Token) {
  require has_words(name, source, tokens), has_asides(name, source, tokens)
  require source.brings(tokens, at, token)
  claim has_token(name, token, source.text)

  has_each_word(name, source, tokens, at)
  last = tokens[tokens.size - 1]
  if (source.notes.get(tokens[at].start) else []).first_where(each => each.has(token, source.text))
      is some(each) {
    prove source.filed_under(tokens).has(each)
    if name.words[0].part == :organization and each.note.start < last.start {
      prove every inner in each.tokens { source.inner_tokens(tokens).has(inner) }
    }
  }
}

pub proof fn has_what_is_given(name: Name, source: Source, tokens: [Token], token: Token) {
  require has_words(name, source, tokens), has_asides(name, source, tokens)
  require any at, word in tokens { word.is_same_word(token) or source.brings(tokens, at, token) }
  claim has_token(name, token, source.text)

  prove every at, word in tokens {
    if word.is_same_word(token) or source.brings(tokens, at, token) {
      has_token(name, token, source.text)
    }
  } by {
    has_each_word(name, source, tokens, at)
    if source.brings(tokens, at, token) { has_what_is_brought(name, source, tokens, at, token) }
  }
}
