// Cuts a text into credits at its roles, and leaves the passages that its names are read from.

import ./asides
import ./brackets { Bracket }
import ./conventions { Conventions }
import ./extents { Extent }
import ./lookahead { Lookahead }
import ./lookup { look_up }
import ./phrases { is_in_phrase }
import ./roles { Reach }
import ./source {
  Note, NotesByWord, Role, RolesByWord, SentenceEnds, SetAside, Source, add_sentence_end,
  is_role_of_each, lies_in,
}
import ./spelling
import ./survey { Aside, Passage, Survey }
import ./tokens { Token, are_excerpts, excerpt }
import ./vocabulary { Vocabulary }

pub data Credits { source: Source, passages: List<Passage> }

pub fn Credits.of(
  text: Str,
  tokens: [Token],
  vocabulary: Vocabulary,
  conventions: Conventions,
) -> Credits {
  proved require are_excerpts(text, tokens)
  claim result.source.text == text
  claim are_passages(result.passages, text, vocabulary.conventions)
  claim every token in tokens { result.account_for(token) }

  // Each passage's last word may lose its period, and no other word can.
  claim are_sentence_ends(result.source.sentence_ends, result.passages)

  claim if is_plain(tokens, vocabulary, conventions) {
    identical(result.source, Source.plain(text, tokens, look_up(vocabulary, tokens)))
      and result.passages is [only]
      and only.tokens == tokens
      and only.terms == look_up(vocabulary, tokens)
  }

  if is_plain(tokens, vocabulary, conventions) {
    passage = Passage { terms: look_up(vocabulary, tokens), tokens }
    return Credits { source: Source.plain(text, tokens, passage.terms), passages: [passage] }
  }

  survey = asides.survey_of(text, tokens, vocabulary, conventions.reads_notes)
  var passages = List<Passage>(), roles: RolesByWord = Map(), notes = List<SetAside>()
  var at = 0, earliest_name_word: Size? = none, ahead = Lookahead(tokens)
  while at < tokens.size {
    decreases tokens.size - at
    invariant if earliest_name_word is some(offset) { has_name_word(passages, offset) }
    invariant are_after(notes, earliest_name_word)

    // No token that has been read is lost. The notes only need a name, which they get at the end.
    invariant every i in 0..at { is_kept(tokens[i], text, passages, roles, notes) }

    extent = Extent.at(survey, at, earliest_name_word is not none, edit ahead)
    credit = Credit.of(survey, extent, earliest_name_word)
    spec earlier_roles = roles
    credit.file_roles(edit roles)
    prove every i in 0..extent.end {
      is_kept(tokens[i], text, passages + credit.passages, roles, notes + credit.notes)
    } by {
      if i < at {
        stays_kept(tokens[i], text, passages, earlier_roles, notes, credit, roles)
      } else {
        becomes_kept(tokens[i], text, passages, notes, credit, roles)
      }
    }

    earliest_name_word = earliest_name_word else credit.name_words().first()
    at = extent.end
    passages.append(take credit.passages)
    notes.append(take credit.notes)
  }

  spec all_notes = notes
  sentence_ends = sentence_ends_of(passages)
  credits = Credits {
    source: Source { text, sentence_ends, roles, notes: filed(notes, passages) },
    passages,
  }

  prove every token in tokens { credits.account_for(token) } by {
    kept_is_accounted_for(token, credits, all_notes)
  }

  credits
}

// Whether the text plainly has no role or note: it's a single word, or no word could start one.
pub fn is_plain(tokens: [Token], vocabulary: Vocabulary, conventions: Conventions) -> Bool {
  if tokens.size < 2 or (vocabulary.roles.is_empty() and not conventions.reads_notes) {
    return true
  }

  tokens.all(token => {
    not Bracket.all.any(bracket => token.text.get(0) == bracket.opening)
      and vocabulary.roles.starting_with(token.text).is_empty()
  })
}

type Credit {
  // It has more than one passage only if it has addresses.
  passages: List<Passage> = [],
  roles: List<(Reach, Frozen<Role>)> = [],
  notes: List<SetAside> = [],
}

// `earlier` is the offset of the first name word in the credits before this one, if they have any.
fn Credit.of(survey: Survey, extent: Extent, earlier: Size?) -> Credit {
  from survey
  require extent.start < extent.end <= survey.tokens.size
  claim are_passages(result.passages, survey.text, survey.vocabulary.conventions)
  claim every i in extent.start..extent.end { result.has(survey.tokens[i], survey.text) }
  claim result.roles.is_empty() or result.name_words().size > 0
  claim are_after(result.notes, earlier else result.name_words().first())

  credit = Credit.with_asides(survey, extent)
  if credit.has_owners(earlier) { return credit }

  // An extent only expects a name, and it takes the passages' terms to be sure of one. They can
  // disagree if a note that became ordinary text spells separators, as in "by ( ; ) Smith" with "("
  // as one. Then the whole credit is ordinary text.
  words = survey.tokens[extent.start..extent.end]
  Credit { passages: [survey.passage(words, extent.start, extent.end)] }
}

// Sets the roles and notes aside, and cuts the other words into passages at each role and address.
fn Credit.with_asides(survey: Survey, extent: Extent) -> Credit {
  from survey
  require extent.start < extent.end <= survey.tokens.size
  claim are_passages(result.passages, survey.text, survey.vocabulary.conventions)
  claim every i in extent.start..extent.end { result.has(survey.tokens[i], survey.text) }

  tokens = survey.tokens
  var credit = Credit {}, at = extent.start
  var words = List<Token>(), words_start = extent.start
  while at < extent.end {
    decreases tokens.size - at
    invariant are_excerpts(survey.text, words)
    invariant every word in words { at > 0 and word.start <= tokens[at - 1].start }
    invariant every i in extent.start..at {
      credit.has(tokens[i], survey.text) or is_among(tokens[i], words)
    }

    if extent.aside_at(survey, at) is some(aside) {
      credit.set_aside(survey, at, aside)
      if aside.kind != :note {
        credit.add_passage(survey, replace(edit words, []), words_start, at)
        words_start = aside.end
      }

      at = aside.end
    } else {
      words.push(survey.word(at))
      at += 1
    }
  }

  credit.add_passage(survey, words, words_start, extent.end)
  credit
}

// Whether each role and note has a name to belong to.
fn Credit.has_owners(self, earlier: Size?) -> Bool {
  own = @name_words().first()
  (@roles.is_empty() or own is not none)
    and @notes.all(each => (earlier else own) is some(first) and first < each.note.start)
}

fn Credit.add_passage(edit self, survey: Survey, take words: List<Token>, start: Size, end: Size) {
  from survey, words

  if not words.is_empty() { @passages.push(survey.passage(words, start, end)) }
}

fn Credit.set_aside(edit self, survey: Survey, at: Size, aside: Aside) {
  require at < aside.end <= survey.tokens.size
  from survey
  claim @passages == old @passages
  claim every i in at..aside.end { @has(survey.tokens[i], survey.text) }
  claim every token in survey.tokens {
    if (old self).has(token, survey.text) { @has(token, survey.text) }
  }

  tokens = survey.tokens[at..aside.end]
  (text, start) = (excerpt(survey.text, tokens), tokens[0].start)
  match aside.kind {
    :role(reach) => @roles.push((reach, Frozen.of(Role { text, start, entry: aside.entry })))
    :note | :address => @notes.push(SetAside { note: Note { text, start }, tokens: copy tokens })
  }
}

fn Credit.name_words(self) -> List<Size> {
  claim every offset in result { has_name_word(@passages, offset) }

  @passages.flat_map(passage => passage.name_words())
}

// Files the roles under each word. A single role goes only with the last that's no separator, and
// with the separators after it, which an organization that's given as one name may end with.
fn Credit.file_roles(self, edit found: RolesByWord) {
  proved require @roles.is_empty() or @name_words().size > 0
  claim keeps_roles(old found, found)
  claim @roles.is_empty() or any last: Size {
    has_name_word(@passages, last)
      and every passage in @passages { @is_filed(passage.tokens, last, found) }
  }

  if @roles.is_empty() { return }

  last = @name_words().last() else never
  words = @passages.flat_map(passage => passage.tokens)
  for at, word in words {
    invariant keeps_roles(old found, found) and @is_filed(words[..at], last, found)

    own = @roles.filter(((reach, _)) => reach != :single or word.start >= last)
    found.get_or_insert(word.start, []).append(own.map(((_, role)) => role))
  }

  prove every passage in @passages { @is_filed(passage.tokens, last, found) }
}

// Files each note under the last word before it that's no separator.
fn filed(take notes: List<SetAside>, passages: [Passage]) -> NotesByWord {
  from notes
  claim if (any first: Size {
    has_name_word(passages, first) and are_after(old notes, first)
  }) {
    every each in old notes { has_filed(result, passages, each) }
  }

  var found: NotesByWord = Map()
  owners = passages.flat_map(passage => passage.name_words())
  prove every owner in owners { has_name_word(passages, owner) }
  prove every first: Size {
    if has_name_word(passages, first) { owners.has(first) }
  }

  for at, owner in reverse owners {
    invariant every each in old notes { notes.has(each) or has_filed(found, passages, each) }
    invariant every i in at..owners.size { notes.is_empty() or not are_after(old notes, owners[i]) }
    invariant notes.is_prefix_of(old notes)

    earlier = notes.find_last_where(each => each.note.start < owner).map(last => last + 1)
    later = notes.split_off(earlier else 0)
    if not later.is_empty() { found.get_or_insert(owner, []).append(later) }
  }

  found
}

fn sentence_ends_of(passages: [Passage]) -> SentenceEnds {
  claim are_sentence_ends(result, passages)

  var found: SentenceEnds = Map()
  for passage in passages { add_sentence_end(edit found, passage.tokens, passage.terms) }
  found
}

// The claims are written in terms of these definitions, which are never compiled.

pub spec fn are_passages(passages: [Passage], text: Str, conventions: Conventions) -> Bool {
  every passage in passages {
    are_excerpts(text, passage.tokens) and passage.has_listed_separators(conventions)
  }
}

spec fn are_sentence_ends(ends: SentenceEnds, passages: [Passage]) -> Bool {
  every offset: Size {
    ends.has(offset) == any passage in passages {
      passage.tokens.last() is some(last)
        and last.start == offset
        and spelling.may_end_sentence(last.text)
    }
  }
}

// Whether the token is a word of a passage, or is in a role or a note that a name will get.
pub spec fn Credits.account_for(self, token: Token) -> Bool {
  any passage in @passages {
    any at in 0..passage.tokens.size { passage.gives(@source, at, token) }
  }
}

// Whether the token is a word of a passage, and of a phrase there that's listed as a separator.
pub spec fn Credits.has_as_separator(self, token: Token, conventions: Conventions) -> Bool {
  any passage in @passages {
    any at, word in passage.tokens {
      word.is_same_word(token) and is_in_phrase(passage.tokens, at, conventions.separators)
    }
  }
}

spec fn has_name_word(passages: [Passage], offset: Int) -> Bool {
  any passage in passages { passage.has_name_word(offset) }
}

spec fn is_among(token: Token, words: [Token]) -> Bool {
  any word in words { word.is_same_word(token) }
}

spec fn are_after(notes: [SetAside], offset: Size?) -> Bool {
  every each in notes { offset is some(first) and first < each.note.start }
}

// Whether the token is one of its words, or is in one of its roles or notes.
spec fn Credit.has(self, token: Token, text: Str) -> Bool {
  (any passage in @passages { is_among(token, passage.tokens) })
    or (any each in @notes { each.has(token, text) })
    or any each in @roles { lies_in(token, text, each.1.text, each.1.start) }
}

// Whether all of its roles are filed under each of the words from the offset `last` on.
spec fn Credit.is_filed(self, words: [Token], last: Int, found: RolesByWord) -> Bool {
  every word in words {
    every each in @roles {
      word.start < last or (found.get(word.start) else []).has(each.1)
    }
  }
}

spec fn keeps_roles(before: RolesByWord, after: RolesByWord) -> Bool {
  every offset: Size {
    every role in (before.get(offset) else []) { (after.get(offset) else []).has(role) }
  }
}

spec fn has_filed(found: NotesByWord, passages: [Passage], note: SetAside) -> Bool {
  any owner: Size {
    has_name_word(passages, owner) and (found.get(owner) else []).has(note)
  }
}

// Whether the token is a word of a passage, is in a role that a name will get, or is in a note.
spec fn is_kept(
  token: Token,
  text: Str,
  passages: [Passage],
  roles: RolesByWord,
  notes: [SetAside],
) -> Bool {
  opaque
  (any each in notes { each.has(token, text) }) or any passage in passages {
    is_among(token, passage.tokens) or any at, term in passage.terms {
      not term.listed.separator and is_role_of_each(token, text, passage.tokens[at..], roles)
    }
  }
}

proof fn stays_kept(
  token: Token,
  text: Str,
  passages: [Passage],
  before: RolesByWord,
  notes: [SetAside],
  credit: Credit,
  after: RolesByWord,
) {
  require is_kept(token, text, passages, before, notes), keeps_roles(before, after)
  claim is_kept(token, text, passages + credit.passages, after, notes + credit.notes)
}

proof fn becomes_kept(
  token: Token,
  text: Str,
  passages: [Passage],
  notes: [SetAside],
  credit: Credit,
  roles: RolesByWord,
) {
  require credit.has(token, text),
    every passage in credit.passages { are_excerpts(text, passage.tokens) }
  require credit.roles.is_empty() or any last: Size {
    has_name_word(credit.passages, last)
      and every passage in credit.passages { credit.is_filed(passage.tokens, last, roles) }
  }

  claim is_kept(token, text, passages + credit.passages, roles, notes + credit.notes)
}

proof fn kept_is_accounted_for(token: Token, credits: Credits, notes: [SetAside]) {
  require is_kept(token, credits.source.text, credits.passages, credits.source.roles, notes)
  require every each in notes { has_filed(credits.source.notes, credits.passages, each) }
  claim credits.account_for(token)
}
