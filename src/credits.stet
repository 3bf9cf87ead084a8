// Cuts a text into credits at its roles, and leaves the passages that its names are read from.

import ./asides { Aside, Passage, Survey }
import ./conventions { Conventions }
import ./roles { Reach }
import ./source { Note, Role, SetAside, Source }
import ./tokens { Token, excerpt }
import ./vocabulary { Vocabulary }

// How many single and group roles in a row may end a credit.
const max_endings = 5

pub data Credits { source: Source, passages: List<Passage> }

pub fn Credits.of(
  text: Str,
  tokens: [Token],
  vocabulary: Vocabulary,
  conventions: Conventions,
) -> Credits {
  if vocabulary.roles.is_empty() and not conventions.reads_notes {
    passage = Passage { terms: vocabulary.look_up(tokens), tokens }
    return Credits { source: Source { text }, passages: [passage] }
  }

  survey = Survey(text, tokens, vocabulary, conventions.reads_notes)
  var source = Source { text }, passages = List<Passage>(), notes = List<SetAside>()
  var at = 0, follows_name = false
  while at < tokens.size {
    credit = Credit.at(survey, at, follows_name)
    credit.file_roles(edit source.roles)
    follows_name = follows_name or credit.first_name_word() is not none
    at = credit.end
    passages.append(take credit.passages)
    notes.append(take credit.notes)
  }

  source.notes = filed(notes, passages)
  Credits { source, passages }
}

type Credit {
  // It has more than one passage only if it has addresses.
  passages: List<Passage> = [],
  roles: List<(Reach, Frozen<Role>)> = [],
  notes: List<SetAside> = [],

  // The index just after its last token.
  end: Size = 0,
}

// Reads the credit that starts at `start`. A note before its first name goes to an earlier name, if
// there is one and no leading role lies between them.
fn Credit.at(survey: Survey, start: Size, follows_name: Bool) -> Credit {
  tokens = survey.tokens
  var credit = Credit {}, at = start, endings = 0
  is_led = survey.kind_at(start) == :role(:leading)
  if is_led and survey.asides[start] is some(role) {
    credit.set_aside(survey, start, role)
    at = role.end
  }

  var words = List<Token>(), words_start = at
  var has_name = false, first_name_word = survey.first_name_word(at, is_led)
  while at < tokens.size {
    if survey.kind_at(at) == :role(:leading) or (is_led and tokens[at].gap == :semicolon) { break }

    takes_note = has_name or (follows_name and not is_led)
    takes_role = has_name and endings < max_endings
    if survey.asides[at] is some(aside)
        and if aside.kind is :role(_) { takes_role } else { takes_note } {
      credit.set_aside(survey, at, aside)
      if aside.kind is :role(_) { endings += 1 }
      if aside.kind != :note {
        credit.add(survey.passage(replace(edit words, []), words_start, at))
        words_start = aside.end
        if not has_name { first_name_word = survey.first_name_word(aside.end, is_led) }
      }

      at = aside.end
    } else {
      if endings > 0 { break }

      word = survey.word(at)
      has_name =
        has_name or first_name_word == word.start or not survey.vocabulary.may_separate(word.text)

      words.push(word)
      at += 1
    }
  }

  credit.add(survey.passage(words, words_start, at))
  credit.end = at
  if credit.has_owners(follows_name) { return credit }

  // A note that became ordinary text may hide the name that was expected, if it spells separators.
  Credit { passages: [survey.passage(tokens[start..at], start, at)], end: at }
}

// Whether each role and note has a name to belong to.
fn Credit.has_owners(self, follows_name: Bool) -> Bool {
  first = @first_name_word()
  (@roles.is_empty() or first is not none)
    and (follows_name or @notes.all(each => first is some(start) and start < each.note.start))
}

fn Credit.add(edit self, take passage: Passage) {
  if not passage.tokens.is_empty() { @passages.push(passage) }
}

fn Credit.set_aside(edit self, survey: Survey, at: Size, aside: Aside) {
  require at < aside.end <= survey.tokens.size
  from survey

  tokens = survey.tokens[at..aside.end]
  (text, start) = (excerpt(survey.text, tokens), tokens[0].start)
  match aside.kind {
    :role(reach) => @roles.push((reach, Frozen.of(Role { text, start, entry: aside.entry })))
    :note | :address => @notes.push(SetAside { note: Note { text, start }, tokens })
  }
}

fn Credit.first_name_word(self) -> Size? {
  @passages.filter_map(passage => passage.first_name_word()).first()
}

// Files the roles under each word. A single role goes only with the last that's no separator, and
// with the separators after it, which an organization that's given as one name may end with.
fn Credit.file_roles(self, edit found: Map<Size, List<Frozen<Role>>>) {
  if @roles.is_empty() { return }

  var roles = @roles
  for passage in reverse @passages {
    for at, word in reverse passage.tokens {
      found[word.start] = roles.map(((_, role)) => role)
      if not passage.terms[at].listed.separator { roles.retain(((reach, _)) => reach != :single) }
    }
  }
}

// Files each note under the last word before it that's no separator.
fn filed(take notes: List<SetAside>, passages: [Passage]) -> Map<Size, List<SetAside>> {
  from notes

  var found = Map<Size, List<SetAside>>()
  for passage in reverse passages {
    for at, word in reverse passage.tokens {
      if passage.terms[at].listed.separator { continue }
      earlier = notes.find_last_where(each => each.note.start < word.start).map(last => last + 1)
      later = notes.split_off(earlier else 0)
      if not later.is_empty() { found[word.start] = later }
    }
  }

  found
}
