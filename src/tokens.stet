// Cuts a text into tokens at the whitespace, commas and semicolons that are outside braces.

// What stands between a token and the one before it. If there are several, the strongest counts.
pub table Gap | strength: Int {
  space       | 0
  comma       | 1
  semicolon   | 2
}

// What comes after a token, whitespace aside. It says where a period may be a closing one.
pub type Sequel =
  | stop        // a semicolon, or the end of the text
  | last_comma  // a comma, with no word anywhere after it
  | more_words  // anything else

// `start` is a byte offset.
pub data Token { text: Str, start: Size, gap: Gap, follows_list_comma: Bool, followed_by: Sequel }

// Chinese and Japanese put this comma between the items of a list.
const list_comma: Char = '、'

// The brace at this byte offset has no partner. Guessing at one could split protected text.
pub data UnpairedBrace { at: Size }

UnpairedBrace is Shown {
  fn text(self) -> Text { "the brace at byte {@at} has no partner" }
}

pub fn tokenize(text: Str) -> List<Token> fails UnpairedBrace {
  claim fails == not is_paired(text.bytes)
  claim if succeeds {
    are_tokens(text, result, text.size) and are_excerpts(text, result)
  }

  claim if succeeds {
    every token in result { is_one_word(text, token.start, token.end()) }
  }

  claim if succeeds {
    every token in result { (token.followed_by == :stop) == stops_at(text, token.end()) }
  }

  claim if succeeds {
    every i, token in result { is_gap(text, end_before(result, i), token.start, token.gap) }
  }

  claim terminates

  var tokens = List<Token>(), gap = Gap.space, follows_list_comma = false, at = 0
  while text.bytes.decode_char(at) is some((char, size)) {
    decreases text.size - at
    invariant are_tokens(text, tokens, at) and are_excerpts(text, tokens)
    invariant is_gap(text, end_before(tokens, tokens.size), at, gap)

    proof one_character(text, at)
    if gap_of(char) is some(found) {
      if found.strength > gap.strength { gap = found }
      if char == list_comma { follows_list_comma = true }
      at += size
    } else {
      end = token_end(text, at)
      tokens.push(Token {
        text: text[at..end],
        start: at,
        gap,
        follows_list_comma,
        followed_by: if stops(text, end) { :stop } else { :more_words },
      })

      gap = :space
      follows_list_comma = false
      at = end
    }
  }

  proof one_character(text, at)
  if edit tokens.last() is some(last) and last.followed_by != :stop {
    last.followed_by = :last_comma
  }

  tokens
}

fn token_end(text: Str, start: Size) -> Size fails UnpairedBrace {
  proved require text.is_boundary(start) and is_paired_up_to(text.bytes, start)
  require text.bytes.decode_char(start) is some((char, _)) and gap_of(char) is none
  claim if fails { not is_paired(text.bytes) }
  claim if succeeds { start < result <= text.size }
  claim if succeeds {
    text.is_boundary(result) and is_paired_up_to(text.bytes, result)
  }

  claim if succeeds { is_one_word(text, start, result) }

  var at = start, depth = 0, opened_at = start
  while text.bytes.decode_char(at) is some((char, size)) {
    decreases text.size - at
    invariant every i in start..at { not is_break(text, i) }
    invariant start <= at and text.is_boundary(at) and depth == depth_at(text.bytes, at)
    invariant every i in 0..=at { depth_at(text.bytes, i) >= 0 }

    proof one_character(text, at)
    if depth == 0 and gap_of(char) is not none { break }
    if text[at] == '{' {
      if depth == 0 { opened_at = at }
      depth += 1
    } else if text[at] == '}' {
      if depth == 0 { fail UnpairedBrace { at } }
      depth -= 1
    }

    at += size
  }

  proof one_character(text, at)
  if depth > 0 { fail UnpairedBrace { at: opened_at } }
  at
}

// Whether the text ends at `start` or has a semicolon there, whitespace aside.
fn stops(text: Str, start: Size) -> Bool {
  proved require text.is_boundary(start)
  claim result == stops_at(text, start)

  var at = start
  while text.bytes.decode_char(at) is some((char, size)) {
    decreases text.size - at
    invariant start <= at and text.is_boundary(at) and has_only_spaces(text, start, at)

    proof one_character(text, at)
    if not char.is_space() { return gap_of(char) == :semicolon }
    at += size
  }

  proof one_character(text, at)
  true
}

// The text from the first of the tokens to the last.
pub fn excerpt(text: Str, tokens: [Token]) -> Str {
  from text
  require tokens.size > 0
  proved require are_excerpts(text, tokens)
  claim result.bytes == text.bytes[tokens[0].start..tokens[tokens.size - 1].end()]

  last = tokens[tokens.size - 1]
  text[tokens[0].start..last.start + last.text.size]
}

// Besides ASCII's marks, these are the fullwidth, ideographic and Arabic ones.
pub fn gap_of(char: Char) -> Gap? {
  claim (result is not none) == is_mark(char)
  claim (result == :comma) == is_comma(char) and (result == :semicolon) == is_semicolon(char)

  match char {
    ',' | '\u{ff0c}' | '\u{3001}' | '\u{60c}' => :comma
    ';' | '\u{ff1b}' | '\u{61b}' => :semicolon
    else => if char.is_space() { :space } else { none }
  }
}

// The claims are written in terms of these definitions, which are never compiled.

// How many braces are open at a byte offset.
pub spec fn depth_at(text: [u8], at: Int) -> Int {
  if at <= 0 or at > text.size { return 0 }
  depth_at(text, at - 1)
    + if text[at - 1] == '{' { 1 } else if text[at - 1] == '}' { -1 } else { 0 }
}

pub spec fn is_paired(text: [u8]) -> Bool { is_paired_up_to(text, text.size) }

pub spec fn is_paired_up_to(text: [u8], end: Int) -> Bool {
  depth_at(text, end) == 0 and every at in 0..=end { depth_at(text, at) >= 0 }
}

// Whether `word` is exactly what the text has at `start`, and neither of its ends is inside braces.
pub spec fn is_whole_excerpt(text: Str, word: Str, start: Int) -> Bool {
  word.size > 0
    and 0 <= start <= text.size - word.size
    and word.bytes == text.bytes[start..start + word.size]
    and depth_at(text.bytes, start) == 0
    and depth_at(text.bytes, start + word.size) == 0
}

pub spec fn Token.end(self) -> Int { @start + @text.size }

pub spec fn Token.is_same_word(self, other: Token) -> Bool {
  @text == other.text and @start == other.start
}

// Whether the tokens are, in order, all that the text has before `end` apart from marks.
pub spec fn are_tokens(text: Str, tokens: [Token], end: Int) -> Bool {
  (every i, token in tokens {
    is_whole_excerpt(text, token.text, token.start)
      and has_only_marks(text, end_before(tokens, i), token.start)
  }) and has_only_marks(text, end_before(tokens, tokens.size), end)
}

// Whether the tokens are in order, and each is what the text has between two characters.
pub spec fn are_excerpts(text: Str, tokens: [Token]) -> Bool {
  every at, token in tokens {
    is_whole_excerpt(text, token.text, token.start)
      and text.is_boundary(token.start)
      and text.is_boundary(token.end())
      and every earlier in 0..at { tokens[earlier].start <= token.start }
  }
}

spec fn end_before(tokens: [Token], index: Int) -> Int {
  if 0 < index <= tokens.size { tokens[index - 1].end() } else { 0 }
}

spec fn has_only_marks(text: Str, start: Int, end: Int) -> Bool {
  start <= end and every at in start..end {
    if text.bytes.decode_char(at) is some((char, _)) { is_mark(char) }
  }
}

// Whether a word that starts at `start` runs to `end`, and no further.
spec fn is_one_word(text: Str, start: Int, end: Int) -> Bool {
  (every at in start..end { not is_break(text, at) }) and (end == text.size or is_break(text, end))
}

// Whether a mark starts at this offset, outside braces.
pub spec fn is_break(text: Str, at: Int) -> Bool {
  text.bytes.decode_char(at) is some((char, _)) and is_mark(char) and depth_at(text.bytes, at) == 0
}

// Whether `gap` is the strongest mark between the offsets.
spec fn is_gap(text: Str, start: Int, end: Int, gap: Gap) -> Bool {
  has_comma = any at in start..end { is_comma_at(text, at) }
  has_semicolon = any at in start..end { is_semicolon_at(text, at) }
  (gap == :semicolon) == has_semicolon and (gap == :space) == not (has_comma or has_semicolon)
}

// Whether only whitespace lies between the offset and a semicolon or the end of the text.
spec fn stops_at(text: Str, start: Int) -> Bool {
  any end in start..=text.size {
    has_only_spaces(text, start, end) and (end == text.size or is_semicolon_at(text, end))
  }
}

spec fn has_only_spaces(text: Str, start: Int, end: Int) -> Bool {
  every at in start..end {
    if text.bytes.decode_char(at) is some((char, _)) { char.is_space() }
  }
}

spec fn is_comma_at(text: Str, at: Int) -> Bool {
  text.bytes.decode_char(at) is some((char, _)) and is_comma(char)
}

spec fn is_semicolon_at(text: Str, at: Int) -> Bool {
  text.bytes.decode_char(at) is some((char, _)) and is_semicolon(char)
}

// Whitespace, a comma or a semicolon.
spec fn is_mark(char: Char) -> Bool { char.is_space() or is_comma(char) or is_semicolon(char) }
spec fn is_comma(char: Char) -> Bool { char is ',' | '，' | '、' | '\u{60c}' }
spec fn is_semicolon(char: Char) -> Bool { char is ';' | '；' | '\u{61b}' }

// A whole character starts at each boundary. Only its first byte can be a brace or start another.
proof fn one_character(text: Str, at: Int) {
  require text.is_boundary(at)
  claim at == text.size or text.bytes.decode_char(at) is not none
  claim if text.bytes.decode_char(at) is some((char, size)) {
    text.is_boundary(at + size)
      and (every i in at + 1..at + size { text.bytes.decode_char(i) is none })
      and (every i in at + 1..=at + size {
        depth_at(text.bytes, i) == depth_at(text.bytes, at + 1)
      })
      and (not is_mark(char) or depth_at(text.bytes, at + 1) == depth_at(text.bytes, at))
  }

  if at < text.size {
    utf8_chars_cut(text.bytes, at)
    utf8_rest(text.bytes[at..])
    width = utf8_width(text[at])
    prove text.is_boundary(at + width)
    prove if width > 1 { depth_at(text.bytes, at + 2) == depth_at(text.bytes, at + 1) }
    prove if width > 2 { depth_at(text.bytes, at + 3) == depth_at(text.bytes, at + 2) }
    prove if width > 3 { depth_at(text.bytes, at + 4) == depth_at(text.bytes, at + 3) }
  }
}

pub proof fn one_word_is_one_token(word: Str) {
  require word.size > 0, is_paired(word.bytes), every at in 0..word.size { not is_break(word, at) }
  claim tokenize(word) is [only] and only.start == 0 and only.text == word

  one_character(word, 0)
}
