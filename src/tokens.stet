// Cuts a text into tokens at the whitespace, commas and semicolons that are outside braces.

// What stands between a token and the one before it. If there are several, the strongest counts.
pub table Gap | strength: Int {
  space       | 0
  comma       | 1
  semicolon   | 2
}

// `start` is a byte offset.
pub data Token { text: Str, start: Size, gap: Gap }

// The brace at this byte offset has no partner. Guessing at one could split protected text.
pub data UnpairedBrace { at: Size }

UnpairedBrace is Shown {
  fn text(self) -> Text { "the brace at byte {@at} has no partner" }
}

pub fn tokenize(text: Str) -> List<Token> fails UnpairedBrace {
  var tokens = List<Token>(), gap = Gap.space, at = 0
  while text.bytes.decode_char(at) is some((char, size)) {
    if gap_of(char) is some(found) {
      if found.strength > gap.strength { gap = found }
      at += size
    } else {
      end = token_end(text, at)
      tokens.push(Token { text: text[at..end], start: at, gap })
      gap = :space
      at = end
    }
  }

  tokens
}

fn token_end(text: Str, start: Size) -> Size fails UnpairedBrace {
  var at = start, depth = 0, opened_at = start
  while text.bytes.decode_char(at) is some((char, size)) {
    if depth == 0 and gap_of(char) is not none { break }
    if text[at] == '{' {
      if depth == 0 { opened_at = at }
      depth += 1
    } else if text[at] == '}' {
      if depth == 0 { fail UnpairedBrace { at } }
      depth -= 1
    }

    at += size
  }

  if depth > 0 { fail UnpairedBrace { at: opened_at } }
  at
}

// Besides ASCII's marks, these are the fullwidth, ideographic and Arabic ones.
fn gap_of(char: Char) -> Gap? {
  match char {
    ',' | '\u{ff0c}' | '\u{3001}' | '\u{60c}' => :comma
    ';' | '\u{ff1b}' | '\u{61b}' => :semicolon
    else => if char.is_space() { :space } else { none }
  }
}
