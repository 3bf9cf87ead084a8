// Pairs the round, square and angle brackets that are outside braces.

import ./tokens { Token }

pub table Bracket | opening: u8 | closing: u8 {
  round           | '('         | ')'
  square          | '['         | ']'
  angle           | '<'         | '>'
}

// For each token that starts with this kind of bracket, the index just after the token that has
// the matching one. There's none unless that bracket ends its token, apart from one period.
pub fn ends(tokens: [Token], bracket: Bracket) -> List<Size?> {
  claim result.size == tokens.size
  claim every at, found in result {
    if found is some(end) { at < end <= tokens.size }
  }

  var found: List<Size?> = List.filled(tokens.size, none)

  // Each bracket that's still open, with its token if it starts one.
  var open = List<Size?>()
  for at, token in tokens {
    var braces = 0
    for offset, byte in token.text.bytes {
      if byte == '{' { braces += 1 }
      if byte == '}' { braces -= 1 }
      if braces > 0 { continue }

      if byte == bracket.opening {
        open.push(if offset == 0 { at } else { none })
      } else if byte == bracket.closing and open.pop() is some(some(start)) {
        if token.text.bytes[offset + 1..] is [] | ['.'] { found[start] = at + 1 }
      }
    }
  }

  found
}
