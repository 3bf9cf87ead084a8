import ./tokens { tokenize }

// Each run of words that a pair of brackets encloses.
fn enclosed(text: Str, bracket: Bracket = :round) -> List<Text> {
  tokens = tokenize(text)
  var found = List<Text>()
  for at, end in ends(tokens, bracket) {
    if end is some(index) {
      found.push(tokens[at..index].map(token => token.text).join(" "))
    }
  }

  found
}

test "a bracket runs to the matching one of its own kind" {
  expect enclosed("Ana (a (b c) d) () (e < f]) g") == ["(a (b c) d)", "(b c)", "()", "(e < f])"]
  expect enclosed("[a (b] c) <d>", :square) == ["[a (b]"]
  expect enclosed("[a (b] c) <d>", :angle) == ["<d>"]
  expect enclosed("(author(s) of it)") == ["(author(s) of it)"]
}

test "the brackets start and end words, though one period may follow" {
  expect enclosed("(a). (b), (c);") == ["(a).", "(b)", "(c)"]
  expect enclosed(each("a(b)", "(a)b c)", "(a)..", "(a)(b)", "(a).b")).is_empty()
}

test "a bracket without a partner disturbs no other" {
  expect enclosed(each("a) (b)", "(a (b)", "(b) a)")) == ["(b)"]
}

test "a bracket in braces doesn't count" {
  expect enclosed(`{(a)} (b {c) {d}) } e) (f{)}`) == [`(b {c) {d}) } e)`]
}
