fn token_texts(text: Str) -> List<Str> { tokenize(text).map(token => token.text) }
fn gaps(text: Str) -> List<Gap> { tokenize(text).map(token => token.gap) }

test "tokens end at whitespace, commas and semicolons" {
  expect token_texts(" Okoro,Ben;\tDr.\u{a0}Ana\n") == ["Okoro", "Ben", "Dr.", "Ana"]
  expect token_texts("O'Neil-Díaz J.R.") == ["O'Neil-Díaz", "J.R."]
  expect token_texts(each("", " ", ", ;")).is_empty()
}

test "a token knows its byte offset" {
  expect tokenize("José  Martí").map(token => token.start) == [0, 7]
}

test "the strongest mark in a gap counts" {
  expect gaps("a b , c,; d;, e") == [:space, :space, :comma, :semicolon, :semicolon]
  expect gaps("王伟、李娜，张敏；刘洋") == [:space, :comma, :comma, :semicolon]
}

test "text in braces is never split" {
  expect token_texts(`{Smith, Jones; and Co} x`) == [`{Smith, Jones; and Co}`, "x"]
  expect token_texts(`M{\"u}ller {a {b c} d}e f`) == [`M{\"u}ller`, `{a {b c} d}e`, "f"]
}

test "a brace without a partner is refused" {
  expect tokenize(`Ana {de {la} Vega`) fails UnpairedBrace { at: 4 }
  expect tokenize(`{Ana} Vega}`) fails UnpairedBrace { at: 10 }
  expect "{UnpairedBrace { at: 4 }}" == "the brace at byte 4 has no partner"
}

test "a stop follows a token that's before a semicolon or the end of the text, whitespace aside" {
  tokens = tokenize(`a b; c, d,; e ;, {f;} g ； h ` + "\u{a0}\n")
  expect tokens.filter(token => token.followed_by == :stop).map(token => token.text)
    == ["b", "e", "g", "h"]
}

test "only the last token is followed by the last comma" {
  expect tokenize("a, b" + each(",", " ,;")).map(token => token.followed_by)
    == [:more_words, :last_comma]
}
