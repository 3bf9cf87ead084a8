import ./conventions { Conventions }
import ./lookup { look_up }
import ./tokens as tokenizer

test "a term's text leaves out a closing period, and no other" {
  text = "KB.; Lee KB.; Lee, KB.; Lee & KB.; Lee KB.,; Lee KB. K.; KB."
  tokens = tokenizer.tokenize(text)
  terms = look_up(Vocabulary(Conventions {}), tokens)
  texts = List.filled_by(terms.size, at => (tokens[at], terms[at].text))
  expect texts
      .filter(((token, bare)) => bare != token.text)
      .map(((token, bare)) => (token.start, bare))
    == [(9, "KB")]
}

test "a name's closing period needs an entry of that one word, and none with a period" {
  vocabulary = Vocabulary(Conventions {
    titles: ["dean", "Lord Justice", "Lieut. Col.", "Col", "Lieut", "Gen", "Rev"],
    particles: ["van"],
    suffixes: ["MA", "AL", " rev., "],
    organization_words: ["GEN."],
  })

  text = "Dean.; & Ma.; Al.; Col.; Lieut.; Lord.; Lord Justice.; Van.; Gen.; Rev.; Ma. Ma., Vega."
  expect look_up(vocabulary, tokenizer.tokenize(text)).map(term => term.text).join(" ")
    == "Dean & Ma Al. Col Lieut Lord. Lord Justice. Van. Gen. Rev. Ma. Ma. Vega."
}
