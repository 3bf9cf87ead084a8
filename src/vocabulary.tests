import ./lookup { look_up }
import ./tokens as tokenizer

// The words of `text` that are on some list.
fn found(text: Str, conventions: Conventions) -> Text {
  terms = look_up(Vocabulary(conventions), tokenizer.tokenize(text))
  terms.filter(term => term.listed != Listed {}).map(term => term.text).join(" ")
}

test "case, a final period and the encoding of an accent are ignored" {
  conventions = Conventions { titles: ["Dr.", "prof", "Señor"] }
  expect found("dr DR. Prof. Sen\u{303}or Senor D.R.", conventions) == "dr DR. Prof. Sen\u{303}or"
}

test "an entry of several words matches only as a whole, and not across a comma" {
  conventions = Conventions { particles: ["de la"] }
  expect found("la Ana de la Vega de", conventions) == "de la"
  expect found("de, la", conventions) == ""
}

test "a word can be on several lists" {
  vocabulary = Vocabulary(Conventions { titles: ["Sr."], suffixes: ["Sr."] })
  terms = look_up(vocabulary, tokenizer.tokenize("Sr."))
  expect terms[0].listed == Listed { title: true, suffix: true, with_period: true }
}

test "a word is listed with a period if it ends a matching entry that has one" {
  vocabulary = Vocabulary(Conventions {
    titles: ["Lieut. Col.", "Prof", "PROF.", "Rev.", "Rev"],
    particles: ["St.", "de"],
    suffixes: ["Jr.", "PhD"],
    organization_words: ["Co., Ltd."],
  })

  text = "Lieut. Col. Col. Prof. Rev. st de. JR PhD. 1910. Co., Ltd. Co. Ltd. et al."
  terms = look_up(vocabulary, tokenizer.tokenize(text))
  expect terms.filter(term => term.listed.with_period).map(term => term.text).join(" ")
    == "Col. Prof. Rev. st JR Ltd."
}

test "a single letter has to match in case" {
  expect found("Y. y Y", Conventions { particles: ["y"] }) == "y"
}

test "a suffix in capitals doesn't match a word that's written as a name" {
  expect found("Ma MA ma Phd", Conventions { suffixes: ["MA", "PhD"] }) == "MA ma Phd"
}

test "a separator that's written as a name needs a word after it" {
  expect found("Ana And Ben", Conventions {}) == "And"
  expect found(each("Metin And", "And, Metin"), Conventions {}) == ""
}

test "braces hide a word from the lists, and a blank entry matches nothing" {
  expect found(`{van} {and} Gogh .`, Conventions { particles: ["van", "", " "] }) == ""
}

test "several words in braces are an organization if any entry says so" {
  conventions = Conventions {
    particles: ["du"],
    titles: ["Corp."],
    organization_words: ["Corp", "Trust Fund"],
  }

  organization = each(`{Acme Corp}`, `{Acme,Corp.}`, `{Trust Fund}`, `{The Trust Fund of Ohio}`)
  expect found(organization, conventions) == organization
  expect found(each(`{Corp}`, `{Acme Trust}`, `{Acme du Corp}s`, `{du Bois}`), conventions) == ""
}

test "each word of a listed separator is one, wherever it stands" {
  conventions = Conventions { separators: ["with", "as told to", "/"] }
  expect found("with Ana as told to Ben / Cy, WITH Di as told and Ed as told to", conventions)
    == "with as told to / WITH as told to"
}

table Mark   | text: Str  | is_comma: Bool {
  space      | " "        | false
  wide_space | "\u{a0}\t" | false
  comma      | ", "       | true
  tight      | ","        | true
  doubled    | " , , "    | true
  fullwidth  | "\u{ff0c}" | true
  arabic     | "\u{60c} " | true
}

// The marks between an entry's words, as they're listed and as a text has them.
type Marks = List<(Mark, Mark)> where it.size <= 3

test "an entry of any list matches just where the text has its commas" (
  kind: Kind,
  marks: Marks,
  opening: Mark?,
  ending: Mark?,
) {
  var entry = "{opening?.text else ""}Uno.", text = "uno", words = "uno"
  for at, (listed, written) in marks {
    entry.add("{listed.text}Word{at}")
    text.add("{written.text}word{at}")
    words.add(" word{at}")
  }

  list = [entry + (ending?.text else "")]
  conventions = match kind {
    :title => Conventions { titles: list }
    :particle => Conventions { particles: list }
    :suffix => Conventions { suffixes: list }
    :organization_word => Conventions { organization_words: list }
    :separator => Conventions { separators: list }
  }

  is_match = marks.all(((listed, written)) => listed.is_comma == written.is_comma)
  expect found("Ana {text} Vega", conventions) == if is_match { words } else { "" }

  // In braces, a comma that the entry lacks doesn't matter.
  braced = "\{Ana {text} Vega}"
  has_commas = marks.all(((listed, written)) => written.is_comma or not listed.is_comma)
  expect (found(braced, conventions) == braced) == (has_commas and kind == :organization_word)
}
