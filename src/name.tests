import ./tokens { tokenize }

fn named(text: Str, parts: [Part], conventions: Conventions = Conventions {}) -> Name {
  build(Source { text }, tokenize(text), parts, conventions)
}

const vega: List<Part> = [:title, :given, :particle, :particle, :family, :suffix]

test "a name keeps its original text, and each word knows its place" {
  name = named(" Dr. Ána  de la VEGA, Jr. ", vega)
  expect name.text == "Dr. Ána  de la VEGA, Jr." and name.start == 1
  expect name.words[2] == Word { text: "de", start: 11, part: :particle }
  expect name.part(:particle) == "de la" and name.part(:organization) == ""
  expect not name.is_organization()
}

test "the sorting form starts with the family name, or with its particle on request" {
  text = "Dr. Ana de la Vega Jr."
  expect named(text, vega).sort_form == "Vega, Ana de la, Jr."

  conventions = Conventions { sorts_under_particle: true }
  expect named(text, vega, conventions).sort_form == "de la Vega, Ana, Jr."
  expect named("Plato", [:family], each(conventions, Conventions {})).sort_form == "Plato"
}

test "braces stay in a part, but not in the sorting form" {
  name = named(`Ana {Lloyd Webber}`, [:given, :family])
  expect name.part(:family) == `{Lloyd Webber}` and name.sort_form == "Lloyd Webber, Ana"
  expect named("\{ Lloyd\u{85}Webber}", [:family]).sort_form == "Lloyd Webber"
}

test "an organization sorts as it's written" {
  name = named("Acme,\n Inc.", [:organization, :organization])
  expect name.is_organization() and name.sort_form == "Acme, Inc."
}

test "tidying drops only braces and whitespace" (text: Text) {
  letters = text.char_list().filter(char => not char.is_space() and char is not '{' | '}')
  expect tidied(text).char_list().filter(char => char != ' ') == letters
}
