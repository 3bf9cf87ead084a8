import ./lookup { look_up }
import ./tokens
import ./vocabulary { Vocabulary }

const trailers = Conventions {
  titles: ["Dr.", "King"],
  suffixes: ["Jr.", "PhD"],
  organization_words: ["Co.", "Inc."],
}

// The words of each segment, with bars between the segments.
fn cut(text: Str, conventions: Conventions = trailers) -> Text {
  terms = look_up(Vocabulary(conventions), tokens.tokenize(text))
  segments(terms, conventions)
    .map(span => terms[span.start..span.end].map(term => term.text).join(" "))
    .join(" | ")
}

test "commas, semicolons and separators end a segment" {
  expect cut("Ana Vega, Ben; Cy Tan, and Di & Ed et al.") == "Ana Vega | Ben | Cy Tan | Di | Ed"
  expect cut(each("", "and", ", & ;")) == ""
}

test "a suffix or an abbreviated title trails the name before its comma" {
  expect cut("Okoro, Ben, Jr., PhD, Dr., King, Stephen")
    == "Okoro | Ben Jr. PhD Dr. | King | Stephen"
  expect cut(each("Okoro; Jr.", "Okoro and Jr.")) == "Okoro | Jr."
}

test "an abbreviated organization word trails a name, even after a separator" {
  expect cut("Acme, Inc., Smith & Co.; Inc.") == "Acme Inc. | Smith & Co. | Inc."
}

test "initials join the family name before them, if there is one" {
  expect cut("Okoro, B. C., Jr., Vega, A., D.") == "Okoro B. C. Jr. | Vega A. | D."
  expect cut("J. Smith, K. and L.") == "J. Smith | K. | L."
}

test "the caller may say that commas are within names" {
  conventions = Conventions { ..trailers, commas: :within_names }
  expect cut("Okoro, Ben and Lloyd Webber, Ana May", conventions)
    == "Okoro Ben | Lloyd Webber Ana May"
  expect cut("Ana, Ben, Cy", conventions) == "Ana | Ben | Cy"
}
