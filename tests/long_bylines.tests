// Rule 13 in NOTES.md, under odd conventions. These would run out of time if the work grew faster
// than the text does.

import personnames { Conventions, Parser }
import ./helpers { credited }

test "a very long byline is parsed, though a separator is a leading role too" {
  set_time_limit(60s)
  parser = Parser(Conventions { separators: ["and", "with"], leading_roles: ["with"] })
  expect credited(parser.parse("Ana Vega" + ", with and".repeat(100_000))) == "Vega, Ana"
}
