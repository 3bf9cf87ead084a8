// Notes in brackets, as a caller sees them.

import personnames { Conventions, NotOneName, Note, Parser, UnpairedBrace }
import ./helpers { credited, described, publisher, read }

test "a note is set aside, and nothing inside it separates names" {
  names =
    Parser(publisher).parse("Ana Vega (University of Lima, Peru) and Robert (Bob) Smith [MIT]")
  expect names.map(name => name.text) == ["Ana Vega", "Robert (Bob) Smith"]
  expect names[0].notes == [Note { text: "(University of Lima, Peru)", start: 9 }]
  expect credited(names[1..]) == "Smith, Robert note=(Bob) note=[MIT]"
  expect not names.any(name => name.is_doubtful())

  expect read("Tolkien, J. R. R. (John Ronald Reuel), 1892-1973", publisher)
    == "Tolkien, J. R. R., 1892-1973 note=(John Ronald Reuel)"
  expect read("Ana Vega (a; b and (c)).\n[]", publisher) == "Vega, Ana note=(a; b and (c)). note=[]"
}

test "notes are off by default" {
  expect described(Parser(Conventions {}).parse_name("Jane Smith (MIT)"))
    == "given=Jane Smith family=(MIT)"
}

test "brackets that lack a note's form or place are ordinary characters" {
  text = each(
    "Ana (Vega",
    `{Ana (Vega)}`,
    `Ana {(Vega)}`,
    "(Ana) Vega",
    "Vega, (Ana)",
    "Ana(Vega)",
    "Ana (de)Vega",
    "Ana (Vega)..",
    "Ana (Vega]",
  )

  expect Parser(publisher).parse(text)
    == Parser(Conventions { ..publisher, reads_notes: false }).parse(text)
}

test "a brace without a partner is refused in a note too" {
  expect Parser(publisher).parse(`Ana ({)`) fails UnpairedBrace { at: 5 }
}

test "a note belongs to the last name that starts before it, in each reading" {
  expect read("Ana Vega et al. (MIT) and (UCL) Ben Okoro", publisher)
    == "Vega, Ana note=(MIT) note=(UCL) | Okoro, Ben"

  [name] = Parser(publisher).parse("Okoro (a), Ben (b)") else panic("it's one person first")
  expect credited([name]) == "Okoro, Ben note=(a) note=(b)"
  expect name.other_readings.map(other => credited(other.names))
    == ["Okoro note=(a) | Ben note=(b)"]
}

test "a note that would belong to no name is ordinary text, which may have notes" {
  expect read("et al. (MIT) (UCL)", publisher) == "(MIT) note=(UCL)"
  expect read("and (Ana (x) Vega)", publisher) == "Vega), (Ana note=(x)"
  expect read("And (Bob) Smith", publisher) == "Smith, (Bob)"
  expect read("et (x) al.", publisher) == "al, et (x)"
}

test "a name that could be a separator's word keeps its note" {
  expect read("And (x)", publisher) == "And note=(x)"
  expect read("Al (x) Gore", publisher) == "Gore, Al note=(x)"
  expect read("et Al (x) Gore", publisher) == "Gore, et Al note=(x)"
}

test "an organization keeps what's between its words" {
  [name] = Parser(publisher).parse("Acme (UK) Ltd. (London)") else panic("it's one organization")
  expect name.part(:organization) == "Acme (UK) Ltd."
  expect credited([name]) == "Acme (UK) Ltd. note=(London)"

  whole = Parser(publisher).parse("Food (a, b) and [c] Drug Institute")[0]
  expect whole.words.map(word => word.text)
    == ["Food", "(a", "b)", "and", "[c]", "Drug", "Institute"]
  expect whole.notes.is_empty() and whole.words.all(word => word.part == :organization)
  expect credited(whole.other_readings[0].names) == "Food note=(a, b) note=[c] | Drug Institute"
}

test "brackets inside an organization are a note where it's read as a person" {
  name = Parser(publisher).parse_name("Dr. Ana (Annie) Institute")
  expect credited([name]) == "Dr. Ana (Annie) Institute"
  expect credited(name.other_readings[0].names) == "Institute, Ana note=(Annie)"
}

test "a reading that has no family name sorts without its notes" {
  name = Parser(publisher).parse_name("Dr. (x) [y], Jr. (z)")
  expect credited(name.other_readings[0].names) == "Dr., Jr. note=(x) note=[y] note=(z)"
}

test "an address ends a name" {
  names = Parser(publisher).parse("Ana <ana@example>, Okoro, Ben <ben@example>, <info@example>")
  expect credited(names)
    == "Ana note=<ana@example> | Okoro, Ben note=<ben@example> | <info@example>"

  expect read("Ana Vega <a> (MIT) <b>. Ben Okoro", publisher)
    == "Vega, Ana note=<a> note=(MIT) note=<b>. | Okoro, Ben"
  expect read("Acme <a> Ltd.", publisher) == "Acme note=<a> | Ltd."
  expect read("And <a> Ben et al. <b>", publisher) == "And note=<a> | Ben note=<b>"
  expect read("<a> <b>", publisher) == "<a> note=<b>"
}

test "each side of an address is read without the other, or the marks at its ends" {
  expect read("Ana Vega, Ben Okoro <b>; Cy Tan; Di Ito", publisher)
    == "Vega, Ana | Okoro, Ben note=<b> | Tan, Cy | Ito, Di"

  conventions = Conventions { ..publisher, suffixes: ["JR"] }
  expect credited(Parser(conventions).parse("Smith JR, Lee KB. <a>, Ito JR, Tan CY.,"))
    == "Smith, JR | Lee, KB note=<a> | Ito, JR | Tan, CY"
}

test "a text that has no address keeps the marks at its ends" {
  conventions = Conventions { ..publisher, suffixes: ["JR"] }
  expect Parser(conventions).parse("Smith JR, Lee KB." + each(",", " (x),")).size == 1
}

test "a text is refused as one name if an address divides it" {
  parser = Parser(publisher)
  expect credited([parser.parse_name("Vega, Ana <a> (b),")]) == "Vega, Ana note=<a> note=(b)"
  expect parser.parse_name(
    each("Ana <a> Vega", "Vega <a>, Ana", "Ana <a> et al.")
  ) fails NotOneName {}
}
