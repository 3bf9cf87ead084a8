// The period that ends a citation's authors, as in "Smith JA, Lee KB.".

import personnames { Commas, Conventions, Order, Parser }
import ./helpers {
  as_one_name, catalog, credited, described, first_readings, importer, medical, publisher, read,
  readings, readings_of, usual,
}
import ./samples {
  Divider, Sample, Style, expect_sort_forms, expect_words_in_place, outline_without_periods,
}
import ./scraps { Imprint, Scrap, Spacing, jumbled, outline_without_new_note }

test "the last author's initials are given names, and keep their period" {
  names = Parser(medical).parse("Smith JA, Lee KB." + each("", "\n", "\r\n"))
  expect names.map(name => name.text) == ["Smith JA", "Lee KB."]
  expect names[1].sort_form == "Lee, KB"
  expect names[1].other_readings.size == 1
  expect readings_of(names[1]) == ["given=KB. family=Lee", "family_name? given=Lee family=KB."]
}

test "a closing period doesn't join two authors" {
  names = Parser(medical).parse("Smith JR, Jones MD.")
  expect names.map(described) == ["given=JR family=Smith", "given=MD. family=Jones"]
  expect readings_of(names[1]).has("suffix? family=Jones suffix=MD.")
  expect first_readings("Smith JR, Lee KB.", medical)
    == ["given=JR family=Smith", "given=KB. family=Lee"]
  expect first_readings("Smith JR, Garcia Marquez GA.", medical)
    == ["given=JR family=Smith", "given=GA. family=Garcia Marquez"]
}

test "a closing period may come before a semicolon" {
  semicolon = each("; ", " \n;", ";, ", "\u{ff1b}", "\u{61b} ")
  expect first_readings("Tan C, van der Berg SRK.{semicolon}Gao Y", medical)
    == ["given=C family=Tan", "given=SRK. particle=van der family=Berg", "given=Y family=Gao"]
}

test "a text that's known to be one name may have a closing period" {
  expect readings("Lee KB.", medical)[0] == "given=KB. family=Lee"
  expect readings("Church GM.", medical).first_items(2)
    == ["organization=Church GM.", "organization? given=GM. family=Church"]
  expect readings("Silva CO.", medical).first_items(2)
    == ["organization=Silva CO.", "organization? given=CO. family=Silva"]
}

test "initials that spell a separator may have a closing period, or come before one" {
  expect first_readings("Lee KB, Smith AND.", medical)[1] == "given=AND. family=Smith"
  expect readings("Van AND MD.", medical).has("suffix? given=AND MD. family=Van")
  expect first_readings("Ana Vega AND.", medical) == ["given=Ana family=Vega"]
}

test "a suffix with a closing period is as doubtful as it is without one" {
  expect readings("Elizabeth II.", medical).first_items(2)
    == ["family=Elizabeth suffix=II.", "suffix? given=II. family=Elizabeth"]

  names = Parser(medical).parse("Ana Vega MD.")
  expect names.map(readings_of)
    == [["given=Ana family=Vega suffix=MD.", "suffix? given=MD. family=Ana Vega"]]
  expect not Parser(medical).parse("Dr. Ana Vega MD.")[0].is_doubtful()
}

test "a closing period doesn't make an organization word abbreviated" {
  names = Parser(medical).parse("Acme Tools, Co. INC.")
  expect names.map(name => name.text) == ["Acme Tools", "Co. INC."]
  expect names[0].other_readings.map(other => other.names.map(described))
    == [["organization=Acme Tools, Co. INC."]]
}

test "capitals after a comma or a separator have no closing period" {
  text = each("Acme Tools, INC.", "Smith & CO.")
  names = Parser(medical).parse(text)
  expect names.map(described) == ["organization={text}"] and not names[0].is_doubtful()
  expect readings("Smith, MD.", medical) == ["family=Smith suffix=MD."]
}

test "capitals before a comma or a word have no closing period" {
  expect first_readings("Okoro JR., Ben A", medical) == ["given=Ben A family=Okoro suffix=JR."]

  rest = each(",", " , ", ",; Gao Y", "\u{ff0c}", ", Gao Y", " and Gao Y", " et al.")
  expect readings_of(Parser(medical).parse("Lee KB.{rest}")[0]) == ["given=Lee family=KB."]
}

test "a final period after a word that isn't two or three capitals makes no short name" {
  expect first_readings("Ana Vega and Ben Okoro.", medical)[1] == "given=Ben family=Okoro."
  expect readings("Okoro Jr.", medical) == ["family=Okoro suffix=Jr."]
  expect readings("Tan C.", medical) == ["given=C. family=Tan"]

  word = each("KBCD.", "Kb.", "KB..", "K2.", `{KB}.`, `{KB.}`)
  expect readings("Lee {word}", medical) == ["given=Lee family={word}"]
}

test "a name that spells a suffix may have a closing period" {
  names = Parser(catalog).parse(each("Ana Vega, Jack Ma.", "Ben Okoro and Jack Ma.\n"))
  expect names.size == 2
  expect readings_of(names[1]) == ["given=Jack family=Ma."]

  regrouped = names[1].other_readings.flat_map(other => other.names)
  expect not regrouped.flat_map(readings_of).any(reading => reading.contains("suffix="))
}

test "a name that spells a title may have a closing period" {
  names = Parser(catalog).parse("Martin, Dean.; Lee, Ann")
  expect readings_of(names[0]) == ["given=Dean. family=Martin", "title? title=Dean. family=Martin"]
  expect names.map(name => name.sort_form) == ["Martin, Dean.", "Lee, Ann"]
}

test "a title's period is its own if a list has it, or if the title has no vowel" {
  expect Parser(catalog).parse("Smith, Prof.").map(readings_of) == [["title=Prof. family=Smith"]]
  expect not Parser(catalog).parse("Smith, Prof.")[0].is_doubtful()

  title = each("Prof", "Mrs", "Esq")
  parser = Parser(Conventions { titles: ["Prof", "PROF.", "Mrs", "Esq"] })
  expect parser.parse("Smith, {title}.").map(readings_of) == [["title={title}. family=Smith"]]
}

test "a name that spells a suffix has no closing period before a comma or a word" {
  names = Parser(catalog).parse("Jack Ma." + each(",", ", Ana Vega", " and Ana Vega", " et al."))
  expect names[0].part(:suffix) == "Ma."
}

test "an organization in braces may have a closing period" {
  parser = Parser(importer)
  text = `{World Health Organization}.`
  name = parser.parse_name(text)
  expect parser.parse(text) == [name] and readings_of(name) == ["organization={text}"]
  expect name.text == text and name.sort_form == "World Health Organization"

  (person, organization) = ("given=Ana family=Vega", described(name))
  expect parser.parse("Ana Vega, {text}").map(described) == [person, organization]
  expect parser.parse("{text}; Ana Vega").map(described) == [organization, person]

  noted = parser.parse("{text} (2020).")
  expect noted.map(described) == [organization]
  expect noted[0].notes.map(note => note.text) == ["(2020)."]
}

test "a closing period doesn't let an organization take in text in braces" {
  names = Parser(importer).parse(`ABC Group and {Barnes and Noble}.`)
  expect credited(names) == "ABC Group | Barnes and Noble"
  expect not names.any(name => name.is_doubtful())
}

test "a family name that spells a separator may have a closing period" {
  parser = Parser(importer)
  (vega, metin) = ("given=Ana family=Vega", "given=Metin family=And.")
  names = parser.parse("Ana Vega and Metin And.")
  expect names.map(described) == [vega, metin] and names[1].sort_form == "And, Metin"
  expect described(parser.parse_name("Metin And.")) == metin
  expect parser.parse("Metin And.; Ana Vega").map(described) == [metin, vega]
}

test "a separator whose period isn't a closing one still separates" {
  expect credited(Parser(importer).parse("Ana Vega " + each("and.", "AND.", "Et Al.")))
    == "Vega, Ana"
  expect credited(Parser(importer).parse("Ana Vega And. Ben Okoro")) == "Vega, Ana | Okoro, Ben"

  parser = Parser(Conventions { separators: ["etc.", each("etc", "and")] })
  expect credited(parser.parse("Ana Vega Etc.")) == "Vega, Ana"
}

test "a note doesn't keep a period from closing" {
  conventions = Conventions { ..publisher, suffixes: ["JR"] }
  expect credited(Parser(conventions).parse("Smith JR, Lee (x) KB. (y); Ito T"))
    == "Smith, JR | Lee, KB. note=(x) note=(y) | Ito, T"
}

test "a closing period never makes a role" {
  conventions = Conventions { titles: ["Dean"], single_roles: ["series ED.", "vice dean."] }
  role = each("series ED.", "Vice Dean.")
  expect read("Ana, {role}, Ben", conventions) == "Ana role={role} | Ben"
  expect Parser(Conventions { ..conventions, reads_notes: true })
    .parse("Ana, {role}" + each("", "; Ben", " (x)"))
    .all(name => name.roles.is_empty())
}

test "a role of one word matches with a final period, whether or not it's listed with one" {
  conventions = Conventions { titles: ["Dean"], single_roles: [each("dean", "dean.")] }
  expect read("Ana, Dean.", conventions) == "Ana role=Dean."
}

// The rest is rule 9 in NOTES.md, on generated bylines.

// Capitals that may take a closing period. Between them, they're on each of the usual lists.
table Capitals | text: Str {
  two          | "KB"
  three        | "SRK"
  accented     | "E\u{301}ØM"
  title        | "DR"
  particle     | "LE"
  suffix       | "MD"
  numeral      | "III"
  company      | "CO"
  separator    | "AND"
}

fn expect_read_alike(parser: Parser, closed: Str, open: Str, sorts_under_particle: Bool = false) {
  names = parser.parse(closed)
  expect outline_without_periods(names) == outline_without_periods(parser.parse(open))

  one = as_one_name(parser, closed)
  expect outline_without_periods(one) == outline_without_periods(as_one_name(parser, open))
  for name in names + one { expect_words_in_place(closed, name) }
  expect_sort_forms(closed, names + one, sorts_under_particle)
}

// What ends at a semicolon or the end of a byline. Its last two words are `word` and `capitals`.
data Clause { items: List<(Sample, Divider)>, word: Sample, capitals: Capitals, has_period: Bool }

test "closing periods never change how a byline is read" (style: Style, clauses: List<Clause>) {
  var closed = List<Text>(), open = List<Text>()
  for clause in clauses {
    opening = clause.items.map(((sample, divider)) => "{sample.text}{divider.text}").join("")
    text = "{opening}{clause.word.text} {clause.capitals.text}"
    closed.push(text + if clause.has_period { "." } else { "" })
    open.push(text)
  }

  expect_read_alike(style.parser(), closed.join("; "), open.join("; "), style.sorts_under_particle)
}

test "a closing period changes nothing after every word and capitals, wherever they close" {
  set_time_limit(120s)
  parser = Parser(Conventions { ..usual, order: each(Order.all), commas: each(Commas.all) })
  opening = each("", "Dr. ", "van ", "Ana ", "Okoro, ", "Smith JR, ", "Acme Corp and ")
  for ending in ["", " ; Gao Y"] {
    for word in Sample.all {
      for capitals in Capitals.all {
        text = "{opening}{word.text} {capitals.text}"
        expect_read_alike(parser, "{text}.{ending}", "{text}{ending}")
      }
    }
  }
}

// The other words that may take one. Each spells a title or a suffix of `closing_lists`.
table Spelled | text: Str {
  title       | "Dean"
  suffix      | "Junior"
  capitals    | "Ma"
  lower_case  | "Lady"
  accented    | "Sen\u{303}or"
  particle    | "Van"
  company     | "Church"
  separator   | "With"
  phrase_end  | "Others"
}

const closing_lists = Conventions {
  ..usual,
  titles: usual.titles + ["lady", "Señor", "Van", "Church"],
  suffixes: usual.suffixes + ["WITH", "OTHERS"],
  separators: usual.separators + ["with"],
}

// What ends at a semicolon or the end of a byline, with anything or nothing before `word`.
data Sentence { items: List<(Sample, Divider)>, word: Spelled, has_period: Bool }

test "closing periods after spelled-out titles and suffixes never change a reading" (
  order: Order,
  commas: Commas,
  sentences: List<Sentence>,
) {
  var closed = List<Text>(), open = List<Text>()
  for sentence in sentences {
    opening = sentence.items.map(((sample, divider)) => "{sample.text}{divider.text}").join("")
    text = opening + sentence.word.text
    closed.push(text + if sentence.has_period { "." } else { "" })
    open.push(text)
  }

  parser = Parser(Conventions { ..closing_lists, order, commas })
  expect_read_alike(parser, closed.join("; "), open.join("; "))
}

test "a spelled-out title or suffix may have a closing period after every word and mark" {
  set_time_limit(120s)
  parser = Parser(Conventions { ..closing_lists, order: each(Order.all), commas: each(Commas.all) })
  words = Sample.all.flat_map(sample => Divider.all.map(divider => "{sample.text}{divider.text}"))
  for opening in words + ["", "Ana Vega, Jack ", "Smith AND "] {
    for word in Spelled.all {
      for ending in ["", " ; Gao Y"] {
        expect_read_alike(parser, "{opening}{word.text}.{ending}", "{opening}{word.text}{ending}")
      }
    }
  }
}

test "a closing period changes nothing beside roles and notes" (
  imprint: Imprint,
  items: List<(Scrap, Spacing)>,
) {
  parser = Parser(imprint.conventions())
  open = jumbled(items) + each("Lee MD", "Dean", "by KB")
  ending = each("", " (x)", " (ed.)", "; Ana")
  expect outline_without_new_note(parser.parse("{open}.{ending}")).replace(".", "")
    == outline_without_new_note(parser.parse("{open}{ending}")).replace(".", "")
}

// What may follow a credit's last word, or one that's directly before a semicolon.
const closings: List<Text> = [
  "",
  ",",
  " ; Ana",
  " (x)",
  " (x),",
  " (x); Ana",
  " (ed.) Ana",
  ", editor",
  " <a@b> Ana",
  " written by Ana",
]

fn expect_period_changes_nothing(parser: Parser, open: Str) {
  for closing in closings {
    outlines = ["{open}.{closing}", "{open}{closing}"].map(text => {
      outline_without_new_note(parser.parse(text) + as_one_name(parser, text)).replace(".", "")
    })

    expect (closing, outlines[0]) == (closing, outlines[1])
  }
}

test "a closing period after braces changes nothing, wherever a credit ends" (
  imprint: Imprint,
  items: List<(Scrap, Spacing)>,
) {
  parser = Parser(imprint.conventions())
  for word in [`{Open University}`, `{Acme Ltd.}`, `{Barnes and Noble}`, `Jos{\'e}`] {
    expect_period_changes_nothing(parser, jumbled(items.first_items(12)) + word)
  }
}

test "a closing period changes nothing after any name that spells a separator" (
  imprint: Imprint,
  items: List<(Scrap, Spacing)>,
) {
  separators = publisher.separators + ["with", "UND", "Ve", "és", "al"]
  parser = Parser(Conventions { ..imprint.conventions(), separators })
  for word in ["And", "With", "Und", "Ve", "E\u{301}s", "Al"] {
    expect_period_changes_nothing(parser, jumbled(items.first_items(12)) + word)
  }
}
