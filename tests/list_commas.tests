// The list comma "、", which separates sooner than it inverts.

import personnames { Commas, Conventions, Name, Order, Parser }
import ./helpers { credited, importer, read }

test "a list comma separates first, and may invert" {
  expect read("王伟、李娜、张三、刘洋", importer) == "王伟 | 李娜 | 张三 | 刘洋"

  one = Parser(importer).parse_name("王伟、李娜")
  names = Parser(importer).parse("王伟、李娜")
  expect one.sort_form == "王伟, 李娜" and credited(names) == "王伟 | 李娜"
  expect names.all(name => name.other_readings.map(other => other.names) == [[one]])
}

test "a comma that isn't a list comma inverts first" {
  expect read("王伟，李娜", importer) == "王伟, 李娜"
  expect read("Okoro, Ben、Vega, Ana", importer) == "Okoro, Ben | Vega, Ana"
}

test "a list comma is like any other where it can't both separate and invert" {
  text = each("Ben Okoro、Jr.", "Okoro、B.", "J. Smith、Dean", "Okoro, Ben、Dean", "Acme、LLC")
  expect Parser(importer).parse(text).map(name => name.text) == [text]
}

test "a list comma is like any other where the caller says what commas do" {
  conventions = Conventions { ..importer, commas: each(Commas.within_names, Commas.between_names) }
  text = each("王伟、李娜", "王伟、李娜、张三、刘洋")
  expect read(text, conventions) == read(text.replace("、", ","), conventions)
}

table ListedAuthor | text: Str {
  caseless         | "王伟"
  spaced           | "李 娜"
  particle         | "van Gogh"
  suffixed         | "Okoro、Jr."
  initial          | "Andrew J."
  dated            | "Andrew J.、1948-"
  braced           | `{欧阳 修}`
}

table ListMark | text: Str {
  tight        | "、"
  spaced       | " 、 "
  doubled      | ",、"
  noted        | " (MIT)、"
  semicolon    | "；"
}

// Where each name starts and ends, in any reading.
fn extents(names: [Name]) -> Set<(Int, Int)> {
  others = names.flat_map(name => name.other_readings.flat_map(other => other.names))
  Set.of((names + others).map(name => (Int(name.start), name.end())))
}

test "list commas pair up no authors first, and lose no grouping" (
  order: Order,
  items: List<(ListedAuthor, ListMark)>,
) {
  parser = Parser(Conventions { ..importer, order })
  byline = items.map(((author, mark)) => "{author.text}{mark.text}").join("")
  names = parser.parse(byline)
  expect names.map(name => name.text) == items.map(((author, _)) => "{author.text}")
  expect extents(names) == extents(parser.parse(byline.replace("、", "，")))
}
