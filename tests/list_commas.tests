// The list comma "、", which separates sooner than it inverts.

import personnames { Commas, Conventions, Parser }
import ./helpers { credited, importer }

fn read(byline: Str, conventions: Conventions = importer) -> Text {
  credited(Parser(conventions).parse(byline))
}

test "a list comma separates first, and may invert" {
  expect read("王伟、李娜、张三、刘洋") == "王伟 | 李娜 | 张三 | 刘洋"

  one = Parser(importer).parse_name("王伟、李娜")
  names = Parser(importer).parse("王伟、李娜")
  expect one.sort_form == "王伟, 李娜" and credited(names) == "王伟 | 李娜"
  expect names.all(name => name.other_readings.map(other => other.names) == [[one]])
}

test "any other comma inverts first" {
  expect read("王伟，李娜") == "王伟, 李娜"
  expect read("Okoro, Ben、Vega, Ana") == "Okoro, Ben | Vega, Ana"
}

test "a list comma is like any other where it can't both separate and invert" {
  text = each("Ben Okoro、Jr.", "Okoro、B.", "J. Smith、Dean", "Okoro, Ben、Dean", "Acme、LLC")
  expect Parser(importer).parse(text).map(name => name.text) == [text]
}

test "so is one where the caller says what commas do" {
  conventions = Conventions { ..importer, commas: each(Commas.within_names, Commas.between_names) }
  text = each("王伟、李娜", "王伟、李娜、张三、刘洋")
  expect read(text, conventions) == read(text.replace("、", ","), conventions)
}
