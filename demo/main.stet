// Prints the names in each line of standard input.

import io
import personnames { Conventions, Name, Parser, Part }

const conventions = Conventions {
  titles: ["Dr.", "Prof.", "Mr.", "Mrs.", "Ms.", "Sir", "Dame", "Rev."],
  particles: ["da", "de", "del", "der", "di", "du", "la", "le", "van", "von", "y"],
  suffixes: ["Jr.", "Sr.", "II", "III", "PhD", "Ph.D.", "MD", "M.D."],
  organization_words: ["Inc.", "Co.", "Ltd.", "Group", "Institute", "Organization", "University"],
}

fn labeled(name: Name) -> Text {
  Part.all
    .filter(part => not name.part(part).is_empty())
    .map(part => "[{part.name}: {name.part(part)}]")
    .join(" ")
}

fn print_names(names: [Name]) {
  for name in names {
    Console.print("{name.text}\n  {labeled(name)}\n  sorts as {name.sort_form}")
    for other in name.other_readings {
      Console.print("  or ({other.doubt.name}) {other.names.map(labeled).join(" + ")}")
    }
  }
}

type NotUtf8 {}

NotUtf8 is Shown {
  fn text(self) -> Text { "the input isn't UTF-8" }
}

fn main() {
  parser = Parser(conventions)
  io.each_stdin_line(line => print_names(parser.parse(line.utf8() else fail NotUtf8 {})))
}
