// Words and conventions to generate bylines with roles and notes from.

import personnames { Commas, Conventions, Name, Order }
import ./helpers { publisher }

pub data Imprint { order: Order, commas: Commas }

pub fn Imprint.conventions(self) -> Conventions {
  Conventions {
    ..publisher,
    order: @order,
    commas: @commas,
    titles: ["Dr.", "Dean"],
    suffixes: ["Jr.", "MD"],
  }
}

// These are thrown together in any order, so most bylines make no sense.
pub table Scrap | text: Str {
  plain         | "Vega"
  capitals      | "MD"
  closed        | "KB."
  title         | "Dean."
  company       | "Ltd."
  separator     | "and"
  named         | "And"
  initials      | "AND"
  phrase        | "et al."
  half_phrase   | "et Al"
  short_lead    | "By"
  long_lead     | "written by"
  single        | "editor"
  group         | "eds."
  bracketed     | "(ed.)"
  note          | "(x)"
  long_note     | "[a, by b; c]."
  address       | "<a@b>"
  opening       | "(p"
  closing       | "q)"
  braced        | `{(r}`
}

pub table Spacing | text: Str {
  space           | " "
  wide_space      | "\u{a0}\n"
  tab             | "\t"
  comma           | ", "
  semicolon       | "; "
}

pub fn jumbled(items: [(Scrap, Spacing)]) -> Text {
  items.map(((scrap, spacing)) => "{scrap.text}{spacing.text}").join("")
}

// Each name's words and parts, and then its other readings. It leaves out the word "(new)".
pub fn outline_without_new_note(names: [Name]) -> Text {
  names
    .map(name => {
      words = name.words.filter(word => word.text != "(new)")
      others = name.other_readings.map(
        other => "<{other.doubt.name}? {outline_without_new_note(other.names)}>"
      )
      (words.map(word => "{word.part.name}={word.text}") + others).join(" ")
    })
    .join(" | ")
}
