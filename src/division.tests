import ./lookup { look_up }
import ./tokens
import ./vocabulary { Vocabulary }

const western = Conventions { particles: ["de", "del", "la", "le", "van", "y"] }
const eastern = Conventions { ..western, order: :family_first }

// Each division, written with a letter for each word's part.
fn divided(text: Str, conventions: Conventions = western) -> Text {
  core = look_up(Vocabulary(conventions), tokens.tokenize(text))
  divisions(core, conventions)
    .map(parts => parts.map(part => part.name.first_chars(1)).join(""))
    .join(" ")
}

test "a single word is a family name, even if it's a particle" {
  expect divided(each("Plato", "Le", "van", "X."), each(western, eastern)) == "f"
}

test "the order says where the family name is" {
  expect divided("Ben Okoro") == "gf"
  expect divided("Mao Zedong", eastern) == "fg"
}

test "particles come before the family name, or after the given names that follow it" {
  expect divided("Ana de la Vega") == "gppf"
  expect divided("de la Vega", each(western, eastern)) == "ppf"
  expect divided(each("Vega Ana de la", "Vega A. de la"), eastern) == "fgpp"
  expect divided("de la Vega Ana", eastern) == "ppfg"
  expect divided("Anh Le") == "gf"
}

test "a family name may have two words, as often as the conventions say" {
  text = "Gabriel García Márquez"
  expect divided(text) == "ggf gff"
  expect divided(text, Conventions { double_family_names: :usual }) == "gff ggf"
  expect divided(text, Conventions { double_family_names: :never }) == "ggf"
  expect divided("García Márquez Gabriel", eastern) == "fgg ffg"
  expect divided("José Ortega y Gasset") == "ggpf gfff"
}

test "a particle may be inside the given names" {
  expect divided("María del Carmen García López") == "gpfff ggggf gggff"
}

test "a particle with a capital may be a name" {
  expect divided("Van Morrison") == "gf pf"
  expect divided("De La Vega") == "ppf gpf ggf"
  expect divided("Dick Van Dyke") == "gpf ggf"
  expect divided("Le Duan", eastern) == "fg pf"
  expect divided("Nguyen Thi Van", eastern) == "fgg fgp"
}

test "initials are given names, on either side and in either order" {
  expect divided("John F. Kennedy") == "ggf"
  expect divided("J.-P. Sartre", each(western, eastern)) == "gf"
  expect divided("Smith J. A.", each(western, eastern)) == "fgg"
  expect divided("J. R.") == "gf"
  expect divided("J. Smith K. L.") == "gggf"
}

test "what may be initials may also be a family name" {
  expect divided(each("Smith JA", "Malcolm X")) == "fg gf"
  expect divided("Gabriel García M.") == "ffg gff"
  expect divided("O Sadaharu", eastern) == "fg gf"
  expect divided("BEN LEE") == "gf"
}
