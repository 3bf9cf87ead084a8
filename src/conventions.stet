// What the caller says about how names are written.

// The order of a name that has no comma to invert it.
pub type Order = given_first | family_first

pub type Frequency = never | possible | usual

// What's known about a byline's commas, which rules out some readings.
pub type Commas =
  | unknown
  | within_names   // what commas hold together is one name, if it can be read as one
  | between_names  // a comma inverts a name only if just initials with periods follow it

// An entry in a list may have several words, as "de la" does, and commas between them, as
// "Co., Ltd." does. Case and a final period are ignored.
pub data Conventions {
  order: Order = :given_first,
  titles: List<Text> = [],
  particles: List<Text> = [],
  suffixes: List<Text> = [],
  organization_words: List<Text> = [],

  // These stand between names, and belong to none unless they're inside an organization's.
  separators: List<Text> = ["and", "&", "et al.", "and others"],

  commas: Commas = :unknown,

  // How often a family name has two words, as "García Márquez" does.
  double_family_names: Frequency = :possible,

  // Whether the sorting form is "de la Vega, Ana", and not "Vega, Ana de la".
  sorts_under_particle: Bool = false,

  // Roles come before names ("edited by"), after one ("editor") or after several ("editors"). Here
  // case and periods count, though a word may gain a first capital, and the last two kinds a
  // period.
  leading_roles: List<Text> = [],
  single_roles: List<Text> = [],
  group_roles: List<Text> = [],

  // Whether text in brackets after a word is a note, and not part of a name.
  reads_notes: Bool = false,
}
