// What the caller says about how names are written.

// An entry in a list may have several words, as "de la" does. Case and a final period are ignored.
pub data Conventions {
  titles: List<Text> = [],
  particles: List<Text> = [],
  suffixes: List<Text> = [],
  organization_words: List<Text> = [],

  // These stand between names, and belong to none unless they're inside an organization's.
  separators: List<Text> = ["and", "&", "et al.", "and others"],

  // Whether the sorting form is "de la Vega, Ana", and not "Vega, Ana de la".
  sorts_under_particle: Bool = false,
}
