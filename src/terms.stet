// A word as the rules see it, once it has been looked up in the lists.

import ./tokens { Gap }

// The lists that a token is on. Its place in a name decides which of them counts.
pub data Listed {
  title: Bool = false,
  particle: Bool = false,
  suffix: Bool = false,
  organization_word: Bool = false,
  separator: Bool = false,

  // It's on the list of separators, but is the initials of "Smith AND" and separates nothing.
  separator_as_initials: Bool = false,

  // It ends a title, particle, suffix or organization word that's listed with a final period.
  with_period: Bool = false,
}

// All that a decision may know of a token. `text` leaves out a closing period, as in "Lee KB.".
// The written word and its offset stay in the token, where no decision can see them.
pub data Term { text: Str, gap: Gap, follows_list_comma: Bool, listed: Listed }
