// Splits bylines into people, and names into titles, given names, particles, family names and
// suffixes.

pub module
