# Notes

## Open questions about the spec
- **Is "Okoro, Ben" doubtful?** A single-word name is valid, so it may be two people, as "Plato, Aristotle" is. It's read as one, and the other reading is returned too.
- **Do braces stay in the output?** Spelling is never changed, so they stay in a name's text and parts. The sorting form leaves them out, or it would sort under "{".
- **Which part does a single-word name get?** The family name, since that's what it sorts under.
- **Does "Ana and Ben Okoro" share its family name?** No, since a word lands in exactly one part. "Ana" is a single-word name.
- **Is "et al." a name?** No. By default it's a separator, so it's in no name, and nothing in the result says that the byline was cut short.
- **What if a brace has no partner?** The text is refused, since a guess could split what was meant to be protected.

## What must always hold
1. No word of a name is lost or repeated: each lands in exactly one part of exactly one name.
2. Spelling, accents and capitalization come back as they went in.
3. Text in braces is never split.
4. A single word is a valid name, unless it's a separator.
5. If the conventions allow another reading, it's returned too.
6. A byline is refused only if its braces don't pair up.

## Other rules
- A person's first reading always has a family name. So "Mr." in "Mr. and Mrs. Okoro" is a family name, with a title as its other reading.
- A particle inside a family name, as in "Ortega y Gasset, José", is part of the family name. One inside the given names, as in "García, María del Carmen", is a given name.
- An abbreviated organization word such as "Inc." always belongs to the name before its comma or separator.
- Repeated and stray commas, semicolons and separators are skipped. A byline that has nothing else has no names.
- The sorting form has single spaces between its words, even inside braces.
