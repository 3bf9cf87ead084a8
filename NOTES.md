# Notes

## Open questions about the spec
- **Is "Okoro, Ben" doubtful?** A single-word name is valid, so it may be two people, as "Plato, Aristotle" is. It's read as one, and the other reading is returned too.
- **Do braces stay in the output?** Spelling is never changed, so they stay in a name's text and parts. The sorting form leaves them out, or it would sort under "{".
- **Which part does a single-word name get?** The family name, since that's what it sorts under.
- **Does "Ana and Ben Okoro" share its family name?** No, since a word lands in exactly one part. "Ana" is a single-word name.
- **Is "et al." a name?** No. By default it's a separator, so it's in no name, and nothing in the result says that the byline was cut short.
- **What if a brace has no partner?** The text is refused, since a guess could split what was meant to be protected.
- **Is "Smith JR, Ana Vega" two people?** Not in the first reading, since "Ana Vega" doesn't end in initials, and it can't be told from "Okoro JR, Ben Carl". Nor is "Ana Vega, Smith JR". Each is marked, with two people as another reading.
- **Is "Smith JR, PhD" short?** No, since it has a comma. So JR is a suffix first, and "Smith JR, PhD, Lee KB" is one person first, with two as another reading.
- **Is "King JA" short, if "King" is a listed title?** No, since it can't be told from "Professor WU". It has a title first, and the initials as another reading. "King JR" is short if JR is a listed suffix, since a title and a suffix aren't a name.
- **Is "PhD MD" short?** No. A listed title or suffix that ends in a period or has no vowel is never a short name's family name, so "Smith JA, PhD MD" is one person. One that's spelled out may be, as in "Senior MD".
- **Is "Smith ET" short in "Smith ET and Lee KB", if "et" is a separator?** No. Before another separator, it can't be told from "Smith ET AL" or "Smith AND others", so it separates.

## What must always hold
1. No word of a name is lost or repeated: each lands in exactly one part of exactly one name.
2. Spelling, accents and capitalization come back as they went in.
3. Text in braces is never split.
4. A single word is a valid name, unless it's a separator.
5. If the conventions allow another reading, it's returned too.
6. A byline is refused only if its braces don't pair up.
7. A list of short names of people, with commas between them and nothing said about commas, has as many names as were written, whichever suffixes are listed. README.md says what a short name is.
8. A short name always has, among its readings, the person whose initials those capitals are.

## Other rules
- A person's first reading always has a family name. So "Mr." in "Mr. and Mrs. Okoro" is a family name, with a title as its other reading.
- A particle inside a family name, as in "Ortega y Gasset, José", is part of the family name. One inside the given names, as in "García, María del Carmen", is a given name.
- An abbreviated organization word such as "Inc." always belongs to the name before its comma or separator.
- The piece after a short name's comma ends in initials whether or not they have periods, and whether or not suffixes follow them. But it needs another word before them, so "Okoro JR, B. C." is one person.
- Repeated and stray commas, semicolons and separators are skipped. A byline that has nothing else has no names.
- The sorting form has single spaces between its words, even inside braces.
