# Notes

## What must always hold
1. No word is lost or repeated: each but a separator lands in exactly one part, role or note. Several names may share a role, and nothing else.
2. Spelling, accents and capitalization come back as they went in.
3. Text in braces is never split.
4. A single word is a valid name, unless it's a separator.
5. If the conventions allow another reading, it's returned too. But a role that matches is never offered as a name.
6. A byline is refused only if its braces don't pair up.
7. A list of short names of people, with commas between them and nothing said about commas, has as many names as were written, whichever suffixes are listed. README.md says what a short name is.
8. A short name always has, among its readings, the person whose initials those capitals are.
9. Adding a closing period, of any kind, to a text never changes how many names it has, which part a word gets, or which other readings there are. README.md says what a closing period is.
10. A closing period or a sentence's period is never moved, or dropped from a name's text, words or parts.
11. A credit has the same names, parts, other readings and sorting forms as it has alone. README.md gives one limit: a name that spells a separator is lost directly before a leading role, as in "Metin And. Illustrated by Ben Okoro".
12. Adding a round or square note after a name's word changes no other word's part or name, in any reading. README.md gives one limit, for `parse_name`.
13. Time grows in step with the text, under any conventions.
14. A sorting form may leave out a sentence's period, but no other period. It's then the form that the same parts have without that period. README.md says what a sentence's period is.

## Other rules
These are the finer points that README.md doesn't give.

### Commas and separators
- Repeated and stray commas, semicolons and separators are skipped, and a byline that has nothing else has no names. A comma beside a semicolon counts as a semicolon ("Ana Vega;, editor" has no role), and one beside a list comma counts as a list comma.
- Capitals that separate are in no name, and nor is their period ("Ana Vega AND."). Those that are initials aren't a separator, so "Smith AND MD." has a closing period.
- A suffix between two sets of initials is the next author's family name only if the second set isn't listed too. So with "Junior" and "V" listed, "Smith, J., Junior, V." has no author called Junior. Allowing it would mark every "J. Smith, MA, M.D.".
- Capitals before a comma aren't part of a family name if they could be initials. So "Le KB, J." is two people, and so is "ORTEGA Y GASSET, José", unless "Y" is listed as a particle.
- Two pieces that start with titles have one person as another reading, if the second title could be the given name ("Dr. Berg, Dean van der").

### Short names
- The piece after a short name's comma ends in initials whether or not they have periods, and whether or not suffixes follow them. But it needs another word before them, and neither "de VOS" nor a "KB." whose period isn't a closing one counts. So "Okoro JR, B. C.", "Smith JR, de VOS" and "Smith JR, Lee KB. et al." are each one person first.
- A suffix after a comma keeps the name before it from being short. So "Smith JR, PhD, Lee KB" is one person first, with two as another reading.
- A listed title or suffix can be a short name's family name only if it has a vowel and no final period. So "Senior MD" is short, and "Smith JA, PhD MD" is one person. A title also needs capitals that spell a suffix: "King JR" is short, but "King JA" has a title first, as "Professor WU" does, and the initials as another reading.
- A leading role is never a short name's family name, so rules 7 and 8 don't apply to "By KB".
- A name that's short in two ways has the earlier capitals as its initials. If "de" is a particle, and "Senior" and "MD" are suffixes, "van DE Senior MD" has a reading with the initials DE, and none with MD.

### Parts
- Four capitals ("Martin GRRM") and "Yu.A." aren't initials, so each is the family name where given names come first.
- A particle inside a family name ("Ortega y Gasset, José") or inside the given names ("García, María del Carmen") has that part. Particles between commas join no name beside them, so "Berg, A., van der" is two people, one with the family name "der".
- Only the title or suffix that's nearest the name may be doubted, or the whole row of initials that it starts ("M. M. Smith") and the word beyond that row ("Dean M. Smith"), and after a comma only what comes first. So "Smith, Jr., M.D." has one labeling.
- A title before initials is offered as a given name in each reading whose given names are just initials. So "Dean R. García Márquez" has "Dean R." with the family name "García Márquez", and no reading has "Dean R. García".

### Spelling and braces
- A letter is what a reader sees as one, in any script. So an accent may be a character of its own, and a Hangul syllable counts once however it's encoded. The digits before a sentence's period may be of any script too.
- A hyphen in initials or dates may be U+2010 or U+2011, but one in a listed word has to be the entry's own.
- In braces, an organization's entry needs each of its own commas, and other commas don't matter.
- The sorting form has single spaces between its words, even inside braces.

### Roles and notes
- Only brackets of the same kind are counted to find the matching one, so "(a < b)" is a note. A note may be empty, and brackets that are ordinary text may have notes and roles inside them.
- A note after a separator goes to the name before that, even across a single or group role ("Ana Vega (ed.) et al. (MIT)"). It never reaches back past a leading role, so "Ana Vega; illustrated by (Bob) Smith" has the name "(Bob) Smith".
- A round or square note isn't the word that a leading role needs after it, so "By [Anonymous]" is the name "By" with a note. An address may be that word, so "By <ana@example>" has a role.
- A role in brackets needs no word directly before it ("Ana Vega, (ed.)"), and may have whitespace inside its brackets and one period after them. A single or group role without brackets needs a comma even before another role, so "Ana Vega, editor (translator)" has only the second.
- A role's words have no note between them. But roles count as in a row if only commas, semicolons and notes lie between them.
- Where roles overlap, the one that starts first wins. Of entries with as many words, one with the text's final period beats one without, then a single role beats a group role, and then the earlier entry wins.
- A closing period never makes a role, by rule 9. So the entry "series ED." matches "Ana, series ED., Ben" but not "Ana, series ED.". List it without its period to match both.
