# Notes

## What must always hold
1. No word is lost or repeated: each but a separator lands in exactly one part, role or note. Several names may share a role, and nothing else.
2. Spelling, accents and capitalization come back as they went in.
3. Text in braces is never split.
4. A single word is a valid name, unless it's a separator.
5. If the conventions allow another reading, it's returned too. But a role that matches is never offered as a name.
6. A byline is refused only if its braces don't pair up.
7. A list of short names of people, with commas between them and nothing said about commas, has as many names as were written, whichever suffixes are listed. README.md says what a short name is.
8. A short name always has, among its readings, the person whose initials those capitals are.
9. Adding a closing period, of any kind, to a text never changes how many names it has, which part a word gets, or which other readings there are. README.md says what a closing period is.
10. A closing period or a sentence's period is never moved, or dropped from a name's text, words or parts.
11. A credit has the same names, parts, other readings and sorting forms as it has alone. README.md gives one limit: a name that spells a separator is lost directly before a leading role, as in "Metin And. Illustrated by Ben Okoro".
12. Adding a round or square note after a name's word changes no other word's part or name, in any reading. README.md gives one limit, for `parse_name`.
13. Time grows in step with the text, under any conventions.
14. A sorting form may leave out a sentence's period, but no other period. It's then the form that the same parts have without that period. README.md says what a sentence's period is.

## Other rules
- "Okoro, Ben" is doubtful, since a single-word name is valid. It's one person first, with two as another reading.
- Braces stay in a name's text and parts. The sorting form leaves them out, or it would sort under "{".
- A single-word name is a family name, since that's what it sorts under.
- Names never share a word, so "Ana" in "Ana and Ben Okoro" is a single-word name.
- By default "et al." is a separator, so it's in no name, and nothing in the result says that the byline was cut short.
- A word of a separator that matches is never offered as a name, since "Lee K, And M" can't be told from "Lee K, And Plato".
- "Ana Vega And Et Al." has the family name "And", since it can't be told from "Metin And Et Al.".
- A text with a brace that has no partner is refused, since a guess could split what was meant to be protected.
- "Smith JR, Ana Vega" is one person first, since it can't be told from "Okoro JR, Ben Carl". So is "Ana Vega, Smith JR". Each is marked, with two people as another reading.
- "Smith JR, PhD" isn't short, since it has a comma. So JR is a suffix first, and "Smith JR, PhD, Lee KB" is one person first, with two as another reading.
- "Smith JR, Lee KB. et al." is one person first, since "KB." isn't last and so has no closing period. So is "Smith JR, de VOS", since "de VOS" doesn't end in initials.
- A name that's short in two ways has the earlier capitals as its initials. If "de" is a particle, and "Senior" and "MD" are suffixes, "van DE Senior MD" has a reading with the initials DE, and none with MD.
- If "King" is a listed title, "King JA" isn't short, since it can't be told from "Professor WU". It has a title first, and the initials as another reading. "King JR" is short if JR is a listed suffix, since a title and a suffix aren't a name.
- A listed title or suffix that ends in a period or has no vowel is never a short name's family name, so "Smith JA, PhD MD" is one person. One that's spelled out may be, as in "Senior MD".
- A listed suffix after a comma is the next author's family name only between two sets of initials, and only if the second aren't listed too. So with "Junior" and "V" listed, "Smith, John, Junior, Ana" and "Smith, J., Junior, V." have no author called Junior. Allowing it would mark every "J. Smith, MA, M.D.".
- The suffix "JR" doesn't match "Jr", just as "MD" doesn't match the given name "Md". Listing "Jr" matches both.
- If "et" is a separator, "ET" separates in "Smith ET and Lee KB". Before another separator, it can't be told from "Smith ET AL" or "Smith AND others".
- A person's first reading always has a family name. So "Mr." in "Mr. and Mrs. Okoro" is a family name, with a title as its other reading.
- Capitals before a comma aren't part of a family name if they could be initials. So "Le KB, J." is two people, and so is "ORTEGA Y GASSET, José", unless "Y" is listed as a particle.
- Four capitals ("Martin GRRM") and "Yu.A." aren't initials, so each is the family name where given names come first.
- A particle inside a family name, as in "Ortega y Gasset, José", is part of the family name. One inside the given names, as in "García, María del Carmen", is a given name.
- Particles between commas don't join the name beside them, so "Berg, A., van der" is two people, one with the family name "der".
- Particles with capitals aren't doubted where there are several between given names and a family name ("Ana De La Vega"), or where they start an inverted name ("Van Morrison, George").
- Only the title or suffix that's nearest the name may be doubted, or the whole row of initials that it starts ("M. M. Smith") and the word beyond that row ("Dean M. Smith"), and after a comma only what comes first. So "Smith, Jr., M.D." has one labeling.
- A title before initials is offered as a given name in each reading whose given names are just initials. So "Dean R. García Márquez" has "Dean R." with the family name "García Márquez", and no reading has "Dean R. García".
- "Dr. Berg, Dean van der" is two people first, since both sides start with titles. The one person is another reading.
- A person in a byline has no more than three pieces in any reading, unless commas are within names. So "Newton, Isaac, Sir, Professor" is never one name there.
- If "Church" is an organization word, "Church, George M." is two names first, since it can't be told from "Acme Corp, Okoro B.". The one name is another reading.
- An abbreviated organization word such as "Inc." always belongs to the name before its comma or separator. A closing period doesn't make a word abbreviated, so "Acme Tools, Co. INC." is two names first, with the one organization as another reading. "W. W. Norton & Company LLC" and "W. W. NORTON & COMPANY INC." have neither a comma nor an abbreviated word, so each is two names.
- The piece after a short name's comma ends in initials whether or not they have periods, and whether or not suffixes follow them. But it needs another word before them, so "Okoro JR, B. C." is one person.
- Capitals that separate, as in "Ana Vega AND.", are in no name, and nor is their period. Those that are initials aren't a separator, so "Smith AND MD." has a closing period.
- A list comma counts as one even beside another comma. It's read as any other where it can't separate ("Okoro、B.") or can't invert ("Acme、LLC").
- Repeated and stray commas, semicolons and separators are skipped. A byline that has nothing else has no names.
- In braces, an organization's entry needs each of its own commas, and other commas don't matter.
- The sorting form has single spaces between its words, even inside braces.
- A sentence's period is left out in every reading, unless its word ends a matching title, particle, suffix or organization word that's listed with a final period, and isn't a given name in that reading. One such entry is enough, even if another has no period.
- The two letters or digits before a sentence's period may be of any script. A letter is what a reader sees as one, so a Hangul syllable counts once however it's encoded.
- An accent may be a character of its own anywhere. A hyphen in initials or dates may be U+2010 or U+2011, but one in a listed word has to be the entry's own.
- Only brackets of the same kind are counted to find the matching one, so "(a < b)" is a note. It may be empty.
- A leading role is never a short name's family name. So if "by" is one, "By KB" is the role "By" and the name "KB", and rules 7 and 8 don't apply to it.
- A note never reaches back past a leading role. So "Ana Vega; illustrated by (Bob) Smith" has the name "(Bob) Smith", as that credit does alone.
- A round or square note isn't the word that a leading role needs after it, so "By [Anonymous]" is the name "By" with a note. An address may be that word, so "By <ana@example>" has a role.
- A note after a separator goes to the name before that, even across a role: "Ana Vega (ed.) et al. (MIT)".
- Brackets that are ordinary text may have notes and roles inside them.
- A role in brackets needs no word directly before it, so "Ana Vega, (ed.)" has one. It may have whitespace inside its brackets, and one period after them.
- A role's words have no note between them. A single or group role that isn't in brackets needs a comma even before another role, so "Ana Vega, editor (translator)" has only the second.
- A comma beside a semicolon counts as a semicolon, so "Ana Vega;, editor" has no role.
- Where roles overlap, the one that starts first wins. Of entries with as many words, one with the text's final period beats one without, then a single role beats a group role, and then the earlier entry wins.
- A closing period never makes a role, by rule 9. So the entry "series ED." matches "Ana, series ED., Ben" but not "Ana, series ED.". List it without its period to match both.
- Roles are in a row if only marks and notes lie between them. A sixth is ordinary text, and so starts a name.
- A text with no role or address keeps the commas at its ends, so "Lee KB.," has no closing period, whichever roles are listed.
- A separator is never dropped from a text that's given as one name, so "Ana Vega (ed.) et al." is refused, as "Ana Vega et al." is.
