# Reviews

## 2027-01-07, at 19ea005
I called `parse` and `parse_name` from a program that isn't committed, and tried:
- About 200 bylines written by hand, as catalogs, citations and mail headers have them.
- 200,000 random ones under five sets of conventions, for a lost or repeated word in any reading, an added note or closing period, and a sentence's period. In 500,000 more, I compared each credit with how it's read alone.
- 120,000 written out from known authors whose names resemble listed words.
- About 4,700 repetitive texts of 50,000 repeats each, some very long words, and a list of 50,000 entries. Nothing panicked, and nothing took over two seconds.

### Bugs, worst first
Conventions are the defaults, except where they're given.

**1. An inverted name has no given name in any reading, if that name spells a title or a suffix, and a suffix, dates or particles follow it.** List the title Dean, the suffixes J.D. and Jr., and the particles van and der.

| Input | A reading should have | What it did |
|-|-|-|
| Salinger, J.D. Jr. | The given name "J.D." | Two suffixes, and it isn't marked doubtful |
| Salinger, J.D. (1919-2010) | The same | The same |
| Martin, Dean Jr. | The given name "Dean" | Dean is a title, and it sorts as "Martin, Jr." |
| Berg, Dean van der | The same | Dean is a title, and it sorts as "Berg, van der" |

`parse_name` marks none of the four. For the last two, `parse` offers only two people as another reading. In a byline, the next author can be taken in too: "Salinger, J.D. Jr., K. Lee, and A. Vega" is two people first, one with the given names "K. Lee". With "J.B.", or without "Jr.", it's three.

README.md says that a title or suffix that could be a name "gives a second reading if it leaves no given name", and that initials with periods after a family name invert it. See also rule 5. NOTES.md lets only what comes first after a comma be doubted, and these words do come first. "Salinger, J.D., Jr.", "Salinger J.D. Jr.", "Dean Martin Jr." and "van der Berg, Dean" all get the reading. NOTES.md admits one such case, "Koontz, Dean V.", but not these.

**2. A sentence's period makes the family name "And" vanish.** "Ana Vega and Metin And." should end with the name "Metin And.", which sorts as "And, Metin", as it does without the period. README.md says that "And" is a name if no word follows it, and SPEC.md that every name word lands in a part. NOTES.md excepts only capitals ("AND."). But `parse` gave "Ana Vega" and "Metin", neither marked doubtful, with "And." in no name. `parse_name` refused "Metin And.". "Karl With." loses its family name in the same way if "with" is a separator.

**3. A note changes how `parse_name` reads an organization that starts with a separator.** Few users would meet this. Turn notes on, and list the organization words S.A. and Inc. and the single role editor. By rule 12, adding "(zz)" should change no other word's part. But "et al. S.A." is only an organization, while "et (zz) al. S.A." also has two readings as a person. And "&, editor, Inc." is accepted, while "& (zz), editor, Inc." is refused.

### For the owner to decide
Each of these follows from a rule or a limit in README.md or NOTES.md, but could hurt a user. The lists have the words that each case needs, and notes are on. Unless a line says so, no reading is the right one.

**An author is lost**
- "Ana Vega [and] Ben Okoro", as a cataloger writes it, is one person, "Okoro, Ana Vega Ben". In "Ana Vega and [Ben Okoro]", he's a note of hers.
- "edited by [Ana Vega]" is a person who sorts as "by, edited".

**An author is invented**
- `Ana Vega <ana@example>, PhD` and "Ben Okoro (ed.), Jr." each have a second name, "PhD" or "Jr.".
- The catalog heading "King, Stephen, 1947- author." has a second person, who sorts as "author, 1947-".
- "De La O, Ana" and "De La O, A." are two people each, and `parse_name` refuses the first. "de la O, A." is read rightly. "ORTEGA Y GASSET, José" is two people too.

**A name has the wrong parts**
- "McBain, Ed." is an editor called McBain, and isn't marked, though the period may be a sentence's.
- "Raman, Prof. V.", "Salinger, Dr. J.D." and BibTeX's "Salinger, Jr., J.D." have no given name, and aren't marked. "Ornish, Dr. Dean" has none either, and sorts as "Ornish".
- "Martinez Gonzalez, MA" is only Martinez Gonzalez with a degree, and isn't marked. Without the comma, MA may be initials.
- "Ivanov Yu.A." and "Martin GRRM" sort under their initials, and aren't marked.
- "Charlotte Church" is an organization, and isn't marked.

**A name is filed apart from its other records**
- A role or a note after the period keeps it, so "Vega, Ana. (2020)." sorts as "Vega, Ana.". That's the first open question in NOTES.md.
- If "Sen." is a title, "Amartya Sen." sorts as "Sen., Amartya", though the word is his family name. The ticket's exception spares only given names.
- "Ahmad Sa'd." and "Smith, John, 1950-." keep the period, since it doesn't follow two letters or digits.
- A mail header's quotation marks stay, so `"Vega, Ana" <ana@example>` sorts under the mark.
