# Reviews
Each review describes the code at its commit. Its bugs have since been fixed, or are limits in README.md.

## 2027-01-07, at 19ea005
I called `parse` and `parse_name` from a program that isn't committed, and tried:
- About 200 bylines written by hand, as catalogs, citations and mail headers have them.
- 200,000 random ones under five sets of conventions, for a lost or repeated word in any reading, an added note or closing period, and a sentence's period. In 500,000 more, I compared each credit with how it's read alone.
- 120,000 written out from known authors whose names resemble listed words.
- About 4,700 repetitive texts of 50,000 repeats each, some very long words, and a list of 50,000 entries. Nothing panicked, and nothing took over two seconds.

### Bugs, worst first
Conventions are the defaults, except where they're given.

**1. An inverted name has no given name in any reading, if that name spells a title or a suffix, and a suffix, dates or particles follow it.** List the title Dean, the suffixes J.D. and Jr., and the particles van and der.

| Input | A reading should have | What it did |
|-|-|-|
| Salinger, J.D. Jr. | The given name "J.D." | Two suffixes, and it isn't marked doubtful |
| Salinger, J.D. (1919-2010) | The same | The same |
| Martin, Dean Jr. | The given name "Dean" | Dean is a title, and it sorts as "Martin, Jr." |
| Berg, Dean van der | The same | Dean is a title, and it sorts as "Berg, van der" |

`parse_name` marks none of the four. For the last two, `parse` offers only two people as another reading. In a byline, the next author can be taken in too: "Salinger, J.D. Jr., K. Lee, and A. Vega" is two people first, one with the given names "K. Lee". With "J.B.", or without "Jr.", it's three.

README.md says that a title or suffix that could be a name "gives a second reading if it leaves no given name", and that initials with periods after a family name invert it. See also rule 5. NOTES.md lets only what comes first after a comma be doubted, and these words do come first. "Salinger, J.D., Jr.", "Salinger J.D. Jr.", "Dean Martin Jr." and "van der Berg, Dean" all get the reading. NOTES.md admits one such case, "Koontz, Dean V.", but not these.

**2. A sentence's period makes the family name "And" vanish.** "Ana Vega and Metin And." should end with the name "Metin And.", which sorts as "And, Metin", as it does without the period. README.md says that "And" is a name if no word follows it, and SPEC.md that every name word lands in a part. NOTES.md excepts only capitals ("AND."). But `parse` gave "Ana Vega" and "Metin", neither marked doubtful, with "And." in no name. `parse_name` refused "Metin And.". "Karl With." loses its family name in the same way if "with" is a separator.

**3. A note changes how `parse_name` reads an organization that starts with a separator.** Few users would meet this. Turn notes on, and list the organization words S.A. and Inc. and the single role editor. By rule 12, adding "(zz)" should change no other word's part. But "et al. S.A." is only an organization, while "et (zz) al. S.A." also has two readings as a person. And "&, editor, Inc." is accepted, while "& (zz), editor, Inc." is refused.

### For the owner to decide
Each of these follows from a rule or a limit in README.md or NOTES.md, but could hurt a user. The lists have the words that each case needs, and notes are on. Unless a line says so, no reading is the right one.

**An author is lost**
- "Ana Vega [and] Ben Okoro", as a cataloger writes it, is one person, "Okoro, Ana Vega Ben". In "Ana Vega and [Ben Okoro]", he's a note of hers.
- "edited by [Ana Vega]" is a person who sorts as "by, edited".

**An author is invented**
- `Ana Vega <ana@example>, PhD` and "Ben Okoro (ed.), Jr." each have a second name, "PhD" or "Jr.".
- The catalog heading "King, Stephen, 1947- author." has a second person, who sorts as "author, 1947-".
- "De La O, Ana" and "De La O, A." are two people each, and `parse_name` refuses the first. "de la O, A." is read rightly. "ORTEGA Y GASSET, José" is two people too.

**A name has the wrong parts**
- "McBain, Ed." is an editor called McBain, and isn't marked, though the period may be a sentence's.
- "Raman, Prof. V.", "Salinger, Dr. J.D." and BibTeX's "Salinger, Jr., J.D." have no given name, and aren't marked. "Ornish, Dr. Dean" has none either, and sorts as "Ornish".
- "Martinez Gonzalez, MA" is only Martinez Gonzalez with a degree, and isn't marked. Without the comma, MA may be initials.
- "Ivanov Yu.A." and "Martin GRRM" sort under their initials, and aren't marked.
- "Charlotte Church" is an organization, and isn't marked.

**A name is filed apart from its other records**
- A role or a note after the period keeps it, so "Vega, Ana. (2020)." sorts as "Vega, Ana.". That's the first open question in NOTES.md.
- If "Sen." is a title, "Amartya Sen." sorts as "Sen., Amartya", though the word is his family name. The ticket's exception spares only given names.
- "Ahmad Sa'd." and "Smith, John, 1950-." keep the period, since it doesn't follow two letters or digits.
- A mail header's quotation marks stay, so `"Vega, Ana" <ana@example>` sorts under the mark.

## 2027-01-07, second review, at 0b0eae9
The code hasn't changed since the first review, so its bugs are still open, and aren't repeated here. I added the package to another project, which isn't committed, and tried:
- About 300 texts by hand: organizations, braces, other scripts, invisible characters, and the conventions that aren't the defaults.
- About 400,000 names and 90,000 bylines written out from known parts, in each order and with each choice of `commas`.
- 120,000 random texts under 150 sets of conventions, changing one thing at a time. No answer depended on a list's order, repeated or empty entries, how accents are encoded, the kind of space or comma, or roles that don't match. Taking another reading by `replaces` never made names overlap or lost a role.
- Long texts with a word that's on two lists, with overlapping brackets, and with piled-up accents. Nothing panicked.

### Bugs, worst first
Conventions are the defaults, except where they're given.

**1. An organization in braces becomes a person if a sentence's period follows it.** List the organization words Organization and Group.

| Input | The right answer, which it gives without the period | What it did |
|-|-|-|
| `{World Health Organization}.` | An organization | A person's family name, and it isn't marked. So does `parse_name` |
| `Ana Vega, {World Health Organization}.` | A person and an organization | One person, with the family name "Ana Vega". The other reading is two people |
| `ABC Group and {Barnes and Noble}.` | Two names, with no other reading | One organization first |

README.md says that several words in braces are an organization if one of them is listed, and that an organization doesn't take in a neighbor that's in braces. It tells callers to put long organizations in braces, and expects a sentence's period after a closing brace.

**2. A company that starts with initials is cut in two if it ends in two organization words.** List Company, Sons, Inc. and LLC. "W. W. Norton & Company, Inc." should be one organization in some reading. README.md says that an organization takes in a neighbor with initials if "a lone organization word ends the name", and "W. W. Norton & Company" and "W. W. Norton, Inc." are each one. But `parse` gave the person "W. W. Norton" and the organization "Company, Inc.", with neither marked and "&" in no name. It does so with each choice of `commas`, and for "J. Wiley & Sons, Inc.". "W. W. Norton & Company, LLC" is marked, but no reading has it whole.

**3. An inverted name has no right reading if its given name spells a particle, and particles follow it.** List the particles ben, van, der and de. A reading of "Berg, Ben van der" should have the given name "Ben" and the particles "van der", as one of "Ben van der Berg" and of "van der Berg, Ben" does. README.md says that a particle in lower case at the end of the given names is a particle, and that one with a capital may be a name. But all three words are particles first, and all three are given names in the other reading. With `sorts_under_particle`, those sort as "Ben van der Berg" and "Berg, Ben van der", and never as "van der Berg, Ben". "Vries, Ben de" goes the same way, and so does "Berg Ben van der" with `:family_first`.

**4. Turkish words in capitals don't match the lists.** README.md says that lists match "whatever the case", and gives no limit for i and İ, or ı and I.

| Listed | Input | The right answer | What it did |
|-|-|-|-|
| The organization word Üniversitesi | ANKARA ÜNİVERSİTESİ | An organization | A person who sorts as "ÜNİVERSİTESİ, ANKARA", and isn't marked |
| The organization word Vakfı | TEMA VAKFI | An organization | A person who sorts as "VAKFI, TEMA", and isn't marked |
| The separator ile | ALİ KAYA İLE CAN DEMİR | Two people | One person in every reading |

**5. Time grows with the square of the text, if a word is both a separator and a leading role.** It takes a hostile text. List the separators "and" and "with", and the leading role "with". Parse "Ana Vega" followed by ", with and" many times. By rule 13, twice the text should take twice as long. But 80 KB took 4.5 s, 160 KB took 18 s, and 320 KB took 74 s. Without the role, 320 KB took under 0.01 s.

**6. With `:between_names`, a listed suffix can still invert a name.** Few users would meet this. List the suffixes V and Junior. README.md says that only initials with periods invert a name there, and "Okoro, B" isn't inverted. So "Okoro, V" and "Okoro, Junior" should have a suffix. But each is inverted first, with that word as its given name. The suffix is the other reading.

### For the owner to decide
As above, each follows from a rule or a limit, but could hurt a user. The lists have the words that each case needs. Unless a line says so, no reading is the right one.

**An author is lost**
- If UNESCO is an organization word, a sentence's period makes it count as abbreviated. So "Ana Vega and UNESCO." is one organization, and isn't marked, and "Smith JA, Lee KB, UNESCO." has no Lee. Without the period, the right reading is among the others.
- If MA is a suffix, "LEE, Kim, MA, Yun" has no Yun MA.

**An author is invented**
- With `:between_names`, "Okoro, B. C. Jr." is Okoro and a person who sorts as "C., B., Jr.", and neither is marked. "Okoro, B. C., Jr." is read rightly.
- The catalog headings "Smith, John, b. 1950" and "Smith, John, ca. 1400-1450" each have a second person, called "b." or "ca.".
- Credits lose the semicolons between them, so `García Márquez, Gabriel José <g@x>; Vargas Llosa, Jorge Mario <m@x>` is four people first. The right reading is among the others, and comes first without the addresses.

**A name has the wrong parts**
- If Senior is a suffix, "Nassau W. Senior" has the family name "Nassau", and isn't marked.
- "Malcolm X." and "Gogh V. van" sort as "Malcolm, X." and "van, Gogh V.", and aren't marked.
- An unlisted degree inverts a name, so "Ana Vega, R.N." has the family name "Ana Vega", and isn't marked.
- A byte-order mark or a direction mark is part of its word, and hides it from the lists. So "Dr." is a given name at the start of a file that has the first.
- BibTeX's tie doesn't end a word, so "Leslie~Lamport" is a family name.
- Greek drops its accents in capitals, so the organization word Πανεπιστήμιο doesn't match "ΠΑΝΕΠΙΣΤΗΜΙΟ ΚΡΗΤΗΣ".
