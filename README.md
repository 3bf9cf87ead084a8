# personnames

A Stet package that splits bylines into people, and names into titles, given names, particles, family names and suffixes. You supply the name order and the word lists. Where those allow more than one reading, you get the likeliest, with the others attached to it.

Add it to a project with `stet add PATH_TO_THIS_FOLDER catalog/personnames`, and then:

```stet
import catalog/personnames { Conventions, Parser }

fn main() {
  parser = Parser(Conventions {
    order: :given_first,
    titles: ["Dr.", "Prof."],
    particles: ["de", "la", "van"],
    suffixes: ["Jr.", "PhD"],
    organization_words: ["Inc.", "University"],
  })

  for name in parser.parse("Dr. Ana de la Vega and Okoro, Ben, Jr.") {
    Console.print("{name.text} has the family name {name.part(:family)}")
    Console.print("  and sorts as {name.sort_form}")
    for other in name.other_readings {
      Console.print("  or it may be {other.names.map(each => each.text).join(" + ")}")
    }
  }
}
```
```text
Dr. Ana de la Vega has the family name Vega
  and sorts as Vega, Ana de la
Okoro, Ben, Jr. has the family name Okoro
  and sorts as Okoro, Ben, Jr.
  or it may be Okoro + Ben, Jr.
```

demo/main.stet is a longer example, which reads bylines from standard input:

    stet build demo/main.stet -o tmp/demo
    echo "Okoro, B., van Gogh, V., & Acme, Inc." | tmp/demo

## What you get
`parser.parse(byline)` returns a list of names, and fails only with `UnpairedBrace`. `parser.parse_name(text)` is for a text that you know is one name, and fails with `NotOneName` if it can't be. Time and memory grow in step with the text.

| A `Name` has | |
|-|-|
| `text`, `start`, `end()` | Its original text, and its byte offsets in the byline |
| `words` | Each word's `text`, `start` and `part` |
| `part(p)` | The text of `:title`, `:given`, `:particle`, `:family`, `:suffix` or `:organization` |
| `sort_form` | "Family, Given particles, Suffixes", without titles, braces, roles, notes or a [sentence's period](#a-sentences-period). It keeps case and accents, so fold or collate it to compare |
| `roles` | In order, each role's `text` and `start`, and the `entry` that it matched. Names share them, so each is a `Frozen<Role>`, whose fields you read as usual |
| `notes` | In order, each note's `text` and `start` |
| `other_readings` | Each has a `doubt`, which says what's in question, and the `names` that it reads |
| `is_doubtful()`, `is_organization()` | |

The doubts are `:title`, `:suffix`, `:particle`, `:family_name`, `:organization` and `:grouping`. The first five label the same words in another way. `:grouping` draws the lines between names elsewhere, so it may take in a neighbor, and `other.replaces(name)` says which names would make way for it. Doubts in different places of a byline are listed separately, and not in every combination.

## The conventions
| Field of `Conventions` | Default | |
|-|-|-|
| `order` | `:given_first` | Or `:family_first`. It's for names that no comma inverts |
| `titles`, `particles`, `suffixes`, `organization_words` | empty | An entry may have several words, as "de la" does |
| `separators` | and, &, et al., and others | Words between names, which belong to none |
| `commas` | `:unknown` | With `:within_names`, what commas hold together is one name if it can be, as in BibTeX. With `:between_names`, only initials with periods invert a name ("Okoro, B.", but not "Okoro, B" or "Gogh, V. van"). Either removes most doubts about commas |
| `double_family_names` | `:possible` | Or `:never`, or `:usual`, which prefers "García Márquez" to "Márquez" |
| `sorts_under_particle` | `false` | If it's true, the sorting form is "de la Vega, Ana" |
| `leading_roles`, `single_roles`, `group_roles` | empty | Such as "edited by", "editor" and "editors". See [Roles and notes](#roles-and-notes) |
| `reads_notes` | `false` | If it's true, text in brackets after a word is a note |

**Words** end at whitespace, commas and semicolons, including the Chinese and Arabic ones, so "d'Alembert" is one word. Nothing in braces is split, and braces hide a word from the lists: `Gabriel {García Márquez}` and `Charlotte {Church}` each have one reading.

**Lists**, other than those of roles, match whatever the case, and with or without a final period. But a single letter has to match in case, a suffix in capitals ("MA") doesn't match a word that's written as a name, with one capital and no period ("Ma"), and "And" is a name if no word follows it, or a separator does ("Metin And et al."). Numbers and dates such as "1835-1910" count as suffixes.

A comma between two words of an entry matches a comma in that place, and those words then count as listed. They don't match singly or without the comma, so "Co., Ltd." matches neither "Ana Co" nor "Acme Co. Ltd.". The comma is still read by the table below, so "Acme Co., Ltd. Japan" is two organizations first. A comma at either end of an entry is ignored.

**Separators.** A separator of several words doesn't match if its last word is written as a name, and is followed, across whitespace alone, by a word that starts with a capital and isn't a separator. So if "et" is a separator too, "Bill Clinton et Al Gore" keeps "Al". But "Ana Vega Et Al Ben Okoro" keeps it as well, and "et Al de Gore" and "et AL GORE" don't. One that does match is never offered as a name, so "Lee K, And M" has no "And". Braces keep a name that spells a separator, as in `{And} M`.

**Between names.** A semicolon always ends a name, and so does a separator, unless it's inside an organization or a listed phrase ("von und zu"). A comma is read like this:

| What's around the comma | Example | Reading |
|-|-|-|
| Suffixes or abbreviated titles follow it | Ben Okoro, Jr. | It introduces them, unless a suffix that could be a name stands between two sets of initials ("Smith, J., Senior, A.") |
| Initials with periods follow a family name | Okoro, B. C. | It inverts |
| A short name comes before it, and a name that ends in initials follows | Smith JR, Lee KB | It separates, and may invert if the capitals spell a suffix |
| Initials come before it, or both sides start with titles | B. Okoro, Ana Vega | It separates |
| One side has no given name or title, or ends as "Ana de la" or "Gabriel J." does | Okoro, Ben | It inverts, or may separate |
| What follows it has such an ending, and then suffixes or dates | Le Guin, Ursula K., 1929-2018 | It inverts, or may separate |
| Both sides are full names | Ana Vega, Ben Okoro | It separates, or may invert. In a byline with semicolons, inverting comes first |

With `:unknown`, wherever the list comma "、" could either separate or invert, it separates first, and inverting is another reading. So "王伟、李娜" is two people first, though `parse_name` reads it as one.

A name is inverted once at most. In a byline it has three pieces at most, not counting suffixes, abbreviated titles and initials, so "Newton, Isaac, Sir, Professor" is one name only with `:within_names` or `parse_name`. Where commas compete, the reading with the fewest incomplete names comes first.

**Within a name.**
- A single word is a family name.
- Titles lead and suffixes trail, and either may follow a comma. One that could be a name gives a second reading if it leaves no given name ("Dean Martin", "Smith, MD"), leaves only initials ("King J. A."), or stands where an initial could ("M. J. Smith", "Smith J. V.", "Ana Vega, M.D.").
- A title or a suffix that can be an inverted name's given name still can if suffixes, dates or particles in lower case follow it without a comma. That reading comes first if it does without them, as in "Salinger, J.D. Jr." and "Berg, Dean van der", but not "Smith, MD PhD".
- A title that could be a name is also offered as a given name, after the title's reading, if it stands directly before given names that are all initials: "Dean R. Koontz", "Koontz, Dean RJ". Before a spelled-out given name it's only a title ("Sir Isaac Newton"). Braces keep a name that spells a title, as in `{Dean} Ray Koontz`.
- The family name is the last word, or runs from the first particle. With `:family_first`, it's the first word. Unless it's `:never`, a family name of two words is another reading.
- A particle in lower case at either end of the given names is a particle. With a capital, it may also be a name ("Van Morrison"), except in the two places that NOTES.md gives.
- Where a name starts with particles in lower case, titles aside, one to three unlisted capitals directly after them are read as longer ones are. So "de VOS, J." and "Dr. de VOS" have the family name VOS. That doesn't apply if they're on any list ("le MD"), if a particle has a capital ("Le KB", "Van der POL"), or after a given name ("Jan de VOS").
- Initials are given names on either side ("Smith J. A."). Without periods, they may also be a family name ("Malcolm X").

**Short names.** A name is *short* if it's a one-word family name that has a lower-case letter, with any particles before it, followed by one to three capitals without periods, and then perhaps by suffixes: "Smith JA", "van der Berg SR Jr". It has no title, role or comma, and isn't particles in lower case with unlisted capitals after them ("de VOS").
- Its capitals are given names in the first reading, even if they spell a listed suffix, which is then another reading. But a listed suffix made only of I, V and X stays a suffix first ("Elizabeth II"), and the initials are another reading.
- A comma between a short name and a piece that also ends in initials separates two people in the first reading, however the capitals are labeled, and with or without semicolons in the byline. With `:within_names`, what commas hold together is still one name if it can be.
- With an organization word, it stays an organization first, and has the person as another reading ("Church GM", "Silva CO").
- Capitals that spell a separator are initials if the short name then ends at a comma, a semicolon or the end of the text ("Smith AND, Lee KB"). Elsewhere they separate ("Smith AND Lee").
- Any other comma is read as if the capitals were the suffix that they spell, so "Okoro JR, Ben" and "Okoro JR, Ben Carl" are each one person.
- The capitals stay a suffix first after a title ("Dr. Jones MD"), after two name words ("Ana Vega MD"), after a comma ("Smith, MD"), and in a name that's all in capitals ("JONES MD").
- A name that's just two unlisted words with lower-case letters, and then two or three capitals that spell a listed suffix, isn't short. But it has another reading, with the capitals as given names and both words as the family name: "Martinez Gonzalez MA", and so also "Ana Vega MD". There's none for capitals made only of I, V and X, if `double_family_names` is `:never`, or with a title, a comma, a particle or a second suffix.

In a name that has no lower case, a run of capitals isn't initials, since "SMITH JA" can't be told from "BEN LEE". With `:family_first`, "SMITH JA" is read rightly.

**Closing periods.** A citation ends its authors with a period, as in "Smith JA, Lee KB.". A word of two or three capitals and one final period has a *closing period* if:
- it follows a word that isn't a separator, with only whitespace between them, and
- it comes last in the text or directly before a semicolon, whitespace aside.

A word such as "Ma." in "Ben Okoro and Jack Ma." also has one, whatever comes before it, if:
- it comes last in the text or directly before a semicolon, whitespace aside,
- it's one capital, then lower-case letters that include a vowel, then one period, and
- it spells a listed title or suffix, whatever the case, but no list has it with a period.

Only entries of one word count there. So list an abbreviation with its period ("Prof."), or it may be taken for a name. The capital is never the vowel, so the periods of "Esq." and "Al." count. A vowel is any letter, y included, that isn't an English consonant with or without an accent.

Two more kinds of word have one if they stand directly before a semicolon, or are the text's last word, even with commas after it:
- a word that ends in a closing brace and a period, as in `{World Health Organization}.`
- a separator of one word that's only listed without a period, but is written as a name and followed by one. So "Metin And." has a closing period, and "and.", "AND." and "Et Al." still separate.

With any kind, the text is read just as it is without that period, by `parse` and `parse_name` and under any conventions: the same names, the same parts, and the same other readings in the same order. So "Lee KB." is a short name. The period stays in its word, and so in the name's text and its part. The sorting form has it too, unless it's left out as a [sentence's period](#a-sentences-period).

In a text with roles or notes, each credit is such a text, without its notes. So "Lee KB. (MIT)" and "Lee KB., editor" have a closing period.

Every other period counts as it's written. That includes one on such capitals after a comma ("Acme Tools, INC.") or a separator ("Smith & CO."), one before a comma ("Okoro JR., Ben A", "Jack Ma., Ana Vega") or before another word ("Lee KB. et al."), and one after any other word ("Ben Okoro.", "Tan C.").

**Organizations.** A name with an organization word is kept whole. If it has a title, a suffix or an initial with a period, or is a short name, it may also be a person, even where that is the organization word ("Smith, S.A."). It takes in a lone word across a comma or a separator ("Food and Agriculture Organization"), and may take in a longer neighbor, up to three such pieces in all. Put a longer one in braces. It doesn't take in a neighbor that's in braces, or has a title, a suffix or an initial with a period, unless a lone organization word ends the name ("J. P. Morgan, Corp"). But where they could be one inverted person, as in "Church, George M.", that name is another reading. Several words in braces are an organization if one of them is listed.

An organization that's one name first, and ends in a lone organization word, stays so if an abbreviated organization word follows ("John Wiley & Sons Inc."), or a comma and any lone one ("W. W. Norton & Company, LLC"). A word is abbreviated if it's written with a period that isn't a closing period. Any other counts toward the three pieces, so "Smith, Jones & Company, LLC" needs braces.

**Limits**
- Turkish capitals (İ for i, and I for ı) don't match their lower case, and nor do Greek capitals that drop an accent. List those spellings too: "ÜNİVERSİTESİ" beside "Üniversitesi", and "ΠΑΝΕΠΙΣΤΗΜΙΟ" beside "Πανεπιστήμιο".
- A given name that spells a particle gets the same part as the particles after it. So if "ben" is listed, write `Berg, {Ben} van der`.
- With `:between_names`, a listed suffix that could be a given name still inverts first, as in "Okoro, V". The suffix is another reading.
- A note may change how `parse_name` reads an organization that starts with a separator, as in "et (x) al. S.A.".

## A sentence's period
A byline, or a text that's given as one name, ends in a *sentence's period* if its last word ends in a period that directly follows two letters, two digits or a closing brace. An accent is part of its letter. Whitespace, commas and semicolons after that word don't matter. Each credit, and each side of an address, sorts as it does alone and without its notes, so each may end in one.

The name that has this word sorts as it would without that period, in every reading. Its text, words and parts keep it. There's one exception: the period stays if the word ends a matching title, particle, suffix or organization word that's listed with a final period, unless the word is a given name in that reading.

| Text | Sorts as | |
|-|-|-|
| Ben Okoro. | Okoro, Ben | |
| de la Vega, Ana. | Vega, Ana de la | The word may stand anywhere in the form |
| Vega, Ana. (2020). | Vega, Ana | If notes are on |
| Okoro, B. C. | Okoro, B. C. | The period follows only one letter |
| Okoro, Ben, Jr. | Okoro, Ben, Jr. | If "Jr." is listed, and not just "Jr" |
| Smith JR. | Smith, JR | Its reading with a suffix sorts as "Smith, JR." |

**Limits**
- An unlisted abbreviation can't be told from a name that ends a sentence, so "Okoro, Chas." sorts as "Okoro, Chas". Braces keep the period, as in `Okoro, {Chas.}`.
- Every other period stays in the sorting form. That includes one before a separator, or before a semicolon and another name of the same credit. So "Ben Okoro. et al." sorts as "Okoro., Ben".

## Roles and notes
```stet
parser = Parser(Conventions {
  leading_roles: ["by", "illustrated by"],
  single_roles: ["ed.", "editor"],
  group_roles: ["eds.", "editors"],
  reads_notes: true,
})

for name in parser.parse("By Ana Vega (MIT) and Ben Okoro <ben@example>; Ito, Tom (Ed.)") {
  Console.print(name.sort_form)
  for role in name.roles { Console.print("  role {role.text} at {role.start}, from {role.entry}") }
  for note in name.notes { Console.print("  note {note.text} at {note.start}") }
}
```
```text
Vega, Ana
  role By at 0, from by
  note (MIT) at 12
Okoro, Ben
  role By at 0, from by
  note <ben@example> at 32
Ito, Tom
  role (Ed.) at 56, from ed.
```

Each name, in every reading, has its own roles and notes, as they were written and with their brackets. They're in no part or sorting form, though a name's text still runs from its first word to its last ("Robert (Bob) Smith"). But an organization stays whole, so "Acme (UK) Ltd. (London)" has the word "(UK)" and the note "(London)".

**A note** is text in round, square or angle brackets that follows a word or another note, across whitespace alone. It runs to its matching bracket, which has to end a word, though one period may follow as part of the note. Nothing inside it separates names, and it belongs to the last name that starts before it. Other brackets, and any in braces, are ordinary characters. A note in angle brackets is an *address*.

**A role** matches if each word is as listed, or has a capital as its first letter. So "ed." matches "Ed.", but not "Ed" or "ED". A single or group role may add a final period, and the longest entry wins.

| Role | Where it stands | Whose it is |
|-|-|-|
| Leading | Before a word, across whitespace alone. An entry of one word also has to start the text, or follow a comma or a semicolon | Every name of the credit that it starts |
| Group | Alone in round or square brackets, whether notes are on or off. Or, notes aside, after a comma and before a comma, a semicolon or the end | Every name of the credit that it ends |
| Single | As a group role does | The last name of the credit that it ends |

**Credits.** Roles cut a byline into credits, and one that a leading role starts also ends at a semicolon. Each credit is read as a byline of its own, without its notes or the commas and semicolons at its ends. So are the two sides of an address, though they stay one credit. A separator directly before a leading role stays a separator ("Ana Vega And Illustrated By Ben"). `parse_name` treats its text in the same way, and refuses it if a role or an address divides it.

**Limits**
- A role that matches is never offered as a name. So "Smith, Ed." is just Smith, and "Lee K, By M" has no "By". Braces keep such a name, as in `Smith, {Ed.}` and `{By} M`.
- Nor is a note, even if it's a nickname, dates or a separator ("(Bob)", "(1947-)", "[et al.]"). Braces keep that too.
- A name that spells a separator is lost directly before a leading role, even with a period. So "Metin And. Illustrated by Ben Okoro" has no "And.". A comma or braces keep it: "Metin And., Illustrated by Ben Okoro" or `Metin {And}. Illustrated by Ben Okoro`.
- Up to five single or group roles in a row may end one credit. A sixth is ordinary text, and so is read as a name.
- So is any role or note that would belong to no name, as in "(ed.) Jane Smith".
- Brackets after a comma or a semicolon are no note, so the second address of `Ana <ana@example>, <info@example>` is a name.
- Roles aren't combined. "(ed., author)" is a note, and "Written and illustrated by Ana" starts with the name "Written", unless you list the whole phrase.
- Without brackets, a single or group role needs a comma before it and no word after it, so "Ana editor" and "Ana, editor and Ben" have none.
- A role in brackets or an address always ends a name, even in "Jane (ed.) Smith" and `Acme <info@example> Ltd.`.

## What's proved, and what's tested
The claims are on `parse` and `parse_name` in personnames.stet, and in proved.stet. Roles and addresses cut a text into *passages*, and each is read as a byline of its own, without its notes. A text is *plain* if it's a single word, or if no word of it starts with a bracket or could be a role's first word. With no roles listed and notes off, every text is plain.

**Proved for every text and every set of conventions**
- No call panics, and `parse` and `parse_name` always end. Running out of memory isn't covered.
- `parse` fails exactly when the braces don't pair up, and `parse_name` gives `UnpairedBrace` exactly then too.
- Words end at the whitespace, commas and semicolons that are outside braces, and nowhere else. Nothing else lies between words.
- No word is lost from the first reading. Each comes back byte for byte as a word of a name, or starts inside one of a name's roles or notes. Only a word of a phrase in `separators` can be left out, and `parse_name` leaves out none.
- Each word of a passage is in exactly one of its names, and has one part, unless it's a separator. That still holds if you take any one of a name's other readings.
- Each name's `text` is byte for byte what the input has at its offset, and so is each word that it has from its passage. Neither loses a period.
- `part(p)` is each word that has that part, once and in order, with spaces between them. An organization's is its whole text, and it has no other part.
- `sort_form` has the family name, given names, particles and suffixes, each once and in the order that the conventions ask for. A name with no family name, such as an organization, sorts as its text.
- A sorting form drops one period at most from those words, and only the one that ends a passage's last word.
- A single word is one name, for `parse` and `parse_name`, unless it's a listed separator. It's a family name or an organization first.

**Proved for every plain text**
- The whole text is one passage. So each word but a separator is in exactly one name, in its original order, in any reading.
- A list of short names with commas between them has as many names as were written, unless `commas` is `:within_names`. Each is just the words between its commas, and has the person whose initials those capitals are among its readings, and so does a short name that's given to `parse_name`.
- Closing periods change neither how many names a text has, nor the ways to label each name's words, nor the order of those ways. A closing period is the only thing that's taken off a word before it's looked up and labeled.

**Where the proofs stop**
- They don't say that a word has the right part, except in a single word or a short name. Nor do they say that `parse_name` is right when it refuses a text as `NotOneName`.
- They take as given which words match the lists, with or without a period, and what counts as lower case, capitals, initials, an abbreviation, a list comma or a word that may have a closing period. All that is tested by examples. So a name or initials that spell a separator ("Metin And", "Smith AND", "et Al Gore") are only tested to be kept.
- Three things about the sorting form are only tested: that dropping braces and extra whitespace changes nothing else, whether a passage's last period should go, and the form of a person who has notes and no family name.
- A name that's short in two ways is only proved to have the reading with the earlier capitals. See NOTES.md.
- The proof about closing periods leaves out the other groupings, and each reading's `doubt`. Those are tested by reading generated bylines with and without the periods.

**Only tested**
- Which words are roles and notes, where credits begin and end, and which names get each role and note. Also that each credit is read and sorted as it is alone, and that an added note or closing period changes no reading.
- In a text that isn't plain: that the names keep their order, that no word is repeated among passages, roles and notes, that the last word of a role or a note comes back whole, and that the other readings keep the roles and notes. tests/credits.tests checks this item and the one above on generated bylines.
- That every allowed reading is returned, and no other. Two separate models say what's allowed. tests/labelings.tests has one for the parts of a name of up to seven words, in either order and with each choice of `double_family_names`. tests/groupings.tests has one for where names begin and end, with organizations, listed words and each choice of `commas`. Both use one set of lists, and both restate the rules above. So tests/authors.tests also writes bylines out from known authors whose names resemble listed words, and looks for each author among the readings. The limits above, and the rules in NOTES.md, say where a plausible reading isn't returned, and REVIEWS.md has the cases that a review found.
- Which reading comes first, beyond what's above, each reading's `doubt`, and `replaces`. These are tested by examples and on generated bylines.
- That time grows in step with the text, on very long ones, some with a word that two lists share. Memory was only measured by hand.
