# personnames

This Stet package is for catalogs and contact importers, which get texts such as "Dr. Ana de la Vega and Okoro, Ben, Jr.". It splits such a *byline* into names, and each name into titles, given names, particles, a family name and suffixes. It also gives each name a form to sort by, and never changes spelling, accents or capitals.

You supply the name order and the word lists, which are the *conventions*. Where they allow more than one reading, you get the likeliest first, with the others attached to it.

## Split a byline
Add the package to a project with `stet add PATH_TO_THIS_FOLDER catalog/personnames`. Make one `Parser`, and use it for all your bylines.

```stet
import catalog/personnames { Conventions, Parser }

fn main() {
  parser = Parser(Conventions {
    titles: ["Dr.", "Prof."],
    particles: ["de", "la", "van"],
    suffixes: ["Jr.", "PhD"],
    organization_words: ["Inc.", "University"],
  })

  for name in parser.parse("Dr. Ana de la Vega and Okoro, Ben, Jr.") {
    Console.print("{name.text} has the family name {name.part(:family)}")
    Console.print("  and sorts as {name.sort_form}")
  }
}
```
```text
Dr. Ana de la Vega has the family name Vega
  and sorts as Vega, Ana de la
Okoro, Ben, Jr. has the family name Okoro
  and sorts as Okoro, Ben, Jr.
```

A semicolon, or a word such as "and", stands between two names. A comma may do one of three things, and the parser decides which from the words around it. It may separate two people ("Ana Vega, Ben Okoro"), introduce a suffix ("Ben Okoro, Jr."), or *invert* a name by putting the family name first ("Okoro, Ben").

`parse` fails only with `UnpairedBrace`, if a brace has no partner. For a text that you know is one name, such as a contact's field, call `parser.parse_name(text)`. That also fails with `NotOneName`, if the text can't be one.

## Use a doubtful name's other readings
"Plato, Homer" could be one person or two, so the name that you get is *doubtful*. Each of its `other_readings` has a `doubt`, which says what's in question, and the `names` that it reads instead. A reading may take in a neighboring name too, so ask `replaces` which names have to make way for it.

```stet
import catalog/personnames { Conventions, Name, OtherReading, Parser }

// The byline's names, if the other reading is the right one.
fn with_reading(names: [Name], other: OtherReading) -> List<Name> {
  kept = names.filter(name => not other.replaces(name))
  (kept + other.names).sorted_by(name => name.start)
}

fn sort_forms(names: [Name]) -> Text { names.map(name => name.sort_form).join(" | ") }

fn main() {
  names = Parser(Conventions {}).parse("Plato, Homer and Gabriel García Márquez")
  Console.print(sort_forms(names))
  for name in names.filter(each => each.is_doubtful()) {
    for other in name.other_readings {
      Console.print("or ({other.doubt.name}) {sort_forms(with_reading(names, other))}")
    }
  }
}
```
```text
Plato, Homer | Márquez, Gabriel García
or (grouping) Plato | Homer | Márquez, Gabriel García
or (family_name) Plato, Homer | García Márquez, Gabriel
```

Doubts in different places of a byline are listed separately, and not in every combination.

demo/main.stet is a longer example, which reads bylines from standard input:

    stet build demo/main.stet -o tmp/demo
    echo "Okoro, B., van Gogh, V., & Acme, Inc." | tmp/demo

## Limits that you'll meet first
The parser knows only your lists and how each word is written. It has no dictionary of names. The usual ways round a wrong reading are to list a word, to set a [convention](#the-conventions), or to add braces. Text in braces is never split, and braces hide a word from the lists. They stay in the name's text and parts, but not in its sorting form.

| What happens | The way round it |
|-|-|
| "Plato, Homer" is one person first, and "Lloyd Webber, Ana May" is two. | Set `commas`, if you know how your source uses them. |
| "Gabriel García Márquez" has the family name "Márquez" first. | Set `double_family_names` to `:usual`, or write `Gabriel {García Márquez}`. |
| An unlisted degree is read as a name, so "Ana Vega, R.N." has the family name "Ana Vega". | List every title and suffix that your source uses. |
| If "Church" is an organization word, "Charlotte Church" is an organization, and isn't doubtful. | Write `Charlotte {Church}`. |
| An organization may be cut in two, as "W. W. Norton & Company LLC" is. | Write `{W. W. Norton & Company LLC}`. |
| Names never share a word, so the first name in "Ana and Ben Okoro" is just "Ana", and in "Mr. and Mrs. Okoro" it's "Mr.". | Write the family name for each person. |
| If "Jr." is a suffix, "Smith JR, Ana Vega" is one person first. | Take the other reading, or set `commas` to `:between_names`. |
| "(MIT)" and "editor" are read as words of a name. | Turn notes on and list the roles, as [Roles and notes](#roles-and-notes) shows. |
| "et al." is in no name, and nothing says that the byline was cut short. | Look for it in the text yourself. |
| Quotation marks and byte-order marks are part of the word that they touch. | Remove them before you parse. |
| Turkish capitals (İ for i, and I for ı) don't match their lower case, and nor do Greek capitals that drop an accent. | List "ÜNİVERSİTESİ" beside "Üniversitesi", and "ΠΑΝΕΠΙΣΤΗΜΙΟ" beside "Πανεπιστήμιο". |

The reference gives rarer limits beside their rules.

## What's proved, and what's only tested
The claims are on `parse` and `parse_name` in personnames.stet, and in proved.stet. Roles such as "editor", and addresses in angle brackets, cut a text into *passages*, and each is read as a byline of its own. A text without them is one passage.

**These are proved for every text and all conventions:**
- No call panics, and `parse` and `parse_name` always end. Running out of memory isn't covered.
- Both give `UnpairedBrace` exactly when the braces don't pair up, and `parse` fails in no other way.
- Words end at the whitespace, commas and semicolons that are outside braces, and nowhere else. Nothing else lies between words.
- No word is lost from the first reading. Each comes back byte for byte as a word of a name, or starts inside one of a name's roles or notes. Only a word of a listed separator, such as "and", can be left out, and `parse_name` leaves out none.
- Each word of a passage, other than a separator, is in exactly one of its names and has one part. That still holds if you take any one other reading.
- Each name's `text`, and each word that it has from its passage, is byte for byte what the input has at that offset.
- `part(p)` is each word that has that part, once and in order, with spaces between them. An organization's is its whole text, and it has no other part.
- `sort_form` has the family name, given names, particles and suffixes, each once and in the order that the conventions ask for. A name with no family name sorts as its text. The only period that it may drop from those words is the one that ends a passage.
- A single word is one name, unless it's a listed separator. It's a family name or an organization first.

**These are proved only for a text that plainly has no role or note.** That's every text if no roles are listed and notes are off. Otherwise it's a single word, or a text in which no word starts with a bracket or could be a role's first word.
- Each word but a separator is in exactly one name, in its original order, in any reading.
- A citation such as "Smith JR, Lee KB", made of [short names](#short-names) with commas between them, has just the names that were written, unless `commas` is `:within_names`. Each has a reading with its capitals as initials, and so does one that's given to `parse_name`. If a name has two runs of capitals that could serve, that's proved of the earlier.
- A [closing period](#closing-periods), such as the one in "Lee KB.", changes neither how many names there are, nor the ways to label each name's words, nor the order of those ways. Nothing else is taken off a word before it's looked up and labeled.

**These are only tested:**
- Tests check that a word has the right part, except as above, and that `parse_name` is right when it gives `NotOneName`. They also check which reading comes first, each `doubt`, and `replaces`.
- Two models check that every allowed reading is returned, and no other. tests/labelings.tests has one for the parts of a name of up to seven words, and tests/groupings.tests has one for where names begin and end. Both restate the rules and use one set of lists, so tests/authors.tests also looks for known authors among the readings.
- The proofs take as given which words match the lists, with or without a period, and what counts as lower case, capitals, initials, an abbreviation, the list comma "、" or a word that may have a closing period. So a name that spells a separator ("Metin And") is only tested to be kept.
- For the sorting form, tests check that dropping braces and extra whitespace changes nothing else, whether a passage's last period should go, and the form of a person who has notes and no family name.
- Tests check that a closing period changes no `doubt` and no other way to group the words, and changes nothing beside roles and notes.
- Tests check which words are roles and notes, that they come back whole and once, and which names get them in each reading. In such a text they also check that the names keep their order, that each passage is read and sorted as it is alone, and that an added note changes no reading.
- Very long texts check that time grows in step with the text. Memory does too, but that was only measured by hand.

# Reference
These are the exact rules. NOTES.md has those that must always hold, and some finer points.

## Terms
- A **word** ends at whitespace, a comma or a semicolon outside braces, including the Chinese and Arabic ones. So "d'Alembert" is one word, and so is `{García Márquez}`.
- A word is **listed** if it matches an **entry** in one of your lists.
- A **separator** is a listed word or phrase that stands between names, such as "and".
- A **piece** is a run of words with no comma, semicolon or separator in it. "Okoro, Ben Carl, Jr." has three.
- A **role** says what someone did ("edited by"), and a **note** is text in brackets after a word ("(MIT)"). A note in angle brackets is an **address**.
- A **credit** is one of the stretches that roles cut a byline into. "By Ana and Ben; Tom, editor" has two.
- A **passage** is a credit, or one side of an address in it, without its roles and notes. A text with no role or address is all one passage.
- A **short name** is a family name and then initials without periods, as in "Smith JA". [Short names](#short-names) gives its exact form.
- A word is **written as a name** if it starts with its only capital, has lower case, and doesn't end in a period, as "Ma" does.
- A **closing period** and a **sentence's period** both come where a list of names ends, but they do different things. A closing period is ignored when the words are *read*, and a sentence's period is left out when the name is *sorted*. [Final periods](#final-periods) compares them.

## What you get
| A `Name` has | What it is |
|-|-|
| `text`, `start`, `end()` | These are its original text, and its byte offsets in the byline. |
| `words` | Each has its `text`, `start` and `part`. |
| `part(p)` | This is the text of `:title`, `:given`, `:particle`, `:family`, `:suffix` or `:organization`. |
| `sort_form` | This is "Family, Given particles, Suffixes", without titles, braces, roles, notes or a sentence's period. It keeps case and accents, so fold or collate it to compare. |
| `roles` | Each has its `text`, its `start` and the `entry` that it matched, and they're in order. Names share them, so each is a `Frozen<Role>`, whose fields you read as usual. |
| `notes` | Each has its `text` and `start`, and they're in order. |
| `other_readings` | Each has a `doubt`, and the `names` that it reads. |
| `is_doubtful()`, `is_organization()` | These say whether it has other readings, and whether it's an organization. |

The doubts `:title`, `:suffix`, `:particle`, `:family_name` and `:organization` label the same words in another way. The doubt `:grouping` draws the lines between names elsewhere.

## The conventions
| Field of `Conventions` | Default | What it does |
|-|-|-|
| `order` | `:given_first` | It may be `:family_first`. It's for names that no comma inverts. |
| `titles`, `particles`, `suffixes`, `organization_words` | empty | An entry may have several words, as "de la" does. |
| `separators` | and, &, et al., and others | These stand between names, and belong to none. |
| `commas` | `:unknown` | With `:within_names`, what commas hold together is one name if it can be, as in BibTeX. With `:between_names`, only initials with periods invert a name ("Okoro, B.", but not "Okoro, B" or "Gogh, V. van"). Either removes most doubts about commas. |
| `double_family_names` | `:possible` | It may be `:never`, or `:usual`, which prefers "García Márquez" to "Márquez". |
| `sorts_under_particle` | `false` | If it's true, the sorting form is "de la Vega, Ana". |
| `leading_roles`, `single_roles`, `group_roles` | empty | These are roles such as "edited by", "editor" and "editors". |
| `reads_notes` | `false` | If it's true, text in brackets after a word is a note. |

## Where names end
A semicolon always ends a name. So does a separator, unless it's inside an organization or a listed phrase ("von und zu"). A comma is read like this:

| What's around the comma | Example | Reading |
|-|-|-|
| Suffixes or abbreviated titles follow it. | Ben Okoro, Jr. | It introduces them, unless a suffix that could be a name stands between two sets of initials ("Smith, J., Senior, A."). |
| Initials with periods follow a family name. | Okoro, B. C. | It inverts. |
| A short name comes before it, and a piece that ends in initials follows. | Smith JR, Lee KB | It separates, and may invert if the capitals spell a suffix. |
| Initials come before it, or both sides start with titles. | B. Okoro, Ana Vega | It separates. |
| One side has no given name or title, or ends as "Ana de la" or "Gabriel J." does. | Okoro, Ben | It inverts, or may separate. |
| What follows it has such an ending, and then suffixes or dates. | Le Guin, Ursula K., 1929-2018 | It inverts, or may separate. |
| Both sides are full names. | Ana Vega, Ben Okoro | It separates, or may invert. In a byline with semicolons, inverting comes first. |

Where commas compete, the reading with the fewest incomplete names comes first.

A name is inverted once at most. In a byline it has three pieces at most in any reading, not counting suffixes, abbreviated titles and initials. So "Newton, Isaac, Sir, Professor" is one name only with `:within_names` or `parse_name`.

If `commas` is `:unknown`, and the list comma "、" could either separate or invert, it separates first. So "王伟、李娜" is two people, with one as another reading, though `parse_name` reads it as one.

`:between_names` has one limit. A listed suffix that could be a given name still inverts first, as in "Okoro, V", and the suffix is another reading.

## The parts of a name
- A single word is a family name. A person's first reading always has one, so a lone "Mr." is a title only in its other reading.
- The family name is the last word, or runs from the first particle. With `:family_first`, it's the first word. A family name of two words is another reading, unless `double_family_names` is `:never`.
- Initials are given names on either side ("Smith J. A."). Without periods, they may also be a family name ("Malcolm X").

**Titles and suffixes**
- Titles lead and suffixes trail, and either may follow a comma. Numbers and dates such as "1835-1910" count as suffixes.
- One that could be a name gives a second reading if it leaves no given name ("Dean Martin", "Smith, MD"), leaves only initials ("King J. A."), or stands where an initial could ("M. J. Smith", "Smith J. V.", "Ana Vega, M.D.").
- A title that could be a name is also offered as a given name, after the title's reading, if it stands directly before given names that are all initials: "Dean R. Koontz", "Koontz, Dean RJ". Before a spelled-out given name it's only a title ("Sir Isaac Newton"). Braces keep a name that spells a title, as in `{Dean} Ray Koontz`.
- A title or a suffix that can be an inverted name's given name still can if suffixes, dates or particles in lower case follow it without a comma. That reading comes first if it does without them, as in "Salinger, J.D. Jr." and "Berg, Dean van der", but not "Smith, MD PhD".

**Particles**
- A particle in lower case at either end of the given names is a particle. With a capital, it may also be a name ("Van Morrison"). But it isn't doubted where several stand between given names and a family name ("Ana De La Vega"), or where it starts an inverted name ("Van Morrison, George").
- A given name that spells a particle gets the same part as the particles after it. So if "ben" is listed, write `Berg, {Ben} van der`.
- Where a name starts with particles in lower case, titles aside, one to three unlisted capitals directly after them are read as longer ones are. So "de VOS, J." and "Dr. de VOS" have the family name VOS. That doesn't apply if they're on any list ("le MD"), if a particle has a capital ("Le KB", "Van der POL"), or after a given name ("Jan de VOS").

## Organizations
A name with an organization word is kept whole. Several words in braces are an organization if one of them is an organization word. An organization may also be a person if it's a short name, or has a title, a suffix or an initial with a period, even where that is the organization word ("Smith, S.A.").

An organization takes in a lone word across a comma or a separator ("Food and Agriculture Organization"). It may take in a longer neighbor too, up to three pieces in all, so put a longer organization in braces.

It doesn't take in a neighbor that's in braces, or has a title, a suffix or an initial with a period, unless a lone organization word ends the name ("J. P. Morgan, Corp"). But where the two could be one inverted person, as in "Church, George M.", that name is another reading.

An organization word is *abbreviated* if it's written with a period that isn't a closing period. A piece of just such words always belongs to the name before its comma or separator ("Acme, Inc.", "Smith & Co."). "Acme Tools, Co. INC." ends in a closing period, so it's two names first, with one as another reading.

An organization that's one name first, and ends in a lone organization word, stays so if an abbreviated one follows ("John Wiley & Sons Inc."), or a comma and any lone one ("W. W. Norton & Company, LLC"). "W. W. Norton & Company LLC" has neither, and nor does "W. W. NORTON & COMPANY INC.", whose last period is a closing one. A lone word that isn't abbreviated counts toward the three pieces, so "Smith, Jones & Company, LLC" needs braces.

## Short names
A name is short if it has any particles, then a one-word family name with a lower-case letter, then one to three capitals without periods, and then any suffixes. "Smith JA" and "van der Berg SR Jr" are short. A short name has no title, role or comma, and isn't particles in lower case with unlisted capitals after them ("de VOS").
- Its capitals are given names in the first reading, even if they spell a listed suffix, which is then another reading. But a listed suffix made only of I, V and X stays a suffix first ("Elizabeth II"), and the initials are another reading.
- A comma between a short name and a piece that also ends in initials separates two people in the first reading, however the capitals are labeled, and with or without semicolons in the byline. With `:within_names`, what commas hold together is still one name if it can be.
- Any other comma is read as if the capitals were the suffix that they spell, so "Okoro JR, Ben" and "Okoro JR, Ben Carl" are each one person.
- With an organization word, it stays an organization first, and has the person as another reading ("Church GM", "Silva CO").
- Capitals that spell a separator are initials if the short name then ends at a comma, a semicolon or the end of the text ("Smith AND, Lee KB"). Elsewhere they separate ("Smith AND Lee").

These names aren't short:
- Capitals that spell a suffix stay one first after a title ("Dr. Jones MD"), after two name words ("Ana Vega MD"), after a comma ("Smith, MD"), and in a name that's all in capitals ("JONES MD").
- "Martinez Gonzalez MA" and "Ana Vega MD" have another reading, with the capitals as given names and both words as the family name. That takes just two unlisted words with lower-case letters, and then two or three capitals that spell a listed suffix. There's none for capitals made only of I, V and X, if `double_family_names` is `:never`, or with a title, a comma, a particle or a second suffix.
- In a name that has no lower case, a run of capitals isn't initials, since "SMITH JA" can't be told from "BEN LEE". With `:family_first`, "SMITH JA" is read rightly.

## How words match the lists
Entries other than roles match whatever the case, and with or without a final period. But a single letter has to match in case, and a suffix in capitals ("MA") doesn't match a word that's written as a name ("Ma").

A comma between two words of an entry matches a comma in that place. Those words don't match singly or without the comma, so "Co., Ltd." matches neither "Ana Co" nor "Acme Co. Ltd.". The comma is still read as any other is, so "Acme Co., Ltd. Japan" is two organizations first. A comma at either end of an entry is ignored.

A separator that matches is never offered as a name, so "Lee K, And M" has no "And". Braces keep such a name, as in `{And} M`. But there are two places where a separator doesn't match, if its last word is written as a name:
- One of a single word doesn't match if no word follows it across whitespace alone, or if another separator does. So "Metin And" and "Metin And et al." keep "And".
- One of several words doesn't match if it's followed, across whitespace alone, by a word that starts with a capital and isn't a separator. So if "et" is a separator too, "Bill Clinton et Al Gore" keeps "Al". "Ana Vega Et Al Ben Okoro" keeps it as well, but "et Al de Gore" and "et AL GORE" don't.

## Final periods
A byline often ends in a period that belongs to no word. Two separate rules deal with it, and neither takes it out of a name's text, words or parts.
- A **closing period** is ignored in deciding what the words are. Only a few kinds of word can have one, because a period would change how they're read.
- A **sentence's period** is left out of the sorting form, and affects nothing else. Almost any word that ends a passage can have one.

One period may be both, either or neither:

| Text | Closing period | Sentence's period | Its first name sorts as |
|-|-|-|-|
| Lee KB. | Yes | Yes | Lee, KB |
| Lee KB.; Ana Vega | Yes | No | Lee, KB. |
| Ben Okoro. | No | Yes | Okoro, Ben |
| Okoro, B. | No | No | Okoro, B. |

### Closing periods
A text is read just as it is without its closing periods, by `parse` and `parse_name` and under any conventions. It has the same names, the same parts, and the same other readings in the same order. So "Lee KB." is a short name.

A word has a closing period if it comes last in its passage or directly before a semicolon, whitespace aside, and is one of these:
1. It's two or three capitals and one period ("Lee KB."), and follows a word that isn't a separator, with only whitespace between them.
2. It's one capital, then lower-case letters that include a vowel, then one period ("Jack Ma."). It spells a listed title or suffix, whatever the case, but no list has it with a period. Only entries of one word count.
3. It ends in a closing brace and a period, as `{World Health Organization}.` does.
4. It's written as a name and then a period ("Metin And."), and spells a one-word separator that's only listed without a period. So "and.", "AND." and "Et Al." still separate.

Because of the second kind, list an abbreviation with its period ("Prof."), or it may be taken for a name. A vowel there is any letter, y included, that isn't an English consonant with or without an accent. The capital is never the vowel, so "Esq." and "Al." have no closing period.

Commas after a text's last word keep the first two kinds from closing, but not the last two. Notes never matter, and nor do the commas at the end of a passage in a text with roles or addresses. So "Lee KB. (MIT)" and "Lee KB., editor" have a closing period.

Every other period counts as it's written. That includes one on such capitals after a comma ("Acme Tools, INC.") or a separator ("Smith & CO."), one before a comma ("Okoro JR., Ben A", "Jack Ma., Ana Vega") or before another word ("Lee KB. et al."), and one after any other word ("Ben Okoro.", "Tan C.").

### A sentence's period
A passage ends in a sentence's period if its last word ends in a period that directly follows two letters, two digits or a closing brace. An accent is part of its letter. Whitespace, commas and semicolons after that word don't matter.

The name that has this word sorts as it would without that period, in every reading. There's one exception. The period stays if the word ends any matching title, particle, suffix or organization word that's listed with a final period, unless the word is a given name in that reading.

| Text | Sorts as | Why |
|-|-|-|
| de la Vega, Ana. | Vega, Ana de la | The word may stand anywhere in the form. |
| Vega, Ana. (2020). | Vega, Ana | If notes are on, "Ana." ends the passage. |
| Okoro, Ben, Jr. | Okoro, Ben, Jr. | "Jr." is listed with its period. |
| Smith JR. | Smith, JR | "JR." is a given name. The reading with a suffix sorts as "Smith, JR.". |

This rule has two limits:
- An unlisted abbreviation can't be told from a name that ends a sentence, so "Okoro, Chas." sorts as "Okoro, Chas". Braces keep the period, as in `Okoro, {Chas.}`.
- Every other period stays in the sorting form. That includes one before a separator, or before a semicolon and another name of the same passage. So "Ben Okoro. et al." sorts as "Okoro., Ben".

## Roles and notes
```stet
import catalog/personnames { Conventions, Parser }

fn main() {
  parser = Parser(Conventions {
    leading_roles: ["by", "illustrated by"],
    single_roles: ["ed.", "editor"],
    group_roles: ["eds.", "editors"],
    reads_notes: true,
  })

  for name in parser.parse("By Ana Vega (MIT) and Ben Okoro <ben@example>; Ito, Tom (Ed.)") {
    Console.print(name.sort_form)
    for role in name.roles {
      Console.print("  role {role.text} at {role.start}, from {role.entry}")
    }

    for note in name.notes { Console.print("  note {note.text} at {note.start}") }
  }
}
```
```text
Vega, Ana
  role By at 0, from by
  note (MIT) at 12
Okoro, Ben
  role By at 0, from by
  note <ben@example> at 32
Ito, Tom
  role (Ed.) at 56, from ed.
```

Each name, in every reading, has its own roles and notes, as they were written and with their brackets. They're in no part or sorting form, though a name's text still runs from its first word to its last ("Robert (Bob) Smith"). But an organization stays whole, so "Acme (UK) Ltd. (London)" has the word "(UK)" and the note "(London)".

**A note** is text in round, square or angle brackets that follows a word or another note, across whitespace alone. It runs to its matching bracket, which has to end a word, though one period may follow as part of the note. Nothing inside it separates names, and it belongs to the last name that starts before it. Other brackets, and any in braces, are ordinary characters.

**A role** matches if each word is as listed, or has a capital as its first letter. So "ed." matches "Ed.", but not "Ed" or "ED". A single or group role may add a final period, and the longest entry wins.

| Role | Where it stands | Whose it is |
|-|-|-|
| Leading | It comes before a word, across whitespace alone. An entry of one word also has to start the text, or follow a comma or a semicolon. | It belongs to every name of the credit that it starts. |
| Group | It stands alone in round or square brackets, whether notes are on or off. Or, notes aside, it comes after a comma and before a comma, a semicolon or the end. | It belongs to every name of the credit that it ends. |
| Single | It stands where a group role does. | It belongs to the last name of the credit that it ends. |

Roles cut a byline into credits, and one that a leading role starts also ends at a semicolon. Each credit is read as a byline of its own, without its notes or the commas and semicolons at its ends. So are the two sides of an address, though they stay one credit. A separator directly before a leading role stays a separator ("Ana Vega And Illustrated By Ben"). `parse_name` treats its text in the same way, and refuses it if a role or an address divides it.

Roles and notes have these limits:
- A role that matches is never offered as a name. So "Smith, Ed." is just Smith, and "Lee K, By M" has no "By". Braces keep such a name, as in `Smith, {Ed.}` and `{By} M`.
- Nor is a note, even if it's a nickname, dates or a separator ("(Bob)", "(1947-)", "[et al.]"). Braces keep that too.
- A name that spells a separator is lost directly before a leading role, even with a period. So "Metin And. Illustrated by Ben Okoro" has no "And.". A comma or braces keep it: "Metin And., Illustrated by Ben Okoro" or `Metin {And}. Illustrated by Ben Okoro`.
- Up to five single or group roles in a row may end one credit. A sixth is ordinary text, and so is read as a name.
- So is any role or note that would belong to no name, as in "(ed.) Jane Smith".
- Brackets after a comma or a semicolon are no note, so the second address of `Ana <ana@example>, <info@example>` is a name.
- Roles aren't combined. "(ed., author)" is a note, and "Written and illustrated by Ana" starts with the name "Written", unless you list the whole phrase.
- Without brackets, a single or group role needs a comma before it and no word after it, so "Ana editor" and "Ana, editor and Ben" have none.
- A role in brackets or an address always ends a name, even in "Jane (ed.) Smith" and `Acme <info@example> Ltd.`.
- A note may change how `parse_name` reads an organization that starts with a separator, as in "et (x) al. S.A.".
