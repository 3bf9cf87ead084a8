// The claims about short names and closing periods take these functions at their word.

test "initials are single capitals, with periods or hyphens between them" {
  expect is_initials(each("J", "J.", "J.R.", "J.-P.", "J-P", "É.", "E\u{301}.", "Ж."))
  expect not is_initials(each("", ".", "-", "JR", "j.", "J.Smith", "O-Young", "J.r.", "王", "3."))
}

test "short capitals are one to three capitals, and nothing else" {
  expect is_short_capitals(each("C", "JR", "MBA", "ØÉ", "E\u{301}E\u{301}E\u{301}", "ЖЯ"))
  expect not is_short_capitals(each("", "ABCD", "Jr", "jR", "JR.", "J-P", "K2", "王伟", `{A}`))
}

test "capitals with a period are two or three, and have just that one" {
  expect is_capitals_with_period(each("KB.", "SRK.", "E\u{301}M.", "ЖЯ."))
  expect not is_capitals_with_period(
    each(".", "C.", "E\u{301}.", "KB", "KB..", "K.B.", "KBCD.", "Kb.")
  )
}

test "a name with a period has one capital, and a vowel after it" {
  expect is_name_with_period(each("Ma.", "Dean.", "Lynn.", "Sen\u{303}or.", "Ére.", "Отец."))
  expect not is_name_with_period(each("", ".", "A.", "Ma", "Ma..", "ma.", "MA.", "MPhil.", "Ma-e."))
  expect not is_name_with_period(each("Jr.", "Esq.", "Inż.", "Inz\u{307}.", "Ph.de.", `{Ma}.`))
}

test "a sentence may end with a period after two letters, two digits or a closing brace" {
  expect may_end_sentence(each("Okoro.", "KB.", "Jr.", "J.-Ph.", "Жя.", "王伟.", "d'Or."))
  expect may_end_sentence(each("1835-1910.", "10.", "\u{661}\u{669}.", `{A}.`, `{A.}.`, `{}.`))
  expect not may_end_sentence(each("", ".", "Okoro", "Okoro..", "Okoro。", `{Chas.}`, `{A}..`))
  expect not may_end_sentence(each("B.", "J.-P.", "Ph.D.", "8.", "K2.", "2K.", "(1947-).", `{A}b.`))
}

test "an accent is part of its letter before a sentence's period" {
  expect may_end_sentence(each("José.", "Jose\u{301}.", "E\u{301}M.", "Le\u{323}\u{302}."))
  expect not may_end_sentence(each("É.", "E\u{301}.", "J.-E\u{323}\u{302}.", "\u{301}E."))
  expect not may_end_sentence(each("김.", unicode.nfd("김.")))
}

test "a word has lower case if any of its letters does" {
  expect has_lower_case(each("Ng", "dE", "McDONALD", "Жя", `{García}`))
  expect not has_lower_case(each("", "LEE", "J.-P.", "王", "1835"))
}

test "a word is in lower case if it has such a letter, and no capital" {
  expect is_in_lower_case(each("de", "y", "'t", "a\u{300}", "фон"))
  expect not is_in_lower_case(each("", "De", "DE", "'T", "al-Din", "بن"))
}

test "an abbreviation ends in a period or has no vowel" {
  expect is_abbreviation(each("Prof.", "Mrs", "PhD", "MD"))
  expect not is_abbreviation(each("Dean", "MBA", "Lynn", "Ph.D", "Señor"))
}

test "a word is braced only if braces start and end it" {
  expect is_braced(each(`{}`, `{Acme Corp}`))
  expect not is_braced(each("Acme", `{\"O}zil`, `Jos{\'e}`))
}
