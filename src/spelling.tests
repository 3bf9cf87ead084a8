// The claims about short names and closing periods take these functions at their word.

test "initials are single capitals, with periods or hyphens between them" {
  expect is_initials(each("J", "J.", "J.R.", "J.-P.", "J-P", "É.", "E\u{301}.", "Ж."))
  expect not is_initials(each("", ".", "-", "JR", "j.", "J.Smith", "O-Young", "J.r.", "王", "3."))
}

test "short capitals are one to three capitals, and nothing else" {
  expect is_short_capitals(each("C", "JR", "MBA", "ØÉ", "E\u{301}E\u{301}E\u{301}", "ЖЯ"))
  expect not is_short_capitals(each("", "ABCD", "Jr", "jR", "JR.", "J-P", "K2", "王伟", `{A}`))
}

test "capitals with a period are two or three, and have just that one" {
  expect is_capitals_with_period(each("KB.", "SRK.", "E\u{301}M.", "ЖЯ."))
  expect not is_capitals_with_period(
    each(".", "C.", "E\u{301}.", "KB", "KB..", "K.B.", "KBCD.", "Kb.")
  )
}

test "a name with a period has one capital, and a vowel after it" {
  expect is_name_with_period(each("Ma.", "Dean.", "Lynn.", "Sen\u{303}or.", "Ére.", "Отец."))
  expect not is_name_with_period(each("", ".", "A.", "Ma", "Ma..", "ma.", "MA.", "MPhil.", "Ma-e."))
  expect not is_name_with_period(each("Jr.", "Esq.", "Inż.", "Inz\u{307}.", "Ph.de.", `{Ma}.`))
}

test "a word has lower case if any of its letters does" {
  expect has_lower_case(each("Ng", "dE", "McDONALD", "Жя", `{García}`))
  expect not has_lower_case(each("", "LEE", "J.-P.", "王", "1835"))
}

test "a word is in lower case if it has such a letter, and no capital" {
  expect is_in_lower_case(each("de", "y", "'t", "a\u{300}", "фон"))
  expect not is_in_lower_case(each("", "De", "DE", "'T", "al-Din", "بن"))
}

test "an abbreviation ends in a period or has no vowel" {
  expect is_abbreviation(each("Prof.", "Mrs", "PhD", "MD"))
  expect not is_abbreviation(each("Dean", "MBA", "Lynn", "Ph.D", "Señor"))
}

test "a word is braced only if braces start and end it" {
  expect is_braced(each(`{}`, `{Acme Corp}`))
  expect not is_braced(each("Acme", `{\"O}zil`, `Jos{\'e}`))
}
