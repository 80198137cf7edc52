fn tidied(text: Str) -> Text? { Phrase.read(text).map(phrase => copy phrase.written) }

test "text that looks the same on paper is the same phrase" {
  typed = each("Zoë Ng", " Zoë  Ng\n", "Zoe\u{308} Ng", "Zoë\u{a0}Ng", "\u{feff}Zo\u{200b}ë Ng")
  expect tidied(typed) == "Zoë Ng"
}

test "a phrase that's blank, unprintable or too long is refused, and never cut short" {
  expect tidied(each("", " \t", "\u{200b}", "\u{200d}", "a\u{0}b", "a\u{202e}b")) is none
  expect tidied("é".repeat(100)) == "é".repeat(100)
  expect tidied("é".repeat(101)) is none
}

expect tidied("علی\u{200c}رضا") == "علی\u{200c}رضا"

test "a phrase that's sent back is unchanged" (text: Text) {
  if tidied(text) is some(once) { expect tidied(once) == once }
}
