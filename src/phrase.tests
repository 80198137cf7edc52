fn tidied(text: Str) -> Text? { Phrase.read(text).map(phrase => copy phrase.written) }

test "text that looks the same on paper is the same phrase" {
  typed = each("Zoë Ng", " Zoë  Ng\n", "Zoe\u{308} Ng", "Zoë\u{a0}Ng", "\u{feff}Zo\u{200b}ë Ng")
  expect tidied(typed) == "Zoë Ng"
}

test "a phrase that's blank, unprintable or too long is refused, and never cut short" {
  expect tidied(each("", " \t", "\u{200b}", "\u{200d}", "a\u{0}b", "a\u{202e}b")) is none
  expect tidied("é".repeat(100)) == "é".repeat(100)
  expect tidied("é".repeat(101)) is none
}

expect tidied("علی\u{200c}رضا") == "علی\u{200c}رضا"

test "a phrase that's sent back is unchanged" (text: Text) {
  if tidied(text) is some(once) { expect tidied(once) == once }
}

fn plain(text: Str) -> Text? {
  Phrase.read(text).map(it => copy it.without_idle_marks().written)
}

test "a mark stays in a word that may need it, and only there" {
  word = each("علی\u{200c}رضا", "葛\u{e0100}城", "അവന്\u{200d}", "❤\u{fe0f}")
  expect plain("Dr.\u{200c} {word}") == "Dr. {word}"
}

test "a phrase without its idle marks is still a phrase, and has no more to drop" (
  a: Text,
  b: Text,
) {
  once = plain(a + each("\u{200d}", "\u{34f}", " \u{3164} ") + b) else return
  expect tidied(once) == once and plain(once) == once
}
