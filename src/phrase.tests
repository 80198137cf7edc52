fn tidied(text: Str) -> Text? { Phrase.read(text).map(phrase => copy phrase.written) }

test "text that looks the same on paper is the same phrase" {
  typed = each("Zoë Ng", " Zoë  Ng\n", "Zoe\u{308} Ng", "Zoë\u{a0}Ng", "\u{feff}Zo\u{200b}ë Ng")
  expect tidied(typed) == "Zoë Ng"
}

test "a phrase that's blank, unprintable or too long is refused, and never cut short" {
  expect tidied(each("", " \t", "\u{200b}", "\u{200d}", "a\u{0}b", "\u{202e}")) is none
  expect tidied("é".repeat(100)) == "é".repeat(100)
  expect tidied("é".repeat(101)) is none
}

expect tidied("علی\u{200c}رضا") == "علی\u{200c}رضا"

test "a phrase that's sent back is unchanged" (text: Text) {
  if tidied(text) is some(once) { expect tidied(once) == once }
}

fn plain(text: Str) -> Text? {
  Phrase.read(text).map(it => copy it.without_idle_marks().written)
}

test "a mark stays in a word that may need it, and only there" {
  word = each("علی\u{200c}رضا", "葛\u{e0100}城", "അവന്\u{200d}", "❤\u{fe0f}")
  expect plain("Dr.\u{200c} {word}") == "Dr. {word}"
}

test "a phrase without its idle marks is still a phrase, and has no more to drop" (
  a: Text,
  b: Text,
) {
  once = plain(a + each("\u{200d}", "\u{34f}", " \u{3164} ") + b) else return
  expect tidied(once) == once and plain(once) == once
}

fn chars_with(property: Str) -> Set<Char> {
  var chars = Set<Char>()
  for ends in (unicode.property_ranges(property) else panic("Unicode has it")).chunks(2) {
    for code in ends[0]..=ends[1] { chars.add(Char.of(u32(code)) else panic("it's a character")) }
  }

  chars
}

test "no sign, digit or punctuation of any script keeps a mark in its word, unless it's an emoji" {
  emoji = chars_with("Emoji")
  for c in chars_with(each("Symbol", "Number", "Punctuation")) {
    if Int(c) > 127 and emoji.has(c) { continue }
    expect plain("N\u{200c}{c}\u{fe0f}5\u{200d}") == tidied("N{c}5")
  }
}

test "an emoji that's a picture keeps its marks" {
  for c in chars_with("Emoji").intersection(chars_with("Other_Symbol")) {
    expect plain("{c}\u{fe0f}") == "{c}\u{fe0f}"
  }
}

test "each of Unicode's direction marks is dropped from any word, and isn't a phrase by itself" {
  word = each("Elm", "علی", "❤", "é".repeat(100))
  for c in chars_with("Bidi_Control") {
    expect tidied("{c}{word}{c} {c}") == word and tidied("a{c}b") == "ab"
    expect tidied("{c} {c}") is none
  }
}

test "any other character that's unsafe to print is refused, unless it's a space" {
  dropped = chars_with("Bidi_Control").union(chars_with("White_Space"))
  for code in 0..=0x10ffff {
    c = Char.of(u32(code)) else continue
    if c.is_unsafe_to_print() and not dropped.has(c) { expect tidied("a{c}b") is none }
  }
}
